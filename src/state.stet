// The stored data, and the rules that every change to it has to pass.
import server/saved_state { Tx }
import server/store
import ./access
import ./listing { Digest }

// A product's name or a version. It needs no escaping in a URL.
pub type Name = Text where is_name(it)

fn is_name(text: Str) -> Bool {
  1 <= text.size <= 100
    and text[0] != '.'
    and text.bytes.all(byte => byte.is_letter() or byte.is_digit() or byte is '.' | '-' | '_' | '+')
}

pub type ReleaseKey = (Text, Text)     // a product and a version
pub type FileKey = (Text, Text, Text)  // a product, a version and a path

pub data Release { created_by: Text, created_at: Moment }

pub data ReleaseFile { sha256: Digest, is_settings: Bool }

pub type State {
  pub releases: store.Table<ReleaseKey, Release> = store.Table(),
  pub files: store.Table<FileKey, ReleaseFile> = store.Table(),
}

pub State is store.Tables

pub const database = saved_state.Database<State>.new()

pub State is saved_state.Stored {
  fn rules(before: State, after: State, edit tx: Tx) {
    State { releases, files } = after

    untouched = releases.all_changes(before.releases, (_, _, _) => false)
      and files.all_changes(before.files, (_, _, _) => false)
    tx.guard_rule("only release staff change releases", tx.role >= access.release_role or untouched)
  }
}
