// The stored data, and the edits that routes make to it. state_rules.stet has the rules that every
// change has to pass.
part state_rules

import server/attachments
import server/saved_state { Tx }
import server/store
import ./access
import ./drafts { Draft }
import ./file_paths
import ./limits
import ./listing { Digest, Entry }
import ./path_safety
import ./repairs { Repair }
import ./versions { Comparison }

// A product's name or a version. It needs no escaping in a URL.
pub type Name = Text where is_name(it)

fn is_name(text: Str) -> Bool {
  1 <= text.size <= 100
    and text[0] != '.'
    and text.bytes.all(byte => byte.is_letter() or byte.is_digit() or byte is '.' | '-' | '_' | '+')
}

pub type ReleaseKey = (Text, Text)     // a product and a version
pub type FileKey = (Text, Text, Text)  // a product, a version and a path

// The id tells a release from one that had the same name and was removed.
pub data Release { id: Text, created_by: Text, created_at: Moment }

// `content` is none until the file is uploaded.
pub data ReleaseFile { sha256: Digest, is_settings: Bool, content: attachments.File? = none }

pub data FileIndexes { awaited_by: store.Index<ReleaseKey> }

FileIndexes is store.Indexes<FileKey, ReleaseFile> {
  fn add_keys(edit self, key: FileKey, file: ReleaseFile) {
    if file.content is none { @awaited_by.add((key.0, key.1)) }
  }
}

// The SHA-256 of an idempotency key, and of the target and the body that were sent under it.
pub data KeyUse { key: [u8; 32], request: [u8; 32] }

pub data Kit {
  release: ReleaseKey,
  repair: Repair,
  requested_by: Text,
  expires_at: Moment,
  comparison_lines: Size = 0,  // in its row of `comparisons`, if it has one
  key_use: KeyUse? = none,     // if it's the first kit under its requester's key
}

pub data KitIndexes {
  pub expiry: store.Due,
  pub release: store.Index<ReleaseKey>,
  pub key: store.Index<(Text, [u8; 32])>,
  lines_of: store.Index<Text>,
}

KitIndexes is store.Indexes<Text, Kit> {
  fn add_keys(edit self, _id: Text, kit: Kit) {
    @expiry.add(kit.expires_at)
    @release.add(kit.release)
    if kit.key_use is some(used) { @key.add_unique((kit.requested_by, used.key)) }
    @lines_of.add_amount(kit.requested_by, kit.line_count())
  }
}

// What a kit counts for in its requester's quota: a line for each entry of its lists, and 100 for
// itself, since empty kits also take memory, and time to remove.
fn Kit.line_count(self) -> Size {
  100
    + @repair.replacements.size
    + @repair.left_out.size
    + @repair.extra_path_ids.size
    + @comparison_lines
}

pub type State {
  pub releases: store.Table<ReleaseKey, Release> = store.Table(),
  pub files: store.Table<FileKey, ReleaseFile, store.InMemory, FileIndexes> = store.Table(),
  pub readonly kits: store.Table<Text, Kit, store.InMemory, KitIndexes> = store.Table(),

  // For each kit that came from its product's route, under the kit's id. It's apart because a row
  // holds 64 MiB, and a repair and its extra paths can each have a whole release's paths.
  pub readonly comparisons: store.Table<Text, Comparison> = store.Table(),
}

pub State is store.Tables

pub fn State.new() -> State { State {} }

pub const database = saved_state.Database<State>.new()

// The number of a release's files that are still to be uploaded.
pub fn State.awaited_count(self, release: ReleaseKey) -> Int {
  // The rules and the routes both rely on this, so only this claim would notice a slip in its
  // index.
  claim (result == 0) == every key: FileKey {
    if (key.0, key.1) == release and @files.row(key) is some(file) { file.content is not none }
  }

  @files.count_by(it => it.awaited_by, release)
}

pub fn State.add_release(
  edit self,
  key: ReleaseKey,
  take release: Release,
  entries: [Entry],
  settings_paths: Set<Text>,
) {
  claim every entry in entries {
    @files.row((key.0, key.1, entry.path)) is some(file)
      and file.sha256 == entry.sha256
      and file.is_settings == settings_paths.has(entry.path)
      and file.content is none
  }

  claim every file: FileKey {
    is_listed = (file.0, file.1) == key and any entry in entries { entry.path == file.2 }
    is_listed or identical(@files.row(file), (old @files).row(file))
  }

  @releases.insert(key, release)
  for entry in entries {
    file = ReleaseFile { sha256: entry.sha256, is_settings: settings_paths.has(entry.path) }
    @files.insert((key.0, key.1, entry.path), file)
  }
}

// Its kits go too, or they'd serve the files of a later release with the same name.
pub fn State.remove_release(edit self, key: ReleaseKey) {
  // It takes all that's the release's, and nothing that's another's.
  claim @releases.differs_only_at(old @releases, key) and not @releases.has(key)
  claim every file: FileKey {
    was = (old @files).row(file)
    identical(@files.row(file), if (file.0, file.1) == key { none } else { was })
  }

  claim every id: Text {
    was = (old @kits).row(id)
    identical(@kits.row(id), if was?.release == some(key) { none } else { was })
  }

  claim every id: Text {
    is_removed = (old @kits).row(id)?.release == some(key)
    identical(@comparisons.row(id), if is_removed { none } else { (old @comparisons).row(id) })
  }

  claim @kits.count_by(it => it.release, key) == 0

  @releases.remove(key)
  _ = @files.remove_range(:under(key))
  @remove_kits(@kits.all_with_key(it => it.release, key).keys())
  prove @kits.rows_with(it => it.release, key).size() == 0
}

// Makes these files settings. A kit that has one is removed, or it would overwrite the customer's.
pub fn State.add_settings(edit self, key: ReleaseKey, paths: Set<Text>) {
  // Of all the releases and their files, only these flags change.
  claim identical(@releases, old @releases)
  claim every file: FileKey {
    is_named = (file.0, file.1) == key and paths.has(file.2)
    if is_named and (old @files).row(file) is some(was) {
      identical(@files.row(file), some(ReleaseFile { ..was, is_settings: true }))
    } else {
      identical(@files.row(file), (old @files).row(file))
    }
  }

  claim every id: Text {
    was = (old @kits).row(id)
    identical(@kits.row(id), if replaces_any(was, key, paths) { none } else { was })
  }

  @remove_kits(@kits_replacing(key, paths))
  for path in paths {
    invariant every file: FileKey {
      is_done = (file.0, file.1) == key and paths.has(file.2) and not _rest.has(file.2)
      if is_done and (old @files).row(file) is some(was) {
        identical(@files.row(file), some(ReleaseFile { ..was, is_settings: true }))
          and if was.content is some(content) { content.sha256 == was.sha256 }
      } else {
        identical(@files.row(file), (old @files).row(file))
      }
    }

    _ = @files.update((key.0, key.1, path), file => {
      // A proof can't assume that the rows which are already stored obey the rules.
      if file.content is some(content) and content.sha256 != file.sha256 {
        panic("a stored upload has its listed hash")
      }

      file.is_settings = true
    })
  }
}

spec fn replaces_any(row: Kit?, key: ReleaseKey, paths: Set<Text>) -> Bool {
  row is some(kit)
    and kit.release == key
    and any finding in kit.repair.replacements { paths.has(finding.path) }
}

// The ids of the release's kits that have any of these files.
fn State.kits_replacing(self, key: ReleaseKey, paths: Set<Text>) -> List<Text> {
  claim every id: Text { result.has(id) == replaces_any(@kits.row(id), key, paths) }

  @kits.all_with_key(it => it.release, key).keys().filter(id => {
    @kits.read(id, kit => kit.repair.replacements.any(it => paths.has(it.path))) == some(true)
  })
}

pub fn State.add_kit(
  edit self,
  id: Str,
  draft: Draft,
  requested_by: Str,
  key_use: KeyUse?,
  expires_at: Moment,
) {
  claim succeeds == draft.is_current(old self)
  claim if succeeds {
    @kits.row(id) is some(kit) and kit.release == draft.release and kit.repair == draft.repair
  }

  claim if succeeds { @comparisons.row(id) == draft.comparison }

  draft.check_current(self)
  if @comparisons.has(id) { panic("a new kit's id is unused") }
  if draft.comparison is some(comparison) { @comparisons.insert(id, comparison) }
  @kits.insert(id, Kit {
    release: draft.release,
    repair: draft.repair,
    requested_by,
    expires_at,
    comparison_lines: draft.comparison?.line_count() else 0,
    key_use,
  })
}

pub fn State.remove_kit(edit self, id: Str) {
  @kits.remove(id)
  @comparisons.remove(id)
}

fn State.remove_kits(edit self, ids: [Text]) {
  claim identical(@releases, old @releases) and identical(@files, old @files)
  claim every id: Text {
    is_removed = ids.has(id)
    identical(@kits.row(id), if is_removed { none } else { (old @kits).row(id) })
      and identical(
        @comparisons.row(id),
        if is_removed { none } else { (old @comparisons).row(id) },
      )
  }

  for id in ids { @remove_kit(id) }
}
