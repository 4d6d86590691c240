// The route by which release staff upload the files that a release lists.
import error
import server/attachments
import server/http { Request, Staff }
import server/rules
import server/verbs { Verbs }
import ./access
import ./limits
import ./listing { Entry }
import ./state { database, FileKey, Name, ReleaseFile, ReleaseKey, State }

pub fn add_routes(edit router: http.Router<Text>) {
  router.with(limits.upload, group => {
    group.write_stream("PUT /products/:product/releases/:version/files/:path*", upload)
  })
}

// Fails with 400 if a file's upload could never reach the route, since its release would then stay
// incomplete for good.
pub fn check_reachable(entries: [Entry]) {
  if entries.find_where(entry => not fits_in_url(entry.path)) is some(index) {
    fail error.bad_request(
      "files[{index}] couldn't be uploaded: its path has . or .. beside a ;, or is just U+FFFD",
      code: "path_not_uploadable",
    )
  }
}

const separators = ascii_set("/;")

// Whether the server library lets this path through as an upload's `:path*`.
fn fits_in_url(path: Str) -> Bool {
  path != "\u{fffd}" and not path.split_in(separators).any(piece => piece is "." | "..")
}

fn upload(
  caller: Staff<Text>,
  edit out: http.Stream,
  request: Request,
  product: Name,
  version: Name,
  path: http.WithSlashes,
) {
  key: FileKey = (product, version, path.text)
  attachments.receive(
    request,
    // A repeat has to run too, since a stored 204 says nothing of what's on the disk now.
    rules.staff(caller).ignore_idempotency_key(),
    database.upload_folder(),
    limits.max_file_bytes,
    edit out,
    database,
    (state, _) => {
      _ = listed_file(state, key)
      quota_owner(state, (product, version))
    },
    (state, tx, content) => {
      // The route has checked this, but a proof can't see the role through `rules.staff`.
      if tx.role < access.release_role { fail error.forbidden() }
      attach(edit state, key, content)
      http.empty(204)
    },
  )
}

// Whose quota a release's files count against. An owner's uploads also wait for its removed files
// to be freed.
fn quota_owner(state: State, key: ReleaseKey) -> Text {
  state.releases.get(key)?.id else panic("a listed file's release exists")
}

// No release is charged for another's files, even those of an earlier one with the same name.
pub proof fn each_release_has_its_own_quota(
  earlier: State,
  first: ReleaseKey,
  later: State,
  second: ReleaseKey,
) {
  require earlier.releases.has(first), later.releases.has(second)
  claim (quota_owner(earlier, first) == quota_owner(later, second))
    == (earlier.releases.row(first)?.id == later.releases.row(second)?.id)
}

// A repeated upload replaces the stored copy, which may be damaged, and the store then frees it.
fn attach(edit state: State, key: FileKey, content: attachments.File) {
  // Just the listed bytes are taken, and the copy that's served is then the one that just arrived.
  claim succeeds == ((old state).files.row(key)?.sha256 == some(content.sha256))
  claim if succeeds { identical(state.files.row(key)?.content, some(content)) }

  file = listed_file(state, key)
  if content.sha256 != file.sha256 {
    fail error.new(422, "these bytes don't have the listed SHA-256", code: "wrong_content")
  }

  state.files.put(key, ReleaseFile { ..file, content })
}

fn listed_file(state: State, key: FileKey) -> ReleaseFile {
  state.files.get(key) else fail error.not_found("no release lists that file")
}
