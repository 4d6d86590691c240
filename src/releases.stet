// The routes for releases.
import error
import json { Json }
import server/http { Request, Response, Staff }
import server/verbs { Verbs }
import ./limits
import ./listing { Listing }
import ./state { database, Name, ReleaseFile }

pub fn add_routes(edit router: http.Router<Text>) {
  router.with(limits.whole_release, group => {
    group.write("PUT /products/:product/releases/:version", create)
  })
}

data NewRelease is Json { files: Listing }

fn create(
  caller: Staff<Text>,
  request: Request,
  product: Name,
  version: Name,
  new: NewRelease,
) -> Response {
  error.check(not new.files.is_empty(), "a release needs at least one file", code: "no_files")
  listing.check_paths(new.files)
  database.write(request, caller, (state, _) => {
    if state.files.count_under((product, version)) > 0 {
      fail error.conflict("that release already exists", code: "release_exists")
    }

    for entry in new.files {
      state.files.insert((product, version, entry.path), ReleaseFile { sha256: entry.sha256 })
    }

    http.empty(201)
  })
}
