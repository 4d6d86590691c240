// The routes for releases.
import error
import json { Json }
import server/http { Created, Reply, Request, Response, SignedIn, Staff }
import server/rules
import server/saved_state { Tx }
import server/verbs { Verbs }
import ./access
import ./limits
import ./markings { Marking }
import ./marks
import ./new_releases { NewRelease }
import ./snapshots { Snapshot }
import ./state { database, Name, ReleaseKey, State }

pub fn add_routes(edit router: http.Router<Text>) {
  router.read("GET /releases", list)
  router.read("GET /products/:product/releases/:version", show)
  router.read("GET /products/:product/releases/:version/files", list_files)
  router.with(limits.whole_release, group => {
    group.write("PUT /products/:product/releases/:version", create)
    group.write("POST /products/:product/releases/:version/settings", add_marks)
    group.write("DELETE /products/:product/releases/:version", remove)
  })
}

data Summary is Json {
  product: Text,
  version: Text,
  created_by: Text,
  created_at: Moment,
  file_count: Int,
  awaited_count: Int,
}

fn summarize(state: State, key: ReleaseKey) -> Summary {
  release = error.found(state.releases.get(key))
  Summary {
    product: key.0,
    version: key.1,
    created_by: release.created_by,
    created_at: release.created_at,
    file_count: state.files.count_under(key),
    awaited_count: state.awaited_count(key),
  }
}

fn create(
  caller: Staff<Text>,
  request: Request,
  product: Name,
  version: Name,
  new: NewRelease,
) -> Response {
  // The release is stored as it was sent, and its settings are just the files that its marks cover.
  claim before State.add_release(_, key, _, entries, flagged) {
    key == (product, version) and entries == new.files and every entry in entries {
      flagged.has(entry.path) == marks.is_marked(entry.path.bytes, new.settings)
    }
  }

  // A file that some disk may take for the customer's settings is flagged, so no kit has it.
  claim before State.add_release(_, _, _, entries, flagged) {
    every entry in entries {
      if marks.may_be_settings(entry.path, new.settings) { flagged.has(entry.path) }
    }
  }

  // Its id is new, so a kit that's being worked out can't take it for the one that it replaces.
  claim before State.add_release(_, _, added, _, _) {
    any Tx.new_id returned id { added.id == id }
  }

  settings = request.compute(() => new.check())
  prove settings.are_of(new)
  database.write(request, caller, (state, tx) => {
    new.save(settings, (product, version), edit state, edit tx)
    Created(summarize(state, (product, version))).respond()
  })
}

data NewMarks is Json { settings: List<Text> }

fn add_marks(
  caller: Staff<Text>,
  request: Request,
  product: Name,
  version: Name,
  new: NewMarks,
) -> Response {
  // What's saved is the marks that were sent, for the release that they were sent to.
  claim before Marking.save(saved, _) {
    any Marking.new(snapshot, added) returned made {
      identical(made, saved)
        and added == new.settings
        and any Snapshot.as_listed(_, key) returned taken {
          key == (product, version) and identical(taken, snapshot)
        }
    }
  }

  release =
    database.read(request, state => Frozen.of(Snapshot.as_listed(state, (product, version))))
  marking = request.compute(() => Frozen.of(Marking(release, new.settings)))

  // A repeat has to run too, since a stored 204 may be for a release that has since been replaced.
  database.write(request, rules.staff(caller).ignore_idempotency_key(), (state, tx) => {
    // The route has checked this, but a proof can't see the role through `rules.staff`.
    if tx.role < access.release_role { fail error.forbidden() }
    marking.save(edit state)
    http.empty(204)
  })
}

fn remove(caller: Staff<Text>, request: Request, product: Name, version: Name) -> Response {
  claim before State.remove_release(_, removed) { removed == (product, version) }

  key: ReleaseKey = (product, version)
  database.write(request, caller, (state, _) => {
    if not state.releases.has(key) { fail error.not_found() }
    state.remove_release(key)
    http.empty(204)
  })
}

fn show(_: SignedIn<Text>, request: Request, product: Name, version: Name) -> Summary {
  database.read(request, state => summarize(state, (product, version)))
}

type PageSize = Int where 1 <= it <= 1000
data Paging is http.Query { from: Text = "", limit: PageSize = 100 }

data ReleasePage is Json { releases: List<Summary>, next: Text? }

fn list(_: SignedIn<Text>, request: Request, paging: Paging) -> ReleasePage {
  database.read(request, state => {
    page = state.releases.all().page(paging.from, paging.limit, (key, _) => some(copy key))
    ReleasePage { releases: page.items.map(key => summarize(state, key)), next: page.next }
  })
}

data ListedFile is Json { path: Text, sha256: Text, is_settings: Bool, is_uploaded: Bool }
data FilePage is Json { files: List<ListedFile>, next: Text? }

fn list_files(
  _: SignedIn<Text>,
  request: Request,
  product: Name,
  version: Name,
  paging: Paging,
) -> FilePage {
  database.read(request, state => {
    if not state.releases.has((product, version)) { fail error.not_found() }
    rows = state.files.all().under((product, version))
    page = rows.page(paging.from, paging.limit, ((_, _, path), file) => {
      is_uploaded = file.content is not none
      some(ListedFile { path, sha256: file.sha256, is_settings: file.is_settings, is_uploaded })
    })

    FilePage { files: page.items, next: page.next }
  })
}
