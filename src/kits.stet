// The routes that show a saved kit, serve its files and remove it, and the job that expires it.
import error
import server/attachments
import server/http { Request, Response, SignedIn }
import server/jobs
import server/saved_state { Tx }
import server/verbs { Verbs }
import ./kit_views { KitView, find_file, find_kit }
import ./limits
import ./state { database, State }

pub fn add_routes(edit router: http.Router<Text>) {
  router.with(limits.whole_release, group => {
    group.read("GET /kits/:id", show)
    group.write("DELETE /kits/:id", remove)
  })

  router.stream("GET /kits/:id/files/:number", download)
  router.background(
    () => jobs.when_due(database, state => state.kits.times(it => it.expiry), expire)
  )
}

fn expire(edit state: State, edit _tx: Tx, id: Str) { state.remove_kit(id) }

fn show(_: SignedIn<Text>, request: Request, id: Str) -> KitView {
  claim if succeeds {
    any find_kit(_, asked) returned view { asked == id and view == result }
  }

  database.read(request, state => find_kit(state, id))
}

fn remove(caller: SignedIn<Text>, request: Request, id: Str) -> Response {
  claim never uses State.remove_kit except [remove_own]
  claim before remove_own(_, _, removed) { removed == id }

  database.write(request, caller, (state, tx) => {
    remove_own(edit state, tx, id)
    http.empty(204)
  })
}

fn remove_own(edit state: State, tx: Tx, id: Str) {
  // Whoever asked for a kit can remove it, and nobody else can, whatever their role.
  claim succeeds == ((old state).kits.row(id) is some(kit) and kit.requested_by == tx.user_id)
  claim if succeeds { not state.kits.has(id) } else { identical(state, old state) }

  // No other kit changes, and no release.
  claim state.kits.differs_only_at((old state).kits, id)
  claim state.comparisons.differs_only_at((old state).comparisons, id)
  claim identical(state.releases, (old state).releases)
  claim identical(state.files, (old state).files)

  is_own = error.found(state.kits.read(id, kit => kit.requested_by == tx.user_id))
  if not is_own {
    fail error.forbidden("only the caller who asked for a kit can remove it")
  }

  state.remove_kit(id)
}

fn download(_: SignedIn<Text>, edit out: http.Stream, request: Request, id: Str, number: Int) {
  claim if succeeds { attachments.send returned _ }
  claim before attachments.send(_, _, sent, _, _, _) {
    any find_file(_, asked_id, asked_number) returned found {
      asked_id == id and asked_number == number and identical(found.1, sent)
    }
  }

  (path, content) = database.read(request, state => find_file(state, id, number))
  (whole, name) = path.cut_last('/')
  folder = database.upload_folder()
  attachments.send(request, folder, content, "application/octet-stream", name else whole, edit out)
}
