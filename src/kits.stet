// The routes that turn a sketch into a repair kit, and serve the kit.
import codec
import error
import json { Json }
import server/attachments
import server/http { Created, Reply, Request, Response, SignedIn }
import server/jobs
import server/saved_state { Tx }
import server/verbs { Verbs }
import ./diagnosis { Fault, Finding }
import ./drafts { Draft }
import ./limits
import ./sketch { CellCount, Sketch }
import ./sketch_text
import ./snapshots { Snapshot }
import ./state { database, Kit, Name, ReleaseKey, State }

pub fn add_routes(edit router: http.Router<Text>) {
  router.with(limits.whole_release, group => {
    group.write("POST /products/:product/releases/:version/kits", submit)
    group.read("GET /kits/:id", show)
  })

  router.stream("GET /kits/:id/files/:number", download)
  router.background(
    () => jobs.when_due(database, state => state.kits.times(it => it.expiry), expire)
  )
}

fn expire(edit state: State, edit _tx: Tx, id: Str) { state.remove_kit(id) }

data Submission is Json { sketch: Text }

fn submit(
  caller: SignedIn<Text>,
  request: Request,
  product: Name,
  version: Name,
  submission: Submission,
) -> Response {
  // What's saved answers the sketch that was sent, for the release that it was sent to.
  claim before Draft.new(snapshot, _, table) {
    any Snapshot.of(_, key) returned taken {
      key == (product, version) and identical(taken, snapshot)
    } and any sketch_text.read(text) returned sent { text == submission.sketch and sent == table }
  }

  claim before State.add_kit(_, _, saved, _, _) {
    any Draft.new returned made { identical(made, saved) }
  }

  release = database.read(request, state => Frozen.of(Snapshot.of(state, (product, version))))
  submitted = request.compute(() => read_sketch(submission.sketch))
  found = request.compute(() => diagnosis.diagnose(release.files, submitted))
  prove found == diagnosis.diagnose(release.files, submitted)
  prove if found is :decoded(repair) { diagnosis.answers(repair, release.files, submitted) }
  match found {
    :decoded(repair) => {
      draft = Draft(release, repair, proof_only(submitted))
      database.write(request, caller, (state, tx) => {
        Created(add_kit(edit state, edit tx, draft)).respond()
      })
    }
    :needs_cells(cells) => ask_for_larger(cells)
    :too_many_differences => fail error.new(
      422,
      "even the largest sketch can't hold the differences, so install the release afresh",
      code: "too_many_differences",
    )
    :impossible => fail error.new(
      422,
      "no folder of files has this sketch, so the agent that made it is at fault",
      code: "impossible_sketch",
    )
  }
}

fn read_sketch(text: Str) -> Sketch {
  sketch_text.read(text) catch e { fail error.bad_request(e.advice, code: "{e}") }
}

// This has the shape of the server's other errors, and the size to send next.
data LargerSketchRequest is Json { error: Text, message: Text, cells: Int }

fn ask_for_larger(cells: CellCount) -> Response {
  message = "the sketch didn't decode completely, so send one of {cells} cells"
  http.json(422, json.encode(LargerSketchRequest { error: "sketch_too_small", message, cells }))
}

fn add_kit(edit state: State, edit tx: Tx, draft: Draft) -> KitView {
  id = tx.new_id()
  state.add_kit(id, draft, tx.user_id, tx.now + limits.kit_lifetime)
  error.found(state.kits.read(id, kit => describe(state, id, kit)))
}

fn show(_: SignedIn<Text>, request: Request, id: Str) -> KitView {
  database.read(request, state => error.found(state.kits.read(id, kit => describe(state, id, kit))))
}

// A file is asked for by its position in the kit, so there's no way to name one that isn't in it.
fn download(_: SignedIn<Text>, edit out: http.Stream, request: Request, id: Str, number: Int) {
  (path, content) = database.read(request, state => {
    error.found(state.kits.read(id, kit => {
      finding = kit.repair.replacements.get(number) else fail error.not_found()
      (copy finding.path, content_of(state, kit.release, finding.path))
    }))
  })

  (whole, name) = path.cut_last('/')
  folder = database.upload_folder()
  attachments.send(request, folder, content, "application/octet-stream", name else whole, edit out)
}

data KitView is Json {
  id: Text,
  product: Text,
  version: Text,
  expires_at: Moment,
  files: List<Replacement>,
  settings_left_out: List<Finding>,
  extra_path_ids: List<Text>,
}

data Replacement is Json { path: Text, fault: Fault, sha256: Text, size: Int, url: Text }

fn describe(state: State, id: Str, kit: Kit) -> KitView {
  var files = List<Replacement>()
  for number, finding in kit.repair.replacements {
    content = content_of(state, kit.release, finding.path)
    files.push(Replacement {
      path: finding.path,
      fault: finding.fault,
      sha256: content.sha256,
      size: content.blob.size,
      url: "/kits/{id}/files/{number}",
    })
  }

  KitView {
    id,
    product: kit.release.0,
    version: kit.release.1,
    expires_at: kit.expires_at,
    files,
    settings_left_out: kit.repair.left_out,
    extra_path_ids: kit.repair.extra_path_ids.map(path_id => codec.hex(path_id.be_bytes())),
  }
}

fn content_of(state: State, release: ReleaseKey, path: Str) -> attachments.File {
  state.files.get((release.0, release.1, path))?.content else panic("a kit's files are all stored")
}
