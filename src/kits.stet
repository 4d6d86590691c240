// The routes that turn a sketch into a repair kit, and serve or remove the kit.
import error
import json { Json }
import server/attachments
import server/http { Created, Reply, Request, Response, SignedIn }
import server/jobs
import server/saved_state { Tx }
import server/verbs { Verbs }
import ./choices
import ./diagnosis
import ./drafts { Draft }
import ./kit_views { KitView, find_file, find_kit }
import ./limits
import ./repeats { GivenKit, give_kit }
import ./sketch { CellCount, Sketch }
import ./sketch_text
import ./snapshots { Snapshot }
import ./state { database, Name, State }
import ./versions { Score }

pub fn add_routes(edit router: http.Router<Text>) {
  router.with(limits.whole_release, group => {
    group.write("POST /products/:product/releases/:version/kits", submit)
    group.write("POST /products/:product/kits", submit_to_product)
    group.read("GET /kits/:id", show)
    group.write("DELETE /kits/:id", remove)
  })

  router.stream("GET /kits/:id/files/:number", download)
  router.background(
    () => jobs.when_due(database, state => state.kits.times(it => it.expiry), expire)
  )
}

fn expire(edit state: State, edit _tx: Tx, id: Str) { state.remove_kit(id) }

data Submission is Json { sketch: Text }

fn submit(
  caller: SignedIn<Text>,
  request: Request,
  product: Name,
  version: Name,
  submission: Submission,
  body: http.Body,
) -> Response {
  // What's saved answers the sketch that was sent, for the release that it was sent to.
  claim before Draft.new(snapshot, _, table, comparison) {
    comparison is none
      and any Snapshot.of(_, key) returned taken {
        key == (product, version) and identical(taken, snapshot)
      }
      and any sketch_text.read(text) returned sent { text == submission.sketch and sent == table }
  }

  claim before State.add_kit(_, _, saved, _, _, _) {
    any Draft.new returned made { identical(made, saved) }
  }

  // The reply is a kit as the store has it.
  claim before Created<KitView>.new(sent) {
    any find_kit returned view { view == sent }
  }

  // Any 201 is made during this request, so its kit can't be one that was gone before it.
  claim if succeeds and result.status == 201 {
    any reply_with returned sent { identical(sent, result) }
  }

  // Any size that's asked for is larger than the one that was sent.
  claim before ask_for_larger(size) {
    any sketch_text.read(text) returned sent {
      text == submission.sketch and size > sent.cells.size
    }
  }

  release = database.read(request, state => Frozen.of(Snapshot.of(state, (product, version))))
  submitted = request.compute(() => read_sketch(submission.sketch))
  found = request.compute(() => diagnosis.diagnose(release.files, submitted))
  prove found == diagnosis.diagnose(release.files, submitted)
  prove if found is :decoded(repair) { diagnosis.answers(repair, release.files, submitted) }
  match found {
    :decoded(repair) =>
      reply_with(give_kit(caller, request, body, Draft(release, repair, proof_only(submitted))))
    :needs_cells(cells) => ask_for_larger(cells)
    :too_many_differences => fail too_many_differences()
    :impossible => fail impossible_sketch()
  }
}

data ProductSubmission is Json { sketch: Text, to: Text? }

fn submit_to_product(
  caller: SignedIn<Text>,
  request: Request,
  product: Name,
  submission: ProductSubmission,
  body: http.Body,
) -> Response {
  // What's saved is the kit that was chosen for this product, this version and this sketch.
  claim never uses State.add_kit except [give_kit]
  claim before give_kit(_, _, _, saved) {
    any choices.choose(_, asked, to, table) returned chosen {
      chosen is :decoded(:kit(draft))
        and identical(draft, saved)
        and asked == product
        and to == submission.to
        and any sketch_text.read(text) returned sent { text == submission.sketch and sent == table }
    }
  }

  claim before Created<KitView>.new(sent) {
    any find_kit returned view { view == sent }
  }

  claim if succeeds and result.status == 201 {
    any reply_with returned sent { identical(sent, result) }
  }

  claim before ask_for_larger(size) {
    any sketch_text.read(text) returned sent {
      text == submission.sketch and size > sent.cells.size
    }
  }

  // This is one read, so that the choice and its kit come from the same releases.
  found = database.read(request, state => {
    choices.check_open(state, product, submission.to)
    choices.choose(state, product, submission.to, read_sketch(submission.sketch))
  })

  match found {
    :decoded(:kit(draft)) => reply_with(give_kit(caller, request, body, draft))
    :decoded(:several(likely)) =>
      ask_for_version("which_version", "several releases are likely, so name one as `to`", likely)
    :decoded(:incomplete(likely)) => ask_for_version(
      "release_incomplete",
      "some of the likely release's files aren't uploaded yet",
      likely,
    )
    :needs_cells(cells) => ask_for_larger(cells)
    :too_many_differences => fail too_many_differences()
    :impossible => fail impossible_sketch()
  }
}

fn too_many_differences() -> error.Error {
  error.new(
    422,
    "even the largest sketch can't hold the differences, so install the release afresh",
    code: "too_many_differences",
  )
}

fn impossible_sketch() -> error.Error {
  error.new(
    422,
    "no folder of files has this sketch, so the agent that made it is at fault",
    code: "impossible_sketch",
  )
}

fn read_sketch(text: Str) -> Sketch {
  sketch_text.read(text) catch e { fail error.bad_request(e.advice, code: "{e}") }
}

// This has the shape of the server's other errors, and the size to send next.
data LargerSketchRequest is Json { error: Text, message: Text, cells: Int }

fn ask_for_larger(cells: CellCount) -> Response {
  message = "the sketch didn't decode completely, so send one of {cells} cells"
  http.json(422, json.encode(LargerSketchRequest { error: "sketch_too_small", message, cells }))
}

data VersionRequest is Json { error: Text, message: Text, likely: List<Score> }

fn ask_for_version(code: Str, message: Str, likely: [Score]) -> Response {
  http.json(409, json.encode(VersionRequest { error: code, message, likely }))
}

fn reply_with(take given: GivenKit) -> Response {
  response = Created(take given.kit).respond()
  if given.is_repeat { response.as_repeat() } else { response }
}

fn show(_: SignedIn<Text>, request: Request, id: Str) -> KitView {
  claim if succeeds {
    any find_kit(_, asked) returned view { asked == id and view == result }
  }

  database.read(request, state => find_kit(state, id))
}

fn remove(caller: SignedIn<Text>, request: Request, id: Str) -> Response {
  claim never uses State.remove_kit except [remove_own]
  claim before remove_own(_, _, removed) { removed == id }

  database.write(request, caller, (state, tx) => {
    remove_own(edit state, tx, id)
    http.empty(204)
  })
}

fn remove_own(edit state: State, tx: Tx, id: Str) {
  // Whoever asked for a kit can remove it, and nobody else can, whatever their role.
  claim succeeds == ((old state).kits.row(id) is some(kit) and kit.requested_by == tx.user_id)
  claim if succeeds { not state.kits.has(id) } else { identical(state, old state) }

  // No other kit changes, and no release.
  claim state.kits.differs_only_at((old state).kits, id)
  claim state.comparisons.differs_only_at((old state).comparisons, id)
  claim identical(state.releases, (old state).releases)
  claim identical(state.files, (old state).files)

  is_own = error.found(state.kits.read(id, kit => kit.requested_by == tx.user_id))
  if not is_own {
    fail error.forbidden("only the caller who asked for a kit can remove it")
  }

  state.remove_kit(id)
}

fn download(_: SignedIn<Text>, edit out: http.Stream, request: Request, id: Str, number: Int) {
  claim if succeeds { attachments.send returned _ }
  claim before attachments.send(_, _, sent, _, _, _) {
    any find_file(_, asked_id, asked_number) returned found {
      asked_id == id and asked_number == number and identical(found.1, sent)
    }
  }

  (path, content) = database.read(request, state => find_file(state, id, number))
  (whole, name) = path.cut_last('/')
  folder = database.upload_folder()
  attachments.send(request, folder, content, "application/octet-stream", name else whole, edit out)
}
