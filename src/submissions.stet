// The two routes that take a sketch. Each works out its own `Outcome`, and `answer` replies to it.
import error
import json { Json }
import server/http { Created, Reply, Request, Response, SignedIn }
import server/verbs { Verbs }
import ./choices { Choice }
import ./diagnosis
import ./differences { Decoding }
import ./drafts { Draft }
import ./kit_views { KitView }
import ./limits
import ./repair_specs
import ./repeats { GivenKit, give_kit }
import ./sketch { CellCount, Sketch }
import ./sketch_text
import ./snapshots { Snapshot }
import ./state { database, Name, State }
import ./versions { Score }

pub fn add_routes(edit router: http.Router<Text>) {
  router.with(limits.whole_release, group => {
    group.write("POST /products/:product/releases/:version/kits", submit_to_release)
    group.write("POST /products/:product/kits", submit_to_product)
  })
}

type Outcome = Decoding<Choice>

data Submission is Json { sketch: Text }

fn submit_to_release(
  caller: SignedIn<Text>,
  request: Request,
  product: Name,
  version: Name,
  submission: Submission,
  body: http.Body,
) -> Response {
  // What's answered is the sketch that was sent, for the release that it was sent to.
  claim if succeeds { is_answer(result) }
  claim before answer(_, _, _, answered) {
    any draft_for(snapshot, table) returned found {
      identical(found, answered)
        and was_read(submission.sketch, table)
        and any Snapshot.of(_, key) returned taken {
          key == (product, version) and identical(taken, snapshot)
        }
    }
  }

  release = database.read(request, state => Frozen.of(Snapshot.of(state, (product, version))))
  submitted = request.compute(() => read_sketch(submission.sketch))
  outcome = request.compute(() => Frozen.of(draft_for(release, submitted)))
  answer(caller, request, body, outcome)
}

fn draft_for(release: Snapshot, submitted: Sketch) -> Outcome {
  claim if result is :needs_cells(size) { size > submitted.cells.size }
  claim if result is :decoded(choice) {
    choice is :kit(draft)
      and draft.release == release.key
      and draft.release_id == release.id
      and draft.comparison is none
      and repair_specs.answers(draft.repair, release.files, submitted)
  }

  match take diagnosis.diagnose(release.files, submitted) {
    :decoded(repair) => :decoded(:kit(Draft(release, repair, proof_only(submitted))))
    :needs_cells(size) => :needs_cells(size)
    :too_many_differences => :too_many_differences
    :impossible => :impossible
  }
}

data ProductSubmission is Json { sketch: Text, to: Text? }

fn submit_to_product(
  caller: SignedIn<Text>,
  request: Request,
  product: Name,
  submission: ProductSubmission,
  body: http.Body,
) -> Response {
  // What's answered is the sketch that was sent, for the product and the version that it named.
  claim if succeeds { is_answer(result) }
  claim before answer(_, _, _, answered) {
    any choices.choose(_, asked, to, table) returned found {
      identical(found, answered)
        and was_read(submission.sketch, table)
        and asked == product
        and to == submission.to
    }
  }

  // This is one read, so that the choice and its kit come from the same releases.
  outcome = database.read(request, state => {
    choices.check_open(state, product, submission.to)
    choices.choose(state, product, submission.to, read_sketch(submission.sketch))
  })

  answer(caller, request, body, outcome)
}

fn read_sketch(text: Str) -> Sketch {
  sketch_text.read(text) catch e { fail error.bad_request(e.advice, code: "{e}") }
}

spec fn was_read(sent: Text, table: Sketch) -> Bool {
  any sketch_text.read(text) returned read_back { text == sent and read_back == table }
}

spec fn is_answer(response: Response) -> Bool {
  any answer returned given { identical(given, response) }
}

fn answer(caller: SignedIn<Text>, request: Request, body: http.Body, outcome: Outcome) -> Response {
  // The kit that's saved and the size that's asked for are the outcome's.
  claim before State.add_kit(_, _, saved, _, _, _) {
    outcome is :decoded(:kit(draft)) and identical(draft, saved)
  }

  claim before ask_for_larger(asked) { outcome is :needs_cells(size) and size == asked }

  // Any 201 is made during this call, from the kit that `give_kit` found in the store.
  claim if succeeds and result.status == 201 {
    any reply_with returned sent { identical(sent, result) }
  }

  claim before Created<KitView>.new(sent) {
    any give_kit returned given { given.kit == sent }
  }

  match outcome {
    :decoded(:kit(draft)) => reply_with(give_kit(caller, request, body, draft))
    :decoded(:several(likely)) =>
      ask_for_version("which_version", "several releases are likely, so name one as `to`", likely)
    :decoded(:incomplete(likely)) => ask_for_version(
      "release_incomplete",
      "some of the likely release's files aren't uploaded yet",
      likely,
    )
    :needs_cells(cells) => ask_for_larger(cells)
    :too_many_differences => fail too_many_differences()
    :impossible => fail impossible_sketch()
  }
}

fn reply_with(take given: GivenKit) -> Response {
  response = Created(take given.kit).respond()
  if given.is_repeat { response.as_repeat() } else { response }
}

// This has the shape of the server's other errors, and the size to send next.
data LargerSketchRequest is Json { error: Text, message: Text, cells: Int }

fn ask_for_larger(cells: CellCount) -> Response {
  message = "the sketch didn't decode completely, so send one of {cells} cells"
  http.json(422, json.encode(LargerSketchRequest { error: "sketch_too_small", message, cells }))
}

data VersionRequest is Json { error: Text, message: Text, likely: List<Score> }

fn ask_for_version(code: Str, message: Str, likely: [Score]) -> Response {
  http.json(409, json.encode(VersionRequest { error: code, message, likely }))
}

fn too_many_differences() -> error.Error {
  error.new(
    422,
    "even the largest sketch can't hold the differences, so install the release afresh",
    code: "too_many_differences",
  )
}

fn impossible_sketch() -> error.Error {
  error.new(
    422,
    "no folder of files has this sketch, so the agent that made it is at fault",
    code: "impossible_sketch",
  )
}
