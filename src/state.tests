// These tests break each rule in `State.rules` on purpose. The routes never do, so nothing else
// would notice if a rule were weakened.
import ./repairs { Finding, Repair }
import ./sample_rows { list_release, listed, uploaded }
import ./versions { Score }

// Release 1 of "app" lists "done", which is uploaded, and "awaited", which isn't.
fn sample_state() -> State {
  var state = State {}
  list_release(edit state, ("app", "1"))
  state.files.insert(("app", "1", "done"), uploaded("a"))
  state.files.insert(("app", "1", "awaited"), listed("b"))
  state
}

// Returns the name of the rule that the edit breaks, or "".
fn broken_by(make_edit: fn(edit State), role: Int = access.release_role) -> Text {
  broken_in(sample_state(), make_edit, role)
}

fn broken_in(before: State, make_edit: fn(edit State), role: Int = access.release_role) -> Text {
  var after = copy before, tx = saved_state.fake_tx("rita", Moment.epoch(), role: role)
  make_edit(edit after)
  saved_state.run_rules(before, after, edit tx)
  tx.broken_rule?.text() else ""
}

fn only(path: Text) -> Set<Text> { Set.of([path]) }

const awaited: FileKey = ("app", "1", "awaited")

test "only release staff change releases" {
  rule = "only release staff change releases"
  expect broken_by(state => state.files.put(awaited, uploaded("b"))) == ""
  expect broken_by(state => state.files.put(awaited, uploaded("b")), role: 0) == rule
  expect broken_by(state => list_release(edit state, ("app", "2")), role: 0) == rule
  expect broken_by(remove_release, role: 0) == rule
  expect broken_by(state => state.add_settings(("app", "1"), only("done")), role: 0) == rule
}

test "a release's files change only by being uploaded or marked" {
  rule = "a release's files change only by being uploaded or marked"
  expect broken_by(state => state.files.put(("app", "1", "late"), listed("c"))) == rule
  expect broken_by(state => state.files.put(("app", "2", "stray"), listed("c"))) == rule
  expect broken_by(state => state.files.remove(awaited)) == rule
  expect broken_by(state => state.files.put(awaited, uploaded("c"))) == rule
  expect broken_by(state => state.files.put(("app", "1", "done"), listed("a"))) == rule

  as_settings = ReleaseFile { ..listed("b"), is_settings: true }
  expect broken_by(state => state.files.put(awaited, as_settings)) == ""

  rehashed = ReleaseFile { ..listed("c"), is_settings: each(false, true) }
  expect broken_by(state => state.files.put(awaited, rehashed)) == rule

  emptied = ReleaseFile { ..listed("a"), is_settings: true }
  expect broken_by(state => state.files.put(("app", "1", "done"), emptied)) == rule
}

test "an uploaded file is replaced only by bytes with the listed hash" {
  done: FileKey = ("app", "1", "done")
  fixed_rule = "a release's files change only by being uploaded or marked"
  expect broken_by(state => state.files.put(done, uploaded("a"))) == ""
  expect broken_by(state => state.files.put(done, uploaded("c"))) == fixed_rule

  as_settings = ReleaseFile { ..uploaded("a"), is_settings: true }
  expect broken_by(state => state.files.put(done, as_settings)) == ""

  wrong = ReleaseFile { ..listed("a"), content: attachments.fake_file("c") }
  hash_rule = "a file's bytes have the hash that was listed"
  expect broken_by(state => state.files.put(done, wrong)) == hash_rule
}

test "a file's path is inside the product's folder" {
  expect broken_by(state => {
    list_release(edit state, ("app", "2"))
    state.files.insert(("app", "2", each("../a", "/a", `a\..\..\b`, "é:/a", "a/C:b")), listed("a"))
  }) == "a file's path is inside the product's folder"
}

test "a release that was stored with a drive in a path can still be uploaded, marked and repaired" {
  var before = State {}
  list_release(edit before, ("app", "1"))
  before.files.insert(("app", "1", "a/C:x"), listed("a"))
  expect broken_in(before, state => state.add_settings(("app", "1"), only("a/C:x"))) == ""
  expect broken_in(before, state => {
    state.files.put(("app", "1", "a/C:x"), uploaded("a"))
    state.kits.insert("k", kit_of("1", "a/C:x"))
  }) == ""
}

test "a file's bytes have the hash that was listed" {
  wrong = ReleaseFile { ..listed("b"), content: attachments.fake_file("c") }
  rule = "a file's bytes have the hash that was listed"
  expect broken_by(state => state.files.put(awaited, wrong)) == rule
}

fn kit_of(version: Str, path: Str) -> Kit {
  replacements: List<Finding> = [Finding { path, fault: :missing }]
  repair = Repair { replacements, left_out: [], extra_path_ids: [] }
  Kit { release: ("app", version), repair, requested_by: "sam", expires_at: Moment.epoch() }
}

test "a kit comes from a release that's all uploaded" {
  rule = "a kit comes from a release that's all uploaded"
  expect broken_by(state => state.kits.insert("k", kit_of(each("1", "2"), "done"))) == rule
}

fn add_release_and_kit(edit state: State, kit_path: Str) {
  list_release(edit state, ("app", "2"))
  state.files.insert(("app", "2", "program"), uploaded("a"))
  state.files.insert(("app", "2", "user.ini"), ReleaseFile { ..uploaded("b"), is_settings: true })
  state.kits.insert("k", kit_of("2", kit_path))
}

test "a kit has only its release's files, and none of its settings" {
  rule = "a kit has only its release's files, and none of its settings"
  expect broken_by(state => add_release_and_kit(edit state, "program")) == ""
  expect broken_by(state => add_release_and_kit(edit state, each("user.ini", "done"))) == rule
}

test "a file never stops being settings" {
  var before = sample_state()
  path = each("done", "awaited")
  before.add_settings(("app", "1"), only(path))
  expect broken_in(before, state => {
    _ = state.files.update(("app", "1", path), file => file.is_settings = false)
  }) == "a release's files change only by being uploaded or marked"
}

test "a kit is removed when one of its files is marked" {
  var before = State {}
  add_release_and_kit(edit before, "program")
  add_comparison(edit before, "k")
  expect broken_in(before, state => state.add_settings(("app", "2"), only("program"))) == ""
  expect broken_in(before, state => {
    _ = state.files.update(("app", "2", "program"), file => file.is_settings = true)
  }) == "a kit is removed when one of its files is marked"
}

test "a kit is never edited" {
  var before = State {}, tx = saved_state.fake_tx("sam", Moment.epoch())
  add_release_and_kit(edit before, "program")
  var after = copy before
  _ = after.kits.update("k", kit => kit.repair.replacements.clear())
  saved_state.run_rules(before, after, edit tx)
  expect (tx.broken_rule?.text() else "") == "a kit is never edited"
}

// Sam has a kit of 101 lines, and `caller` adds one of `lines`.
fn add_large_kit(edit state: State, caller: Str, lines: Int) {
  add_release_and_kit(edit state, "program")
  repair = Repair {
    replacements: [],
    left_out: [],
    extra_path_ids: List.filled(lines - 100, u64(0)),
  }

  state.kits.insert("large", Kit { ..kit_of("2", "program"), repair, requested_by: caller })
}

test "a caller's kits fit in their quota" {
  expect broken_by(state => add_large_kit(edit state, "sam", 999_899)) == ""
  expect broken_by(state => add_large_kit(edit state, "sam", 999_900)).contains("too many kits")
  expect broken_by(state => add_large_kit(edit state, "sue", 999_900)) == ""
}

fn five_lines() -> Comparison {
  likely = List.filled(2, Score { version: "2", wrong: 0, extra: 0 })
  Comparison { likely, extra_paths: ["a", "b", "c"] }
}

fn add_comparison(edit state: State, id: Str, counted_as: Size = 5) {
  state.comparisons.insert(id, five_lines())
  _ = state.kits.update(id, kit => kit.comparison_lines = counted_as)
}

test "each likely release and each extra path is a line of the quota" {
  (lines, is_over) = each((999_894, false), (999_895, true))
  broken = broken_by(state => {
    add_large_kit(edit state, "sam", lines)
    add_comparison(edit state, "large")
  })

  expect if is_over { broken.contains("too many kits") } else { broken == "" }
}

const comparison_rule = "a comparison is saved, counted and removed with its kit"

test "a comparison is saved only with a kit that counts its lines" {
  (id, counted_as) = each(("no kit", 5), ("k", 4))
  expect broken_by(state => {
    add_release_and_kit(edit state, "program")
    add_comparison(edit state, id, counted_as)
  }) == comparison_rule
}

test "a comparison is never edited, and is removed only with its kit" {
  var before = State {}, tx = saved_state.fake_tx("sam", Moment.epoch())
  add_release_and_kit(edit before, "program")
  add_comparison(edit before, "k")
  var after = copy before
  match each(0..3) {
    0 => after.comparisons.put("k", Comparison { ..five_lines(), extra_paths: ["x", "y", "z"] })
    1 => after.comparisons.remove("k")
    else => after.kits.remove("k")
  }

  saved_state.run_rules(before, after, edit tx)
  expect (tx.broken_rule?.text() else "") == comparison_rule
}

fn remove_release(edit state: State) {
  state.releases.remove(("app", "1"))
  state.files.clear()
}

test "a release's files and kits are removed with it" {
  rule = "a release's files and kits are removed with it"
  expect broken_by(remove_release) == ""
  expect broken_by(state => state.releases.remove(("app", "1"))) == rule
  expect broken_by(state => {
    state.kits.insert("k", kit_of("1", "done"))
    remove_release(edit state)
  }) == rule
}
