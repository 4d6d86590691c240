import server/saved_state
import ./diagnosis
import ./kit_views { find_file, find_kit }
import ./sample_rows { list_release, listed, publish_release, uploaded }
import ./samples { file }
import ./state { ReleaseFile }

fn draft_for_empty_folder(state: State, key: ReleaseKey) -> Draft {
  (release, submitted) = (Snapshot.of(state, key), Sketch.of_fingerprints([], 16))
  :decoded(repair) = diagnosis.diagnose(release.files, submitted) else panic("it has room")
  Draft(release, repair, proof_only(submitted))
}

test "no kit is made if the release was replaced while the sketch was being decoded" {
  var state = State(), tx = saved_state.fake_tx("sam", Moment.epoch())
  key: ReleaseKey = ("app", "1")
  list_release(edit state, key)
  draft = draft_for_empty_folder(state, key)
  id = draft.save(edit state, edit tx, none)
  expect find_kit(state, id).product == "app"

  _ = state.releases.update(key, row => { row.id = "second" })
  expect draft.save(edit state, edit tx, none) fails error.Error { status: 409, .. }
}

test "nor is one made if a file of it is no longer stored as it was" {
  var state = State(), tx = saved_state.fake_tx("sam", Moment.epoch())
  publish_release(edit state, ("app", "1"), [file("a", "first")])
  draft = draft_for_empty_folder(state, ("app", "1"))
  id = draft.save(edit state, edit tx, none)
  expect find_kit(state, id).files.size == 1

  as_settings = ReleaseFile { ..uploaded("first"), is_settings: true }
  state.files.put(("app", "1", "a"), each(as_settings, listed("first"), uploaded("second")))
  expect draft.save(edit state, edit tx, none) fails error.Error { status: 409, .. }
}

test "a release that was stored with a drive in a path still gives kits, and their files" {
  var state = State(), tx = saved_state.fake_tx("sam", Moment.epoch())
  publish_release(edit state, ("app", "1"), [file("a/C:x", "x")])
  draft = draft_for_empty_folder(state, ("app", "1"))
  id = draft.save(edit state, edit tx, none)
  expect find_kit(state, id).files.map(it => it.path[..]) == ["a/C:x"]
  expect find_file(state, id, 0).1.sha256 == listed("x").sha256
}
