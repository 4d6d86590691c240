import server/saved_state
import ./state { Release, ReleaseFile, ReleaseKey }

fn draft_for_empty_folder(state: State, key: ReleaseKey) -> Draft {
  (release, submitted) = (Snapshot.of(state, key), Sketch.of_fingerprints([], 16))
  :decoded(repair) = diagnosis.diagnose(release.files, submitted) else panic("it has room")
  Draft(release, repair, proof_only(submitted))
}

test "no kit is made if the release was replaced while the sketch was being decoded" {
  var state = State(), tx = saved_state.fake_tx("sam", Moment.epoch())
  key: ReleaseKey = ("app", "1")
  state.releases.insert(key, Release { id: "first", created_by: "rita", created_at: tx.now })
  draft = draft_for_empty_folder(state, key)
  id = add_kit(edit state, edit tx, draft)
  expect find_kit(state, id).product == "app"

  _ = state.releases.update(key, row => { row.id = "second" })
  expect add_kit(edit state, edit tx, draft) fails error.Error { status: 409, .. }
}

test "nor is one made if a file of it is no longer stored as it was" {
  var state = State(), tx = saved_state.fake_tx("sam", Moment.epoch())
  (first, second) = (attachments.fake_file("first"), attachments.fake_file("second"))
  stored = ReleaseFile { sha256: first.sha256, is_settings: false, content: first }
  state.releases.insert(("app", "1"), Release { id: "id", created_by: "rita", created_at: tx.now })
  state.files.insert(("app", "1", "a"), stored)
  draft = draft_for_empty_folder(state, ("app", "1"))
  id = add_kit(edit state, edit tx, draft)
  expect find_kit(state, id).files.size == 1

  state.files.put(
    ("app", "1", "a"),
    each(
      ReleaseFile { ..stored, is_settings: true },
      ReleaseFile { ..stored, content: none },
      ReleaseFile { ..stored, sha256: second.sha256, content: second },
    ),
  )

  expect add_kit(edit state, edit tx, draft) fails error.Error { status: 409, .. }
}

test "a release that was stored with a drive in a path still gives kits, and their files" {
  var state = State(), tx = saved_state.fake_tx("sam", Moment.epoch())
  content = attachments.fake_file("x")
  stored = ReleaseFile { sha256: content.sha256, is_settings: false, content }
  state.releases.insert(("app", "1"), Release { id: "id", created_by: "rita", created_at: tx.now })
  state.files.insert(("app", "1", "a/C:x"), stored)
  draft = draft_for_empty_folder(state, ("app", "1"))
  id = add_kit(edit state, edit tx, draft)
  expect find_kit(state, id).files.map(file => file.path[..]) == ["a/C:x"]
  expect find_file(state, id, 0).1.sha256 == content.sha256
}
