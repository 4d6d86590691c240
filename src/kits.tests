import server/saved_state
import ./state { Release, ReleaseKey }

test "no kit is made if the release was replaced while the sketch was being decoded" {
  var state = State(), tx = saved_state.fake_tx("sam", Moment.epoch())
  key: ReleaseKey = ("app", "1")
  state.releases.insert(key, Release { id: "first", created_by: "rita", created_at: tx.now })
  release = Snapshot.of(state, key)
  submitted = Sketch.of_fingerprints([], 16)
  :decoded(repair) = diagnosis.diagnose(release.files, submitted) else panic("it's empty")
  draft = Draft(release, repair, proof_only(submitted))
  expect add_kit(edit state, edit tx, draft).product == "app"

  _ = state.releases.update(key, row => { row.id = "second" })
  expect add_kit(edit state, edit tx, draft) fails error.Error { status: 409, .. }
}
