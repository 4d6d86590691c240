import ./samples { file }
import ./state { Release }

test "marks aren't saved if their release was removed or replaced while they were being checked" {
  var state = State()
  key: ReleaseKey = ("app", "1")
  first = Release { id: "first", created_by: "rita", created_at: Moment.epoch() }
  entries = samples.entries([file("conf/a", ""), file("conf/b", "")])
  state.add_release(key, first, entries[..1], Set())
  marking = Marking(Snapshot.as_listed(state, key), ["conf/"])

  state.remove_release(key)
  if each(false, true) {
    state.add_release(key, Release { ..first, id: "second" }, entries, Set())
  }

  expect marking.save(edit state) fails error.Error { status: 404, .. }
}
