import ./samples { file }
import ./state { Release }

test "a product with too many files is refused, and not compared in part" {
  var state = State()
  for key in [("app", "1"), ("app", "2"), ("app1", "1")] {
    release = Release { id: "{key}", created_by: "rita", created_at: Moment.epoch() }
    state.add_release(key, release, samples.entries([file("a", ""), file("b", "")]), Set())
  }

  check_open(state, "app", none, max_files: 4)
  expect check_open(state, "app", none, max_files: 3) fails error.Error { status: 409, .. }
  expect check_open(state, "app", "9", max_files: 3) fails error.Error { status: 404, .. }
}
