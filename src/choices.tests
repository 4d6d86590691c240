import ./sample_rows { list_release }
import ./samples { file }

test "a product with too many files is refused, and not compared in part" {
  var state = State()
  for key in [("app", "1"), ("app", "2"), ("app1", "1")] {
    list_release(edit state, key, [file("a", ""), file("b", "")])
  }

  check_open(state, "app", none, max_files: 4)
  expect check_open(state, "app", none, max_files: 3) fails error.Error { status: 409, .. }
  expect check_open(state, "app", "9", max_files: 3) fails error.Error { status: 404, .. }
}
