import ./sample_rows { list_release }
import ./samples { file }

test "marks aren't saved if their release was removed or replaced while they were being checked" {
  var state = State()
  key: ReleaseKey = ("app", "1")
  files = [file("conf/a", ""), file("conf/b", "")]
  list_release(edit state, key, files[..1])
  marking = Marking(Snapshot.as_listed(state, key), ["conf/"])

  state.remove_release(key)
  if each(false, true) { list_release(edit state, key, files, id: "second") }
  expect marking.save(edit state) fails error.Error { status: 404, .. }
}
