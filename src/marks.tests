import ./samples { file }

fn marked(marks: List<Text>) -> List<Text> {
  paths = ["app", "app.ini", "conf/a", "conf/deep/b", "config/c", "lib/conf/d"]
  marked_paths(paths.map(path => file(path, "").entry()), marks).keys()
}

expect marked([]) == []
expect marked(["app"]) == ["app"]
expect marked(["conf/"]) == ["conf/a", "conf/deep/b"]
expect marked(["conf/deep/", "conf/deep/b", "app.ini", "app.ini"]) == ["app.ini", "conf/deep/b"]

test "a mark that covers nothing is refused" {
  mark = each("", "/", "conf", "Conf/", "app/", "./app", "*.ini")
  expect marked(["app", mark]) fails error.Error { status: 400, .. }
}
