fn entries_at(paths: [Str]) -> List<Entry> {
  paths.map(path => Entry { path, sha256: "0".repeat(64) })
}

test "ordinary paths are accepted" {
  path = each("a", "bin/app.exe", ".hidden/..x", "Read me.txt", "données/é", "man/Foo::Bar.3")
  expect is_file_path(path)
}

test "a path that could leave the product's folder is refused" {
  path = each("..", "../a", "a/../../b", "a/.. /b", "/etc/passwd", `..\a`, "C:/a", "c:a")
  expect not is_file_path(path)
}

test "a path has only one spelling" {
  expect not is_file_path(each("", ".", "./a", "a/./b", "a//b", "a/", "a\nb"))
}

expect is_file_path("a".repeat(1024)) and not is_file_path("a".repeat(1025))
expect is_digest("0f".repeat(32))
expect not is_digest("0F".repeat(32)) and not is_digest("0f".repeat(31))

test "a listing can't name a path twice, or as both a file and a folder" {
  check_paths(entries_at(["a/b", "a/bc/d", "ab"]))
  expect check_paths(entries_at(["a", "b", "a"])) fails error.Error { status: 400, .. }
  expect check_paths(entries_at(["a/b/c/d", "a/b"])) fails error.Error { status: 400, .. }
}
