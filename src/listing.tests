fn entries_at(paths: [Str]) -> List<Entry> {
  paths.map(path => Entry { path, sha256: "0".repeat(64) })
}

expect is_digest("0f".repeat(32))
expect not is_digest("0F".repeat(32)) and not is_digest("0f".repeat(31))

test "a listing can't name a path twice, or as both a file and a folder" {
  check_paths(entries_at(["a/b", "a/bc/d", "ab"]))
  expect check_paths(entries_at(["a", "b", "a"])) fails error.Error { status: 400, .. }
  expect check_paths(entries_at(["a/b/c/d", "a/b"])) fails error.Error { status: 400, .. }
}
