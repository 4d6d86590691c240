test "ordinary paths are accepted" {
  path = each("a", "bin/app.exe", ".hidden/..x", "Read me.txt", "données/é", "man/Foo::Bar.3")
  expect is_file_path(path)
}

test "a path that could leave the product's folder is refused" {
  path = each("..", "../a", "a/../../b", "a/.. /b", "/etc/passwd", `..\a`, "C:/a", "c:a")
  expect not is_file_path(path)
}

test "a path has only one spelling" {
  expect not is_file_path(each("", ".", "./a", "a/./b", "a//b", "a/", "a\nb"))
}

expect is_file_path("a".repeat(1024)) and not is_file_path("a".repeat(1025))
