// Paths that a customer's disk may take for settings, though no mark covers them.
import server/scenarios
import ../main { with_server }
import ../samples { files_at }
import ./helpers { is_look_alike_refusal, is_refusal, shipped, sketch_of, unpack, v1 }

with scenarios

test "a release can't list a file that's settings under another spelling" {
  (mark, marked, other) = each(
    ("config/", "config/user.ini", "Config/user.ini"),
    ("config/", "config/user.ini", "Config/other.ini"),
    ("config/", "config/user.ini", "config./user.ini"),
    ("config/", "config/user.ini", "config /deep/a"),
    ("user.ini", "user.ini", "USER.INI."),
    ("r\u{e9}glages/", "r\u{e9}glages/a", "RE\u{301}GLAGES/b"),
  )

  with_server(() => {
    expect is_look_alike_refusal(v1.list(files_at([marked, other]), [mark]), 1, 0)
    expect v1.show().status() == 404
  })
}

test "the refusal names the first look-alike, and the first mark that it resembles" {
  with_server(() => {
    files = files_at(["a", "b/x", "c", "B/y", "A"])
    expect is_look_alike_refusal(v1.list(files, ["a", "a", "b/", "c"]), 3, 2)

    nested = files_at(["a/b", "a/c", "A/b"])
    expect is_look_alike_refusal(v1.list(nested, each(["a/b", "a/"], ["a/", "a/b"])), 2, 0)
  })
}

test "a look-alike that's marked too is accepted, and left out of kits" {
  with_server(() => {
    files = files_at(["config/user.ini", "Config/user.ini", "bin/editor"])
    v1.publish(files, ["config/", "Config/"])
    kit = v1.submit(sketch_of([]))
    expect unpack(kit) == files_at(["bin/editor"]) and kit.int_at("settings_left_out.size") == 2
    expect kit.text_at("settings_left_out.0.path") == "Config/user.ini"
    expect kit.text_at("settings_left_out.1.path") == "config/user.ini"
  })
}

test "look-alikes that have nothing to do with a mark are accepted, as are Windows' own names" {
  others = ["Configs/a", "docs/Config/a", "README", "readme", "CONFIG~1/user.ini", "NUL"]
  with_server(() => {
    files = files_at(["config/user.ini", "config::$INDEX_ALLOCATION/a"]) + files_at(others)
    expect v1.list(files, ["config/"]).status() == 201
  })
}

test "any other fault of a listing is reported before a look-alike" {
  with_server(() => {
    expect is_refusal(v1.list(files_at(["config/user.ini"]), ["Config/"]), 400, "unused_mark")

    alike = files_at(["a", "A"])
    expect is_refusal(v1.list(alike, ["a", "b"]), 400, "unused_mark")
    expect is_refusal(v1.list(alike + files_at(["a/b"]), ["a"]), 400, "path_clash")
    expect is_refusal(v1.list(alike + files_at([".;"]), ["a"]), 400, "path_not_uploadable")

    expect v1.list(shipped()).status() == 201
    expect is_refusal(v1.list(alike, ["a"]), 409, "release_exists")
  })
}

test "an added mark is refused while a look-alike of its files would stay in kits" {
  with_server(() => {
    expect v1.list(files_at(["config/a", "app", "Config/b"]), each([], ["config/a"])).status()
      == 201
    before = v1.settings()
    expect is_look_alike_refusal(v1.add_marks(["app", "config/"]), 0, 1)
    expect is_refusal(v1.add_marks(["config/", "confg/"]), 400, "unused_mark")
    expect v1.settings() == before

    // The look-alike can be marked along with it, or earlier.
    expect v1.add_marks(each(["config/", "Config/b"], ["Config/b"])).status() == 204
    expect v1.add_marks(["config/"]).status() == 204
    expect v1.settings() == ["Config/b", "config/a"]
  })
}
