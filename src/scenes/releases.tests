// Listing, showing and removing releases.
import tasks
import server/scenarios { Reply, anonymous, kill, set_disk_fault, start }
import ../main { with_server }
import ../samples { file, files_at }
import ./helpers {
  damaged, download, is_refusal, release_at, release_body, shipped, show, signed_in, sketch_of,
  small_release, staff, support, unpack, v1, v2,
}

with scenarios

// The product and the version of each release on a page.
fn names_in(page: Reply) -> List<Text> {
  List.filled_by(page.int_at("releases.size"), at => {
    "{page.text_at("releases.{at}.product")} {page.text_at("releases.{at}.version")}"
  })
}

// Takes one of the five steps that replace the release.
fn replace_release(step: Int) {
  files = [file("a", "new"), file("b", "new"), file("c", "new")]
  match step {
    0 => expect v1.remove().status() == 204
    1 => expect v1.list(files, ["b"]).status() == 201
    else => expect v1.upload(files[step - 2]).status() == 204
  }
}

test "a release survives a crash, and can't be replaced" {
  with_server(() => {
    expect v1.list(shipped()).status() == 201
    kill()
    start([])
    expect is_refusal(v1.list([file("other", "")]), 409, "release_exists")
  })
}

test "only release staff can create a release" {
  with_server(() => {
    expect v1.list(shipped(), client: anonymous()).status() == 401
    expect v1.list(shipped(), client: signed_in("eve")).status() == 401
    expect v1.list(shipped(), client: support()).status() == 403
  })
}

test "a release with a bad listing is refused" {
  with_server(() => {
    expect is_refusal(v1.list([]), 400, "no_files")
    expect is_refusal(v1.list([file("a", "1"), file("a", "2")]), 400, "path_clash")

    escaping = release_body([file("up/a", "")]).replace("up/", "../")
    expect staff().put(v1.url, escaping).text_at("field") == "files[0].path"
  })
}

test "a version has up to 100 plain characters, and doesn't begin with a dot" {
  with_server(() => {
    for version in ["1.0-rc_1+x", "v".repeat(100)] {
      expect release_at(version).list(small_release()).status() == 201
    }

    for version in ["v".repeat(101), ".1", "a%20b"] {
      expect release_at(version).list(small_release()).status() == 404
    }
  })
}

test "a listing with several faults is refused for them in a fixed order" {
  with_server(() => {
    v1.publish(small_release())
    files = files_at(["a", "A", "x/C:y", ".;", "a/b"])
    marks: List<Text> = ["a", "nothing"]
    expect is_refusal(v1.list(files, marks), 400, "path_clash")
    expect is_refusal(v1.list(files[..4], marks), 400, "path_not_uploadable")
    expect is_refusal(v1.list(files[..3], marks), 400, "unused_mark")
    expect is_refusal(v1.list(files[..3], ["a"]), 400, "path_names_drive")
    expect is_refusal(v1.list(files[..2], ["a"]), 409, "release_exists")
    expect is_refusal(v2.list(files[..2], ["a"]), 400, "settings_look_alike")

    refusal = staff().put(v1.url, release_body([file("up/x", "")]).replace("up/", "C:/"))
    expect is_refusal(refusal, 400, "bad_request") and refusal.text_at("field") == "files[0].path"
  })
}

test "when two requests create the same release, only one succeeds" {
  with_server(() => {
    statuses = simulate(only: [], () => {
      tasks.map_index(2, i => v1.list([file("file{i}", "")]).status())
    })

    expect statuses.sorted() == [201, 409]
  })
}

test "whatever fails, a release is listed whole or not at all" {
  with_server(() => {
    reply = simulate(() => v1.list(shipped()))
    retry = v1.list(shipped())
    if reply.end is :status(201) { expect retry.status() == 409 }
    expect v1.awaited_count() == 4
  })
}

test "a release shows its files a page at a time, and which are settings" {
  with_server(() => {
    expect v1.show().status() == 404
    expect v1.list_files().status() == 404
    expect is_refusal(v1.list(shipped(), ["config"]), 400, "unused_mark")
    expect v1.list(shipped(), ["config/"]).int_at("file_count") == 4
    expect v1.show().text_at("created_by") == "rita"

    first = v1.list_files("?limit=3")
    expect first.json_at("files.0.is_settings") == "false"
    expect first.json_at("files.1.is_settings") == "true"

    rest = v1.list_files("?from={first.text_at("next")}")
    expect rest.int_at("files.size") == 1 and rest.text_at("files.0.path") == "lib/spell.so"
  })
}

test "releases are shown a page at a time, in byte order" {
  with_server(() => {
    for (product, version) in [("b", "1"), ("a", "2"), ("a", "10")] {
      expect release_at(version, product).list(small_release()).status() == 201
    }

    first = support().get("/releases?limit=2")
    expect names_in(first) == ["a 10", "a 2"]

    rest = support().get("/releases?limit=2&from={first.text_at("next")}")
    expect names_in(rest) == ["b 1"] and not rest.body.contains(`"next"`)
    for (limit, status) in [(1000, 200), (0, 400), (1001, 400)] {
      expect support().get("/releases?limit={limit}").status() == status
    }
  })
}

test "releases whose names begin alike are kept apart" {
  with_server(() => {
    _ = release_at("1.0").list(shipped())
    _ = release_at("1.0.1").list([file("a", "")])
    all = support().get("/releases")
    expect all.text_at("releases.0.version") == "1.0" and all.int_at("releases.0.file_count") == 4
    expect all.text_at("releases.1.version") == "1.0.1" and all.int_at("releases.1.file_count") == 1
  })
}

test "removing a release removes its kits, frees its name and leaves other releases alone" {
  with_server(() => {
    _ = release_at("1.1").list([file("a", "")])
    v1.publish(shipped())
    kit = v1.submit(sketch_of(damaged()))
    expect v1.remove(support()).status() == 403
    expect v1.remove().status() == 204
    expect v1.remove().status() == 404

    v1.publish([file("bin/editor", "better program")])
    expect download(kit, 0).status() == 404
    expect unpack(v1.submit(sketch_of(damaged()))) == [file("bin/editor", "better program")]
    expect release_at("1.1").show().int_at("file_count") == 1
  })
}

test "a release that's created again takes uploads while its old files are being freed" {
  set_time_limit(120s)
  with_server(() => {
    // Freeing these takes over 20 s below.
    v1.publish(List.filled_by(800, at => file("{at}", "old")))
    set_disk_fault(:slow(2s))
    expect v1.remove().status() == 204
    v1.publish([file("a", "new")])
  })
}

test "a sketch and an upload that race with a removal leave nothing behind" {
  with_server(() => {
    v1.publish(shipped())
    sketch = sketch_of(damaged())
    replies = simulate(only: [], () => tasks.map_index(3, i => match i {
      0 => v1.submit(sketch)
      1 => v1.upload(shipped()[0])
      else => v1.remove()
    }))

    expect replies[1].status() is 204 | 404 and replies[2].status() == 204
    if replies[0].status() == 201 {
      expect show(replies[0]).status() == 404
    } else {
      expect replies[0].text_at("error") is "not_found" | "release_removed"
    }

    expect v1.list(shipped()).int_at("awaited_count") == 4
  })
}

test "a sketch that races with its release's replacement never gets a mix of the two" {
  steps_before = each(0..=5)
  with_server(() => {
    v1.publish([file("a", "old"), file("b", "old")])
    sketch = sketch_of([])
    for step in 0..steps_before { replace_release(step) }
    replies = simulate(only: [], () => tasks.map_index(2, i => {
      if i == 0 { return some(v1.submit(sketch)) }
      for step in steps_before..5 { replace_release(step) }
      none
    }))

    reply = replies[0] else panic("the first task submits")
    if reply.status() != 201 {
      expect reply.text_at("error") is "not_found" | "release_removed" | "release_incomplete"
    } else if reply.text_at("files.0.sha256") == file("a", "old").entry().sha256 {
      expect show(reply).status() == 404
    } else {
      expect unpack(reply) == [file("a", "new"), file("c", "new")]
    }
  })
}
