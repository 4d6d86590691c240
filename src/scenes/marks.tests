// Adding a forgotten mark to a release.
import tasks
import server/scenarios { anonymous, start }
import ../main { with_server }
import ../samples { file, files_at }
import ./helpers {
  configured, download, is_kit_for, is_refusal, likely, paths_with, release_at, show, sketch_of,
  staff, submit_to_product, support, unpack, v1, v2,
}

with scenarios

// Release 2 should have had release 1's mark.
fn with_forgotten_mark(scene: fn()) {
  with_server(() => {
    v1.publish(configured("1"), ["config/"])
    v2.publish(configured("2") + [file("configure", "x")])
    scene()
  })
}

test "an added mark makes its files settings, and changes nothing else" {
  with_forgotten_mark(() => {
    (summary, files) = (v2.show(), v2.list_files())
    expect v2.add_marks(["config/"]).status() == 204
    if each(false, true) {
      scenarios.power_loss()
      start([])
    }

    expect v2.settings() == ["config/keys", "config/user.ini"]
    expect v2.list_files().body.replace(`"is_settings":true`, `"is_settings":false`) == files.body
    expect v2.show().body == summary.body
  })
}

test "both routes leave out the files that an added mark covers" {
  with_forgotten_mark(() => {
    expect v2.add_marks(["config/"]).status() == 204
    sketch = sketch_of(configured("1", "mine"))
    upgrade = submit_to_product(sketch, to: "2")
    expect likely(upgrade) == "(1, 0, 0)"
    for kit in [upgrade, v2.submit(sketch)] {
      expect is_kit_for(kit, "2")
      expect paths_with(kit, "altered") == ["app"] and paths_with(kit, "missing") == ["configure"]
      expect kit.json_at("settings_left_out") == `[{"path":"config/user.ini","fault":"altered"}]`
    }
  })
}

test "marks only add, to one release, and can be repeated" {
  with_forgotten_mark(() => {
    requests: List<List<Text>> = [["config/user.ini"], ["config/user.ini"], []]
    for marks in requests {
      expect v2.add_marks(marks).status() == 204 and v2.settings() == ["config/user.ini"]
    }

    expect v1.add_marks(["app"]).status() == 204
    expect v1.settings() == ["app", "config/keys", "config/user.ini"]
    expect v2.settings() == ["config/user.ini"]
  })
}

test "a request that's refused adds none of its marks" {
  with_forgotten_mark(() => {
    expect is_refusal(v2.add_marks(["config/", "confg/"]), 400, "unused_mark")
    expect is_refusal(v2.add_marks(["config"]), 400, "unused_mark")
    expect staff().post("{v2.url}/settings", `{}`).status() == 400
    expect v2.add_marks(["config/"], support()).status() == 403
    expect v2.add_marks(["config/"], anonymous()).status() == 401
    expect release_at("9").add_marks(["config/"]).status() == 404
      and release_at("9").add_marks([]).status() == 404
    expect v2.settings() == []
  })
}

test "the counts in `likely` skip the files that an added mark covers" {
  with_server(() => {
    for version in ["1", "2"] {
      release_at(version).publish([file("a", version), file("prefs", version)])
    }

    sketch = sketch_of([file("a", "2"), file("prefs", "1")])
    refusal = submit_to_product(sketch)
    expect is_refusal(refusal, 409, "which_version") and likely(refusal) == "(1, 1, 0), (2, 1, 0)"

    expect v2.add_marks(["prefs"]).status() == 204
    kit = submit_to_product(sketch)
    expect is_kit_for(kit, "2") and likely(kit) == "(2, 0, 0)" and kit.int_at("files.size") == 0
    expect kit.json_at("settings_left_out") == `[{"path":"prefs","fault":"altered"}]`
  })
}

test "an added mark removes the kits that have its files, and no others" {
  with_forgotten_mark(() => {
    release_at("2.1").publish(configured("3"))
    (edited, unedited) = (sketch_of(configured("1", "mine")), sketch_of(configured("1")))
    harmful = [submit_to_product(edited, to: "2"), v2.submit(edited)]
    harmless = [submit_to_product(unedited, to: "2"), release_at("2.1").submit(edited)]
    expect v2.add_marks(["config/", "confg/"]).status() == 400
    expect v2.add_marks(["config/keys"]).status() == 204
    for kit in harmful { expect unpack(kit).has(file("config/user.ini", "light")) }

    expect v2.add_marks(["config/"]).status() == 204
    for kit in harmful {
      expect show(kit).status() == 404
      for number in 0..3 { expect download(kit, number).status() == 404 }
    }

    for kit in harmless { expect show(kit).body == kit.body and unpack(kit).size == 2 }

    expect scenarios.stored_rows("comparisons").size == 1
  })
}

test "sketches that race with a mark leave no kit that has its file" {
  is_mark_first = each(false, true)
  with_server(() => {
    v1.publish(files_at(["app", "prefs"]))
    if is_mark_first { expect v1.add_marks(["prefs"]).status() == 204 }
    sketch = sketch_of([])
    replies = simulate(only: [], () => tasks.map_index(3, i => match i {
      0 => v1.add_marks(["prefs"])
      1 => v1.submit(sketch)
      else => submit_to_product(sketch)
    }))

    expect replies[0].status() == 204
    for reply in replies[1..] {
      if reply.status() != 201 {
        expect is_refusal(reply, 409, "settings_changed")
      } else if paths_with(reply, "missing").has("prefs") {
        expect download(reply, 1).status() == 404
      } else {
        expect unpack(reply) == files_at(["app"])
      }
    }
  })
}

test "marks and an upload at the same time all count" {
  with_server(() => {
    expect v1.list(files_at(["a", "b", "c"])).status() == 201
    simulate(only: [], () => {
      _ = tasks.map_index(3, i => match i {
        0 => expect v1.upload(file("a", "a")).status() == 204
        1 => expect v1.add_marks(["a"]).status() == 204
        else => expect v1.add_marks(["b"]).status() == 204
      })
    })

    expect v1.settings() == ["a", "b"]
    expect v1.list_files().json_at("files.0.is_uploaded") == "true"
  })
}

test "whatever fails, marks are added and their kits removed together, or not at all" {
  with_server(() => {
    v1.publish(files_at(["a", "b"]))
    kit = submit_to_product(sketch_of([]))
    reply = simulate(() => v1.add_marks(["a", "b"]))
    if reply.end is :status(204) or v1.settings() != [] {
      expect v1.settings() == ["a", "b"] and download(kit, 0).status() == 404
    } else {
      expect unpack(kit) == files_at(["a", "b"])
    }
  })
}
