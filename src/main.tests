// These tests run the real server on a simulated network, disk and clock.
import tasks
import server/access_test { Customer }
import server/request_search
import server/scenarios { anonymous, day, kill, start, wait }
import ./samples { Sample, by_path, file, files_at, largest_undecodable, libraries }
import ./sketch_text
import ./scenes/helpers {
  configured, counted_twice, damage_copies, damaged, download, is_kit_for, is_refusal, kit_routes,
  likely, paths_with, release_at, remove_kit, send_sketch, shipped, show, signed_in, sketch_of,
  small_release, staff, submit_to_product, submit_under, support, under_key, unpack, v1, v2,
}

with scenarios

// Starts the server on an empty disk, with Rita as release staff, and Sam and Sue as support.
pub fn with_server(scene: fn()) {
  tokens = [
    "RELEASE_TOKENS=rita:token-of-rita-0123456789",
    "SUPPORT_TOKENS=sam:token-of-sam-0123456789,sue:token-of-sue-0123456789",
  ]

  scenarios.run(main, settings: tokens, scene)
}

test "the server doesn't start if support could pass for release staff" {
  support_tokens = each("rita:token-of-sam-0123456789", "sam:token-of-rita-0123456789")
  tokens = ["RELEASE_TOKENS=rita:token-of-rita-0123456789", "SUPPORT_TOKENS={support_tokens}"]
  scenarios.run(main, autostart: false, settings: tokens.map(it => it[..]), () => {
    ended = scenarios.run_command("")
    expect ended.exit_code == 2 and ended.stderr.contains("shares a name or a token")
  })
}

test "an upload mends its file even if it repeats an idempotency key" {
  with_server(() => {
    (manual, client) = (file("manual", "manual"), under_key("k", staff()))
    _ = v1.list([manual])
    expect v1.upload(manual, client).status() == 204
    kit = v1.submit(sketch_of([]))
    damage_copies("manual", :deleted)
    expect v1.upload(manual, client).status() == 204
    expect unpack(kit) == [manual]
  })
}

test "whatever fails, a retry under one idempotency key gets the same kit" {
  with_server(() => {
    v1.publish(shipped())
    (url, sketch) = ("{v1.url}/kits", sketch_of(damaged()))
    reply = simulate(() => submit_under("k", url, sketch))
    retry = submit_under("k", url, sketch)
    if reply.end is :status(201) { expect retry.body == reply.body }
    expect unpack(retry).size == 3
  })
}

fn ed_1() -> List<Sample> {
  libraries("1") + [file("old", "x"), file("config/user.ini", "light")]
}

fn ed_2() -> List<Sample> {
  libraries("2") + [file("new", "x"), file("config/user.ini", "dark")]
}

fn with_ed(scene: fn()) {
  with_server(() => {
    v1.publish(ed_1(), ["config/"])
    v2.publish(ed_2(), ["config/"])
    scene()
  })
}

// The files, with the changed ones in place of any at the same paths.
fn but(files: [Sample], changed: [Sample]) -> List<Sample> {
  files.filter(sample => changed.all(other => other.path != sample.path)) + changed
}

test "a product's sketch gets a kit for the version that the machine has" {
  with_ed(() => {
    sketch = sketch_of(but(ed_2(), [file("lib/7", "junk")]))
    kit = submit_to_product(sketch)
    expect is_kit_for(kit, "2") and unpack(kit) == [file("lib/7", "2")]
    expect paths_with(kit, "altered") == ["lib/7"] and kit.json_at("extra_paths") == "[]"
    expect kit.json_at("likely") == `[{"version":"2","wrong":1,"extra":0}]`
    expect is_refusal(v1.submit(sketch), 422, "sketch_too_small")
  })
}

test "the same sketch upgrades a machine, and the kit outlasts every release but its own" {
  with_ed(() => {
    installed = but(ed_1(), [file("config/user.ini", "mine"), file("notes", "x")])
    kit = submit_to_product(sketch_of(installed), to: "2")
    expect is_kit_for(kit, "2") and likely(kit) == "(1, 0, 1)"
    expect paths_with(kit, "altered").size == 100 and paths_with(kit, "missing") == ["new"]
    expect kit.json_at("settings_left_out") == `[{"path":"config/user.ini","fault":"altered"}]`

    // notes and old
    expect kit.json_at("extra_path_ids") == `["ab5aa97074c454a0","cba06b5736faf67e"]`
    expect kit.json_at("extra_paths") == `["old"]`

    expect v1.remove().status() == 204
    expect release_at("3").list(installed).status() == 201
    kill()
    start([])
    expect show(kit).body == kit.body
    expect unpack(kit) == by_path(libraries("2") + [file("new", "x")])

    expect v2.remove().status() == 204
    expect show(kit).status() == 404
    expect scenarios.stored_rows("comparisons").is_empty()
  })
}

test "a release is judged and repaired even if the sketch only decodes against another" {
  with_server(() => {
    v1.publish(["a", "b", "c", "d"].map(path => file(path, "x")))
    v2.publish(["a", "f2", "f9"].map(path => file(path, "x")))
    sketch = sketch_of([file("a", "x")], 16)
    expect v1.submit(sketch).status() == 201
    expect v2.submit(sketch).status() == 422

    kit = submit_to_product(sketch)
    expect is_kit_for(kit, "2") and likely(kit) == "(2, 2, 0)"
    expect kit.int_at("files.size") == 2 and paths_with(kit, "missing") == ["f2", "f9"]
  })
}

test "a sketch that decodes against no release is asked for the smallest size that any wants" {
  with_ed(() => {
    installed = but(ed_2(), libraries("junk")[..30])
    sketch = sketch_of(installed)
    refusal = submit_to_product(sketch, to: each(none, some("1")))
    expect is_refusal(refusal, 422, "sketch_too_small") and not refusal.contains("likely")
    expect refusal.int_at("cells") == 108 and refusal.body == v2.submit(sketch).body
    expect v1.submit(sketch).int_at("cells") == 708
    expect scenarios.stored_rows("kits").is_empty()

    kit = submit_to_product(sketch_of(installed, 108))
    expect unpack(kit) == by_path(libraries("2")[..30]) and likely(kit) == "(2, 30, 0)"
  })
}

test "a release that's only listed can be the likely one, but gives no kit" {
  with_ed(() => {
    installed = but(ed_2(), libraries("3"))
    expect release_at("3").list(installed, ["config/"]).status() == 201
    sketch = sketch_of(installed)
    refusal = submit_to_product(sketch)
    expect is_refusal(refusal, 409, "release_incomplete") and likely(refusal) == "(3, 0, 0)"

    kit = submit_to_product(sketch, to: "2")
    expect is_kit_for(kit, "2") and likely(kit) == "(3, 0, 0)"
    expect unpack(kit) == by_path(libraries("2"))
    expect is_refusal(submit_to_product(sketch, to: "3"), 409, "release_incomplete")
    expect submit_to_product(sketch, to: "9").status() == 404
  })
}

test "settings that were kept through an upgrade don't count toward the version" {
  with_server(() => {
    for version in ["1", "2"] {
      release_at(version).publish(["a", "c/x", "c/y"].map(path => file(path, version)), ["c/"])
    }

    kept = [file("c/x", "1"), file("c/y", "1")]
    kit = submit_to_product(sketch_of(but(kept, [file("a", "2")])))
    expect is_kit_for(kit, "2") and likely(kit) == "(2, 0, 0)" and kit.int_at("files.size") == 0
    expect paths_with(kit, "altered", "settings_left_out") == ["c/x", "c/y"]

    refusal = submit_to_product(sketch_of(but(kept, [file("a", "junk")])))
    expect is_refusal(refusal, 409, "which_version") and likely(refusal) == "(1, 1, 0), (2, 1, 0)"
  })
}

test "a machine that's between two releases gets a kit only once a version is named" {
  with_server(() => {
    files = ["a", "b", "c"].map(path => file(path, "x"))
    v1.publish(files[..1])
    v2.publish(files)
    refusal = submit_to_product(sketch_of(files[..2]))
    expect is_refusal(refusal, 409, "which_version") and likely(refusal) == "(1, 0, 1), (2, 1, 0)"
    expect scenarios.stored_rows("kits").is_empty()

    kit = submit_to_product(sketch_of(files[..2]), to: "2")
    expect is_kit_for(kit, "2") and likely(kit) == likely(refusal)
    expect kit.int_at("files.size") == 1 and paths_with(kit, "missing") == ["c"]

    sound = submit_to_product(sketch_of(files))
    expect is_kit_for(sound, "2") and likely(sound) == "(2, 0, 0)"
  })
}

test "another release's marks keep a path out of the counts, but not out of the kit" {
  with_server(() => {
    expect v1.list([file("a", "1"), file("both", "1"), file("dropped", "1")], ["both", "dropped"])
        .status()
      == 201
    v2.publish([file("a", "2"), file("both", "2")])
    kit = submit_to_product(sketch_of([file("a", "2"), file("both", "1"), file("dropped", "1")]))
    expect is_kit_for(kit, "2") and likely(kit) == "(2, 0, 0)"
    expect unpack(kit) == [file("both", "2")] and kit.json_at("extra_paths") == `["dropped"]`
  })
}

test "a product or a version that can't give a kit is refused before the sketch is read" {
  with_server(() => {
    release_at("1", "editor").publish(shipped())  // Its name begins like "ed".
    expect submit_to_product("hello").status() == 404

    v1.publish([file("a", "1")])
    expect v2.list([file("a", "2")]).status() == 201
    for other in ["9", "", "1/", "1\0", "1".repeat(100_000)] {
      expect submit_to_product("hello", to: other).status() == 404
    }

    expect is_refusal(submit_to_product("hello", to: "2"), 409, "release_incomplete")
    expect is_refusal(submit_to_product("hello", to: "1"), 400, "not_a_sketch")
    expect submit_to_product(sketch_of([]), client: anonymous()).status() == 401

    unnamed = `{"sketch":"SKETCH","to":null}`.replace("SKETCH", sketch_of([file("a", "1")]))
    expect is_kit_for(staff().post("/products/ed/kits", unnamed), "1")
  })
}

test "a product's sketch that a larger one wouldn't help gets the release's own error" {
  with_server(() => {
    for version in ["1", "2"] { release_at(version).publish([file("a", version)]) }
    (sketch, status, code) = each(
      (copy sketch_of([])[..900], 400, "damaged_sketch"),
      (counted_twice(file("a", "2")), 422, "impossible_sketch"),
      (sketch_text.write(largest_undecodable()), 422, "too_many_differences"),
    )

    refusal = submit_to_product(sketch)
    expect is_refusal(refusal, status, code) and refusal.body == v2.submit(sketch).body
  })
}

test "an upgrade's kit is saved once whatever fails, and all of it expires" {
  with_server(() => {
    expect v1.list([file("old", "")]).status() == 201
    v2.publish([file("new", "")])
    (sketch, client) = (sketch_of([file("old", "")]), under_key("k"))
    reply = simulate(() => submit_to_product(sketch, "2", client))
    retry = submit_to_product(sketch, "2", client)
    if reply.end is :status(201) { expect retry.body == reply.body }
    expect unpack(retry) == [file("new", "")] and retry.json_at("extra_paths") == `["old"]`
    expect show(retry).body == retry.body
    expect scenarios.stored_rows("comparisons").size == 1

    wait(7 * day + 1m)
    expect show(retry).status() == 404
    expect scenarios.stored_rows("comparisons").is_empty()
  })
}

// Takes one of the four steps that put release 2 in place of release 1.
fn supersede(step: Int) {
  files = [file("a", "2"), file("b", "1")]
  match step {
    0 => expect v2.list(files).status() == 201
    3 => expect v1.remove().status() == 204
    else => expect v2.upload(files[step - 1]).status() == 204
  }
}

test "sketches that race with changes to the product are judged by its releases at one moment" {
  steps_before = each(0..4)
  with_server(() => {
    v1.publish([file("a", "1")])
    sketch = sketch_of([file("a", "2"), file("b", "2")])
    for step in 0..steps_before { supersede(step) }
    replies = simulate(only: [], () => tasks.map_index(3, i => {
      if i < 2 { return some(submit_to_product(sketch)) }
      for step in steps_before..4 { supersede(step) }
      none
    }))

    for reply in replies.filter_map(it => it) {
      if is_kit_for(reply, "1") {
        expect likely(reply) == "(1, 1, 1)" and reply.json_at("extra_paths") == "[]"
        expect show(reply).status() == 404
      } else if is_kit_for(reply, "2") {
        expect likely(reply) == "(2, 1, 0)" and unpack(reply) == [file("b", "1")]
      } else if not is_refusal(reply, 409, "release_removed") {
        expect is_refusal(reply, 409, "release_incomplete") and likely(reply) == "(2, 1, 0)"
      }
    }
  })
}

// Release 2 should have had release 1's mark.
fn with_forgotten_mark(scene: fn()) {
  with_server(() => {
    v1.publish(configured("1"), ["config/"])
    v2.publish(configured("2") + [file("configure", "x")])
    scene()
  })
}

test "an added mark makes its files settings, and changes nothing else" {
  with_forgotten_mark(() => {
    (summary, files) = (v2.show(), v2.list_files())
    expect v2.add_marks(["config/"]).status() == 204
    if each(false, true) {
      scenarios.power_loss()
      start([])
    }

    expect v2.settings() == ["config/keys", "config/user.ini"]
    expect v2.list_files().body.replace(`"is_settings":true`, `"is_settings":false`) == files.body
    expect v2.show().body == summary.body
  })
}

test "both routes leave out the files that an added mark covers" {
  with_forgotten_mark(() => {
    expect v2.add_marks(["config/"]).status() == 204
    sketch = sketch_of(configured("1", "mine"))
    upgrade = submit_to_product(sketch, to: "2")
    expect likely(upgrade) == "(1, 0, 0)"
    for kit in [upgrade, v2.submit(sketch)] {
      expect is_kit_for(kit, "2")
      expect paths_with(kit, "altered") == ["app"] and paths_with(kit, "missing") == ["configure"]
      expect kit.json_at("settings_left_out") == `[{"path":"config/user.ini","fault":"altered"}]`
    }
  })
}

test "marks only add, to one release, and can be repeated" {
  with_forgotten_mark(() => {
    requests: List<List<Text>> = [["config/user.ini"], ["config/user.ini"], []]
    for marks in requests {
      expect v2.add_marks(marks).status() == 204 and v2.settings() == ["config/user.ini"]
    }

    expect v1.add_marks(["app"]).status() == 204
    expect v1.settings() == ["app", "config/keys", "config/user.ini"]
    expect v2.settings() == ["config/user.ini"]
  })
}

test "a request that's refused adds none of its marks" {
  with_forgotten_mark(() => {
    expect is_refusal(v2.add_marks(["config/", "confg/"]), 400, "unused_mark")
    expect is_refusal(v2.add_marks(["config"]), 400, "unused_mark")
    expect staff().post("{v2.url}/settings", `{}`).status() == 400
    expect v2.add_marks(["config/"], support()).status() == 403
    expect v2.add_marks(["config/"], anonymous()).status() == 401
    expect release_at("9").add_marks(["config/"]).status() == 404
      and release_at("9").add_marks([]).status() == 404
    expect v2.settings() == []
  })
}

test "the counts in `likely` skip the files that an added mark covers" {
  with_server(() => {
    for version in ["1", "2"] {
      release_at(version).publish([file("a", version), file("prefs", version)])
    }

    sketch = sketch_of([file("a", "2"), file("prefs", "1")])
    refusal = submit_to_product(sketch)
    expect is_refusal(refusal, 409, "which_version") and likely(refusal) == "(1, 1, 0), (2, 1, 0)"

    expect v2.add_marks(["prefs"]).status() == 204
    kit = submit_to_product(sketch)
    expect is_kit_for(kit, "2") and likely(kit) == "(2, 0, 0)" and kit.int_at("files.size") == 0
    expect kit.json_at("settings_left_out") == `[{"path":"prefs","fault":"altered"}]`
  })
}

test "an added mark removes the kits that have its files, and no others" {
  with_forgotten_mark(() => {
    release_at("2.1").publish(configured("3"))
    (edited, unedited) = (sketch_of(configured("1", "mine")), sketch_of(configured("1")))
    harmful = [submit_to_product(edited, to: "2"), v2.submit(edited)]
    harmless = [submit_to_product(unedited, to: "2"), release_at("2.1").submit(edited)]
    expect v2.add_marks(["config/", "confg/"]).status() == 400
    expect v2.add_marks(["config/keys"]).status() == 204
    for kit in harmful { expect unpack(kit).has(file("config/user.ini", "light")) }

    expect v2.add_marks(["config/"]).status() == 204
    for kit in harmful {
      expect show(kit).status() == 404
      for number in 0..3 { expect download(kit, number).status() == 404 }
    }

    for kit in harmless { expect show(kit).body == kit.body and unpack(kit).size == 2 }

    expect scenarios.stored_rows("comparisons").size == 1
  })
}

test "marks are added even if they repeat an idempotency key" {
  with_server(() => {
    client = under_key("k", staff())
    for _ in 0..2 {
      expect v1.list(configured("1")).status() == 201
      expect v1.add_marks(["app"], client).status() == 204 and v1.settings() == ["app"]
      expect v1.remove().status() == 204
    }
  })
}

test "a repeated sketch gets its first kit, until one of that kit's files is marked" {
  url = each(kit_routes)
  with_server(() => {
    v1.publish(configured("1"))
    sketch = sketch_of(configured("junk", "mine"))
    first = submit_under("k", url, sketch)
    expect v1.add_marks(["config/keys"]).status() == 204
    expect submit_under("k", url, sketch).body == first.body and unpack(first).size == 2

    expect v1.add_marks(["config/"]).status() == 204
    retry = submit_under("k", url, sketch)
    expect is_kit_for(retry, "1") and unpack(retry) == [file("app", "1")]
  })
}

test "a repeated sketch gets a new kit once its release has been replaced" {
  url = each(kit_routes)
  with_server(() => {
    v1.publish(small_release())
    sketch = sketch_of(small_release())
    first = submit_under("k", url, sketch)
    expect first.status() == 201 and first.int_at("files.size") == 0
    expect submit_under("k", url, sketch).header("x-already-done") == "1"

    expect v1.remove().status() == 204
    expect submit_under("k", url, sketch).status() == 404

    v1.publish(small_release("2"))
    repeat = submit_under("k", url, sketch)
    expect repeat.status() == 201 and repeat.text_at("id") != first.text_at("id")
    expect paths_with(repeat, "altered") == ["app", "doc"]
    expect show(repeat).body == repeat.body and unpack(repeat) == small_release("2")
  })
}

test "a sketch's key lasts as long as its first kit" {
  url = each(kit_routes)
  with_server(() => {
    v1.publish(small_release())
    sketch = sketch_of([])
    first = submit_under("k", url, sketch)
    wait(7 * day - 1m)
    kill()
    start([])
    for other in kit_routes {
      expect is_refusal(submit_under("k", other, sketch_of([], 36)), 409, "key_reused")
      if other != url {
        expect is_refusal(submit_under("k", other, sketch), 409, "key_reused")
      }
    }

    expect submit_under("k", url, sketch).body == first.body
    expect scenarios.stored_rows("kits").size == 1
    expect submit_under("k", url, sketch, signed_in("sue")).text_at("id") != first.text_at("id")

    wait(2m)
    repeat = submit_under("k", url, sketch)
    expect repeat.text_at("id") != first.text_at("id") and unpack(repeat) == small_release()
  })
}

test "copies of a sketch that arrive together under one key share one kit" {
  is_old_key = each(false, true)
  with_server(() => {
    v1.publish(small_release())
    sketch = sketch_of([])
    if is_old_key {
      _ = submit_under("k", kit_routes[0], sketch)
      wait(2 * day)
    }

    replies =
      simulate(only: [], () => tasks.map_index(3, _ => submit_under("k", kit_routes[0], sketch)))
    expect replies.all(reply => reply.status() == 201 and reply.body == replies[0].body)
    expect scenarios.stored_rows("kits").size == 1
  })
}

test "of two removals of a kit one succeeds, and a repeat that races with them still gets a kit" {
  is_removed_first = each(false, true)
  with_server(() => {
    v1.publish(small_release())
    sketch = sketch_of([])
    first = submit_under("k", kit_routes[0], sketch)
    if is_removed_first { expect remove_kit(first).status() == 204 }
    replies = simulate(only: [], () => tasks.map_index(3, i => {
      if i == 0 { submit_under("k", kit_routes[0], sketch) } else { remove_kit(first) }
    }))

    statuses = replies[1..].map(reply => reply.status()).sorted()
    expect statuses == if is_removed_first { [404, 404] } else { [204, 404] }
    expect replies[0].status() == 201 and show(first).status() == 404
    if is_removed_first or replies[0].body != first.body {
      expect unpack(replies[0]) == small_release()
    }
  })
}

test "sketches that race with a mark leave no kit that has its file" {
  is_mark_first = each(false, true)
  with_server(() => {
    v1.publish(files_at(["app", "prefs"]))
    if is_mark_first { expect v1.add_marks(["prefs"]).status() == 204 }
    sketch = sketch_of([])
    replies = simulate(only: [], () => tasks.map_index(3, i => match i {
      0 => v1.add_marks(["prefs"])
      1 => v1.submit(sketch)
      else => submit_to_product(sketch)
    }))

    expect replies[0].status() == 204
    for reply in replies[1..] {
      if reply.status() != 201 {
        expect is_refusal(reply, 409, "settings_changed")
      } else if paths_with(reply, "missing").has("prefs") {
        expect download(reply, 1).status() == 404
      } else {
        expect unpack(reply) == files_at(["app"])
      }
    }
  })
}

test "marks and an upload at the same time all count" {
  with_server(() => {
    expect v1.list(files_at(["a", "b", "c"])).status() == 201
    simulate(only: [], () => {
      _ = tasks.map_index(3, i => match i {
        0 => expect v1.upload(file("a", "a")).status() == 204
        1 => expect v1.add_marks(["a"]).status() == 204
        else => expect v1.add_marks(["b"]).status() == 204
      })
    })

    expect v1.settings() == ["a", "b"]
    expect v1.list_files().json_at("files.0.is_uploaded") == "true"
  })
}

test "whatever fails, marks are added and their kits removed together, or not at all" {
  with_server(() => {
    v1.publish(files_at(["a", "b"]))
    kit = submit_to_product(sketch_of([]))
    reply = simulate(() => v1.add_marks(["a", "b"]))
    if reply.end is :status(204) or v1.settings() != [] {
      expect v1.settings() == ["a", "b"] and download(kit, 0).status() == 404
    } else {
      expect unpack(kit) == files_at(["a", "b"])
    }
  })
}

// The search starts from these requests, and replays them with other values and callers.
fn set_up(name: Str) -> Customer {
  own = release_at("1", name)
  _ = own.list([file("a", "1"), file("b", "2")], ["b"])
  _ = staff().put("{own.url}/files/a", "1", :text)
  _ = staff().put("{own.url}/files/b", "2", :text)
  expect own.add_marks(["b"]).status() == 204
  expect unpack(own.submit(sketch_of([], 16))) == [file("a", "1")]
  upgraded = send_sketch("/products/{name}/kits", sketch_of([], 16), to: "1")
  expect upgraded.status() == 201 and remove_kit(upgraded).status() == 204
  Customer { people: [staff(), support()] }
}

// This sends thousands of generated requests, and fails if one breaks a rule in state.stet, causes
// a panic or gets a 500.
test "no sequence of requests breaks a rule" (seed: request_search.Seed) {
  request_search.run(with_server, seed, set_up)
}
