// Sending a sketch to a product, which finds the machine's version or upgrades it.
import tasks
import server/scenarios { anonymous, kill, start }
import ../main { with_server }
import ../samples { Sample, by_path, file, largest_undecodable, libraries }
import ../sketch_text
import ./helpers {
  counted_twice, is_kit_for, is_refusal, likely, paths_with, release_at, shipped, show, sketch_of,
  staff, submit_to_product, unpack, v1, v2,
}

with scenarios

fn ed_1() -> List<Sample> {
  libraries("1") + [file("old", "x"), file("config/user.ini", "light")]
}

fn ed_2() -> List<Sample> {
  libraries("2") + [file("new", "x"), file("config/user.ini", "dark")]
}

fn with_ed(scene: fn()) {
  with_server(() => {
    v1.publish(ed_1(), ["config/"])
    v2.publish(ed_2(), ["config/"])
    scene()
  })
}

// The files, with the changed ones in place of any at the same paths.
fn but(files: [Sample], changed: [Sample]) -> List<Sample> {
  files.filter(sample => changed.all(other => other.path != sample.path)) + changed
}

// Takes one of the four steps that put release 2 in place of release 1.
fn supersede(step: Int) {
  files = [file("a", "2"), file("b", "1")]
  match step {
    0 => expect v2.list(files).status() == 201
    3 => expect v1.remove().status() == 204
    else => expect v2.upload(files[step - 1]).status() == 204
  }
}

test "a product's sketch gets a kit for the version that the machine has" {
  with_ed(() => {
    sketch = sketch_of(but(ed_2(), [file("lib/7", "junk")]))
    kit = submit_to_product(sketch)
    expect is_kit_for(kit, "2") and unpack(kit) == [file("lib/7", "2")]
    expect paths_with(kit, "altered") == ["lib/7"] and kit.json_at("extra_paths") == "[]"
    expect kit.json_at("likely") == `[{"version":"2","wrong":1,"extra":0}]`
    expect is_refusal(v1.submit(sketch), 422, "sketch_too_small")
  })
}

test "the same sketch upgrades a machine, and the kit outlasts every release but its own" {
  with_ed(() => {
    installed = but(ed_1(), [file("config/user.ini", "mine"), file("notes", "x")])
    kit = submit_to_product(sketch_of(installed), to: "2")
    expect is_kit_for(kit, "2") and likely(kit) == "(1, 0, 1)"
    expect paths_with(kit, "altered").size == 100 and paths_with(kit, "missing") == ["new"]
    expect kit.json_at("settings_left_out") == `[{"path":"config/user.ini","fault":"altered"}]`

    // notes and old
    expect kit.json_at("extra_path_ids") == `["ab5aa97074c454a0","cba06b5736faf67e"]`
    expect kit.json_at("extra_paths") == `["old"]`

    expect v1.remove().status() == 204
    expect release_at("3").list(installed).status() == 201
    kill()
    start([])
    expect show(kit).body == kit.body
    expect unpack(kit) == by_path(libraries("2") + [file("new", "x")])

    expect v2.remove().status() == 204
    expect show(kit).status() == 404
    expect scenarios.stored_rows("comparisons").is_empty()
  })
}

test "a release is judged and repaired even if the sketch only decodes against another" {
  with_server(() => {
    v1.publish(["a", "b", "c", "d"].map(path => file(path, "x")))
    v2.publish(["a", "f2", "f9"].map(path => file(path, "x")))
    sketch = sketch_of([file("a", "x")], 16)
    expect v1.submit(sketch).status() == 201
    expect v2.submit(sketch).status() == 422

    kit = submit_to_product(sketch)
    expect is_kit_for(kit, "2") and likely(kit) == "(2, 2, 0)"
    expect kit.int_at("files.size") == 2 and paths_with(kit, "missing") == ["f2", "f9"]
  })
}

test "a sketch that decodes against no release is asked for the smallest size that any wants" {
  with_ed(() => {
    installed = but(ed_2(), libraries("junk")[..30])
    sketch = sketch_of(installed)
    refusal = submit_to_product(sketch, to: each(none, some("1")))
    expect is_refusal(refusal, 422, "sketch_too_small") and not refusal.contains("likely")
    expect refusal.int_at("cells") == 108 and refusal.body == v2.submit(sketch).body
    expect v1.submit(sketch).int_at("cells") == 708
    expect scenarios.stored_rows("kits").is_empty()

    kit = submit_to_product(sketch_of(installed, 108))
    expect unpack(kit) == by_path(libraries("2")[..30]) and likely(kit) == "(2, 30, 0)"
  })
}

test "a release that's only listed can be the likely one, but gives no kit" {
  with_ed(() => {
    installed = but(ed_2(), libraries("3"))
    expect release_at("3").list(installed, ["config/"]).status() == 201
    sketch = sketch_of(installed)
    refusal = submit_to_product(sketch)
    expect is_refusal(refusal, 409, "release_incomplete") and likely(refusal) == "(3, 0, 0)"

    kit = submit_to_product(sketch, to: "2")
    expect is_kit_for(kit, "2") and likely(kit) == "(3, 0, 0)"
    expect unpack(kit) == by_path(libraries("2"))
    expect is_refusal(submit_to_product(sketch, to: "3"), 409, "release_incomplete")
    expect submit_to_product(sketch, to: "9").status() == 404
  })
}

test "settings that were kept through an upgrade don't count toward the version" {
  with_server(() => {
    for version in ["1", "2"] {
      release_at(version).publish(["a", "c/x", "c/y"].map(path => file(path, version)), ["c/"])
    }

    kept = [file("c/x", "1"), file("c/y", "1")]
    kit = submit_to_product(sketch_of(but(kept, [file("a", "2")])))
    expect is_kit_for(kit, "2") and likely(kit) == "(2, 0, 0)" and kit.int_at("files.size") == 0
    expect paths_with(kit, "altered", "settings_left_out") == ["c/x", "c/y"]

    refusal = submit_to_product(sketch_of(but(kept, [file("a", "junk")])))
    expect is_refusal(refusal, 409, "which_version") and likely(refusal) == "(1, 1, 0), (2, 1, 0)"
  })
}

test "a machine that's between two releases gets a kit only once a version is named" {
  with_server(() => {
    files = ["a", "b", "c"].map(path => file(path, "x"))
    v1.publish(files[..1])
    v2.publish(files)
    refusal = submit_to_product(sketch_of(files[..2]))
    expect is_refusal(refusal, 409, "which_version") and likely(refusal) == "(1, 0, 1), (2, 1, 0)"
    expect scenarios.stored_rows("kits").is_empty()

    kit = submit_to_product(sketch_of(files[..2]), to: "2")
    expect is_kit_for(kit, "2") and likely(kit) == likely(refusal)
    expect kit.int_at("files.size") == 1 and paths_with(kit, "missing") == ["c"]

    sound = submit_to_product(sketch_of(files))
    expect is_kit_for(sound, "2") and likely(sound) == "(2, 0, 0)"
  })
}

test "another release's marks keep a path out of the counts, but not out of the kit" {
  with_server(() => {
    expect v1.list([file("a", "1"), file("both", "1"), file("dropped", "1")], ["both", "dropped"])
        .status()
      == 201
    v2.publish([file("a", "2"), file("both", "2")])
    kit = submit_to_product(sketch_of([file("a", "2"), file("both", "1"), file("dropped", "1")]))
    expect is_kit_for(kit, "2") and likely(kit) == "(2, 0, 0)"
    expect unpack(kit) == [file("both", "2")] and kit.json_at("extra_paths") == `["dropped"]`
  })
}

test "a product or a version that can't give a kit is refused before the sketch is read" {
  with_server(() => {
    release_at("1", "editor").publish(shipped())  // Its name begins like "ed".
    expect submit_to_product("hello").status() == 404

    v1.publish([file("a", "1")])
    expect v2.list([file("a", "2")]).status() == 201
    for other in ["9", "", "1/", "1\0", "1".repeat(100_000)] {
      expect submit_to_product("hello", to: other).status() == 404
    }

    expect is_refusal(submit_to_product("hello", to: "2"), 409, "release_incomplete")
    expect is_refusal(submit_to_product("hello", to: "1"), 400, "not_a_sketch")
    expect submit_to_product(sketch_of([]), client: anonymous()).status() == 401

    unnamed = `{"sketch":"SKETCH","to":null}`.replace("SKETCH", sketch_of([file("a", "1")]))
    expect is_kit_for(staff().post("/products/ed/kits", unnamed), "1")
  })
}

test "a product's sketch that a larger one wouldn't help gets the release's own error" {
  with_server(() => {
    for version in ["1", "2"] { release_at(version).publish([file("a", version)]) }
    (sketch, status, code) = each(
      (copy sketch_of([])[..900], 400, "damaged_sketch"),
      (counted_twice(file("a", "2")), 422, "impossible_sketch"),
      (sketch_text.write(largest_undecodable()), 422, "too_many_differences"),
    )

    refusal = submit_to_product(sketch)
    expect is_refusal(refusal, status, code) and refusal.body == v2.submit(sketch).body
  })
}

test "sketches that race with changes to the product are judged by its releases at one moment" {
  steps_before = each(0..4)
  with_server(() => {
    v1.publish([file("a", "1")])
    sketch = sketch_of([file("a", "2"), file("b", "2")])
    for step in 0..steps_before { supersede(step) }
    replies = simulate(only: [], () => tasks.map_index(3, i => {
      if i < 2 { return some(submit_to_product(sketch)) }
      for step in steps_before..4 { supersede(step) }
      none
    }))

    for reply in replies.filter_map(it => it) {
      if is_kit_for(reply, "1") {
        expect likely(reply) == "(1, 1, 1)" and reply.json_at("extra_paths") == "[]"
        expect show(reply).status() == 404
      } else if is_kit_for(reply, "2") {
        expect likely(reply) == "(2, 1, 0)" and unpack(reply) == [file("b", "1")]
      } else if not is_refusal(reply, 409, "release_removed") {
        expect is_refusal(reply, 409, "release_incomplete") and likely(reply) == "(2, 1, 0)"
      }
    }
  })
}
