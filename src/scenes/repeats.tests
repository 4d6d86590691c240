// Requests that are sent again under an idempotency key.
import tasks
import server/scenarios { day, kill, start, wait }
import ../main { with_server }
import ../samples { file, files_at }
import ./helpers {
  configured, damage_copies, damaged, is_kit_for, is_refusal, kit_routes, likely, paths_with,
  release_at, remove_kit, shipped, show, signed_in, sketch_of, small_release, staff,
  submit_to_product, submit_under, support, under_key, unpack, v1, v2,
}

with scenarios

test "a sketch's key lasts as long as its first kit" {
  url = each(kit_routes)
  with_server(() => {
    v1.publish(small_release())
    sketch = sketch_of([])
    first = submit_under("k", url, sketch)
    wait(7 * day - 1m)
    kill()
    start([])
    for other in kit_routes {
      expect is_refusal(submit_under("k", other, sketch_of([], 36)), 409, "key_reused")
      if other != url {
        expect is_refusal(submit_under("k", other, sketch), 409, "key_reused")
      }
    }

    expect submit_under("k", url, sketch).body == first.body
    expect scenarios.stored_rows("kits").size == 1
    expect submit_under("k", url, sketch, signed_in("sue")).text_at("id") != first.text_at("id")

    wait(2m)
    repeat = submit_under("k", url, sketch)
    expect repeat.text_at("id") != first.text_at("id") and unpack(repeat) == small_release()
  })
}

test "a repeated sketch gets its first kit, until one of that kit's files is marked" {
  url = each(kit_routes)
  with_server(() => {
    v1.publish(configured("1"))
    sketch = sketch_of(configured("junk", "mine"))
    first = submit_under("k", url, sketch)
    expect v1.add_marks(["config/keys"]).status() == 204
    expect submit_under("k", url, sketch).body == first.body and unpack(first).size == 2

    expect v1.add_marks(["config/"]).status() == 204
    retry = submit_under("k", url, sketch)
    expect is_kit_for(retry, "1") and unpack(retry) == [file("app", "1")]
  })
}

test "a repeated sketch gets a new kit once its release has been replaced" {
  url = each(kit_routes)
  with_server(() => {
    v1.publish(small_release())
    sketch = sketch_of(small_release())
    first = submit_under("k", url, sketch)
    expect first.status() == 201 and first.int_at("files.size") == 0
    expect submit_under("k", url, sketch).header("x-already-done") == "1"

    expect v1.remove().status() == 204
    expect submit_under("k", url, sketch).status() == 404

    v1.publish(small_release("2"))
    repeat = submit_under("k", url, sketch)
    expect repeat.status() == 201 and repeat.text_at("id") != first.text_at("id")
    expect paths_with(repeat, "altered") == ["app", "doc"]
    expect show(repeat).body == repeat.body and unpack(repeat) == small_release("2")
  })
}

test "a repeated sketch keeps its first kit as releases are added, unless they leave a doubt" {
  with_server(() => {
    v1.publish(small_release())
    installed = [file("app", "2"), file("doc", "1")]
    (url, sketch) = (kit_routes[0], sketch_of(installed))
    first = submit_under("k", url, sketch)
    expect is_kit_for(first, "1") and paths_with(first, "altered") == ["app"]

    v2.publish(installed)
    repeat = submit_under("k", url, sketch)
    expect repeat.status() == 201 and repeat.body == first.body
    expect repeat.header("x-already-done") == "1"

    unkeyed = submit_to_product(sketch)
    expect is_kit_for(unkeyed, "2") and unkeyed.int_at("files.size") == 0

    release_at("3").publish(installed)
    refusal = submit_under("k", url, sketch)
    expect is_refusal(refusal, 409, "which_version") and likely(refusal) == "(2, 0, 0), (3, 0, 0)"
    expect show(first).body == first.body
  })
}

test "a kit's removal needs a key of its own, and each repeat of the sketch then gets a new kit" {
  url = each(kit_routes)
  with_server(() => {
    v1.publish(small_release())
    sketch = sketch_of([])
    first = submit_under("k", url, sketch, staff())
    expect first.status() == 201 and remove_kit(first, support()).status() == 403
    expect is_refusal(remove_kit(first, under_key("k", staff())), 409, "key_reused")
    expect show(first).body == first.body
    for _ in 0..2 {
      expect remove_kit(first, under_key("d", staff())).status() == 204
    }

    expect remove_kit(first, staff()).status() == 404

    var ids = Set.of([first.text_at("id")])
    for _ in 0..2 {
      repeat = submit_under("k", url, sketch, staff())
      expect repeat.status() == 201 and not repeat.contains("x-already-done")
      ids.add(repeat.text_at("id"))
    }

    expect ids.size == 3
  })
}

test "a sketch under an empty key is refused" {
  url = each(kit_routes)
  with_server(() => {
    v1.publish(small_release())

    // The test client leaves out an empty header, and HTTP trims this one to nothing.
    expect is_refusal(submit_under(" ", url, sketch_of([])), 400, "odd_key")
  })
}

test "a key is forgotten a day after its first kit is gone, and then has a new first kit" {
  url = each(kit_routes)
  with_server(() => {
    v1.publish(small_release())
    sketch = sketch_of([])
    first = submit_under("k", url, sketch)
    wait(2 * day)
    expect submit_under("k", url, sketch).body == first.body and remove_kit(first).status() == 204

    wait(day + 1m)
    second = submit_under("k", url, sketch)
    expect second.status() == 201 and second.text_at("id") != first.text_at("id")
    expect submit_under("k", url, sketch).body == second.body
  })
}

test "copies of a sketch that arrive together under one key share one kit" {
  is_old_key = each(false, true)
  with_server(() => {
    v1.publish(small_release())
    sketch = sketch_of([])
    if is_old_key {
      _ = submit_under("k", kit_routes[0], sketch)
      wait(2 * day)
    }

    replies =
      simulate(only: [], () => tasks.map_index(3, _ => submit_under("k", kit_routes[0], sketch)))
    expect replies.all(reply => reply.status() == 201 and reply.body == replies[0].body)
    expect scenarios.stored_rows("kits").size == 1
  })
}

test "of two removals of a kit one succeeds, and a repeat that races with them still gets a kit" {
  is_removed_first = each(false, true)
  with_server(() => {
    v1.publish(small_release())
    sketch = sketch_of([])
    first = submit_under("k", kit_routes[0], sketch)
    if is_removed_first { expect remove_kit(first).status() == 204 }
    replies = simulate(only: [], () => tasks.map_index(3, i => {
      if i == 0 { submit_under("k", kit_routes[0], sketch) } else { remove_kit(first) }
    }))

    statuses = replies[1..].map(reply => reply.status()).sorted()
    expect statuses == if is_removed_first { [404, 404] } else { [204, 404] }
    expect replies[0].status() == 201 and show(first).status() == 404
    if is_removed_first or replies[0].body != first.body {
      expect unpack(replies[0]) == small_release()
    }
  })
}

test "whatever fails, a retry under one idempotency key gets the same kit" {
  with_server(() => {
    v1.publish(shipped())
    (url, sketch) = ("{v1.url}/kits", sketch_of(damaged()))
    reply = simulate(() => submit_under("k", url, sketch))
    retry = submit_under("k", url, sketch)
    if reply.end is :status(201) { expect retry.body == reply.body }
    expect unpack(retry).size == 3
  })
}

test "an upgrade's kit is saved once whatever fails, and all of it expires" {
  with_server(() => {
    expect v1.list([file("old", "")]).status() == 201
    v2.publish([file("new", "")])
    (sketch, client) = (sketch_of([file("old", "")]), under_key("k"))
    reply = simulate(() => submit_to_product(sketch, "2", client))
    retry = submit_to_product(sketch, "2", client)
    if reply.end is :status(201) { expect retry.body == reply.body }
    expect unpack(retry) == [file("new", "")] and retry.json_at("extra_paths") == `["old"]`
    expect show(retry).body == retry.body
    expect scenarios.stored_rows("comparisons").size == 1

    wait(7 * day + 1m)
    expect show(retry).status() == 404
    expect scenarios.stored_rows("comparisons").is_empty()
  })
}

test "a release's repeated listing or removal gets its first reply, and isn't done again" {
  with_server(() => {
    (lister, remover) = (under_key("p", staff()), under_key("d", staff()))
    first = v1.list(small_release(), client: lister)
    expect first.status() == 201 and v1.remove(remover).status() == 204

    repeat = v1.list(small_release(), client: lister)
    expect repeat.status() == 201 and repeat.body == first.body and v1.show().status() == 404
    expect v1.list(small_release()).status() == 201
    expect v1.remove(remover).status() == 204 and v1.show().status() == 200
  })
}

test "a listing's key is looked at after its marks, and before its drives and look-alikes" {
  with_server(() => {
    client = under_key("p", staff())
    expect v1.list(small_release(), client: client).status() == 201
    files = files_at(["a", each("A", "x/C:y")])
    expect is_refusal(v2.list(files, ["nothing"], client), 400, "unused_mark")
    expect is_refusal(v2.list(files, ["a"], client), 409, "key_reused")
  })
}

test "an upload mends its file even if it repeats an idempotency key" {
  with_server(() => {
    (manual, client) = (file("manual", "manual"), under_key("k", staff()))
    _ = v1.list([manual])
    expect v1.upload(manual, client).status() == 204
    kit = v1.submit(sketch_of([]))
    damage_copies("manual", :deleted)
    expect v1.upload(manual, client).status() == 204
    expect unpack(kit) == [manual]
  })
}

test "marks are added even if they repeat an idempotency key" {
  with_server(() => {
    client = under_key("k", staff())
    for _ in 0..2 {
      expect v1.list(configured("1")).status() == 201
      expect v1.add_marks(["app"], client).status() == 204 and v1.settings() == ["app"]
      expect v1.remove().status() == 204
    }
  })
}
