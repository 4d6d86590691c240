// Requests that are sent again under an idempotency key.
import tasks
import server/scenarios { day, kill, start, wait }
import ../main { with_server }
import ../samples { file }
import ./helpers {
  configured, damage_copies, damaged, is_kit_for, is_refusal, kit_routes, paths_with, remove_kit,
  shipped, show, signed_in, sketch_of, small_release, staff, submit_to_product, submit_under,
  under_key, unpack, v1, v2,
}

with scenarios

test "a sketch's key lasts as long as its first kit" {
  url = each(kit_routes)
  with_server(() => {
    v1.publish(small_release())
    sketch = sketch_of([])
    first = submit_under("k", url, sketch)
    wait(7 * day - 1m)
    kill()
    start([])
    for other in kit_routes {
      expect is_refusal(submit_under("k", other, sketch_of([], 36)), 409, "key_reused")
      if other != url {
        expect is_refusal(submit_under("k", other, sketch), 409, "key_reused")
      }
    }

    expect submit_under("k", url, sketch).body == first.body
    expect scenarios.stored_rows("kits").size == 1
    expect submit_under("k", url, sketch, signed_in("sue")).text_at("id") != first.text_at("id")

    wait(2m)
    repeat = submit_under("k", url, sketch)
    expect repeat.text_at("id") != first.text_at("id") and unpack(repeat) == small_release()
  })
}

test "a repeated sketch gets its first kit, until one of that kit's files is marked" {
  url = each(kit_routes)
  with_server(() => {
    v1.publish(configured("1"))
    sketch = sketch_of(configured("junk", "mine"))
    first = submit_under("k", url, sketch)
    expect v1.add_marks(["config/keys"]).status() == 204
    expect submit_under("k", url, sketch).body == first.body and unpack(first).size == 2

    expect v1.add_marks(["config/"]).status() == 204
    retry = submit_under("k", url, sketch)
    expect is_kit_for(retry, "1") and unpack(retry) == [file("app", "1")]
  })
}

test "a repeated sketch gets a new kit once its release has been replaced" {
  url = each(kit_routes)
  with_server(() => {
    v1.publish(small_release())
    sketch = sketch_of(small_release())
    first = submit_under("k", url, sketch)
    expect first.status() == 201 and first.int_at("files.size") == 0
    expect submit_under("k", url, sketch).header("x-already-done") == "1"

    expect v1.remove().status() == 204
    expect submit_under("k", url, sketch).status() == 404

    v1.publish(small_release("2"))
    repeat = submit_under("k", url, sketch)
    expect repeat.status() == 201 and repeat.text_at("id") != first.text_at("id")
    expect paths_with(repeat, "altered") == ["app", "doc"]
    expect show(repeat).body == repeat.body and unpack(repeat) == small_release("2")
  })
}

test "copies of a sketch that arrive together under one key share one kit" {
  is_old_key = each(false, true)
  with_server(() => {
    v1.publish(small_release())
    sketch = sketch_of([])
    if is_old_key {
      _ = submit_under("k", kit_routes[0], sketch)
      wait(2 * day)
    }

    replies =
      simulate(only: [], () => tasks.map_index(3, _ => submit_under("k", kit_routes[0], sketch)))
    expect replies.all(reply => reply.status() == 201 and reply.body == replies[0].body)
    expect scenarios.stored_rows("kits").size == 1
  })
}

test "of two removals of a kit one succeeds, and a repeat that races with them still gets a kit" {
  is_removed_first = each(false, true)
  with_server(() => {
    v1.publish(small_release())
    sketch = sketch_of([])
    first = submit_under("k", kit_routes[0], sketch)
    if is_removed_first { expect remove_kit(first).status() == 204 }
    replies = simulate(only: [], () => tasks.map_index(3, i => {
      if i == 0 { submit_under("k", kit_routes[0], sketch) } else { remove_kit(first) }
    }))

    statuses = replies[1..].map(reply => reply.status()).sorted()
    expect statuses == if is_removed_first { [404, 404] } else { [204, 404] }
    expect replies[0].status() == 201 and show(first).status() == 404
    if is_removed_first or replies[0].body != first.body {
      expect unpack(replies[0]) == small_release()
    }
  })
}

test "whatever fails, a retry under one idempotency key gets the same kit" {
  with_server(() => {
    v1.publish(shipped())
    (url, sketch) = ("{v1.url}/kits", sketch_of(damaged()))
    reply = simulate(() => submit_under("k", url, sketch))
    retry = submit_under("k", url, sketch)
    if reply.end is :status(201) { expect retry.body == reply.body }
    expect unpack(retry).size == 3
  })
}

test "an upgrade's kit is saved once whatever fails, and all of it expires" {
  with_server(() => {
    expect v1.list([file("old", "")]).status() == 201
    v2.publish([file("new", "")])
    (sketch, client) = (sketch_of([file("old", "")]), under_key("k"))
    reply = simulate(() => submit_to_product(sketch, "2", client))
    retry = submit_to_product(sketch, "2", client)
    if reply.end is :status(201) { expect retry.body == reply.body }
    expect unpack(retry) == [file("new", "")] and retry.json_at("extra_paths") == `["old"]`
    expect show(retry).body == retry.body
    expect scenarios.stored_rows("comparisons").size == 1

    wait(7 * day + 1m)
    expect show(retry).status() == 404
    expect scenarios.stored_rows("comparisons").is_empty()
  })
}

test "an upload mends its file even if it repeats an idempotency key" {
  with_server(() => {
    (manual, client) = (file("manual", "manual"), under_key("k", staff()))
    _ = v1.list([manual])
    expect v1.upload(manual, client).status() == 204
    kit = v1.submit(sketch_of([]))
    damage_copies("manual", :deleted)
    expect v1.upload(manual, client).status() == 204
    expect unpack(kit) == [manual]
  })
}

test "marks are added even if they repeat an idempotency key" {
  with_server(() => {
    client = under_key("k", staff())
    for _ in 0..2 {
      expect v1.list(configured("1")).status() == 201
      expect v1.add_marks(["app"], client).status() == 204 and v1.settings() == ["app"]
      expect v1.remove().status() == 204
    }
  })
}
