// Getting a kit from a release's own route, downloading it and removing it.
import server/scenarios { anonymous, day, kill, start, wait }
import ../main { with_server }
import ../samples { file, largest_undecodable }
import ../sketch_text
import ./helpers {
  counted_twice, damaged, download, is_refusal, kit_routes, paths_with, release_at, remove_kit,
  send_sketch, shipped, show, signed_in, sketch_of, small_release, staff, submit_to_product,
  submit_under, support, unpack, v1, v2,
}

with scenarios

test "a kit has the missing and altered files, and only reports the settings and the extras" {
  with_server(() => {
    v1.publish(shipped(), ["config/"])
    kit = v1.submit(sketch_of(damaged()))
    expect kit.status() == 201 and kit.int_at("files.size") == 2
    expect kit.text_at("files.0.path") == "bin/editor" and kit.text_at("files.0.fault") == "altered"
    expect kit.text_at("files.0.sha256") == shipped()[0].entry().sha256
    expect kit.int_at("files.0.size") == 7
    expect kit.text_at("files.1.path") == "lib/spell.so"
      and kit.text_at("files.1.fault") == "missing"
    expect kit.json_at("settings_left_out") == `[{"path":"config/user.ini","fault":"altered"}]`
    expect kit.json_at("extra_path_ids") == `["ba7816bf8f01cfea"]`  // how SHA-256("abc") begins
    expect not kit.contains("likely") and not kit.contains("extra_paths")

    kill()
    start([])
    expect show(kit, signed_in("sue")).body == kit.body
    expect show(kit, anonymous()).status() == 401
  })
}

test "a sound installation gets an empty kit, and an empty one gets all but the settings" {
  with_server(() => {
    v1.publish(shipped(), ["config/user.ini"])
    expect v1.submit(sketch_of(shipped())).int_at("files.size") == 0

    kit = v1.submit(sketch_of([]))
    expect kit.int_at("files.size") == 3 and kit.text_at("settings_left_out.0.fault") == "missing"
  })
}

test "a sketch that's too small gets a request for a larger one, and no kit" {
  with_server(() => {
    v1.publish(shipped())
    installed = damaged() + List.filled_by(40, at => file("logs/{at}", ""))
    refusal = v1.submit(sketch_of(installed, 16))
    expect is_refusal(refusal, 422, "sketch_too_small")
    expect not refusal.body.contains("files")

    kit = v1.submit(sketch_of(installed, refusal.int_at("cells")))
    expect kit.int_at("files.size") == 3 and kit.int_at("extra_path_ids.size") == 41
  })
}

test "a sketch that a larger one wouldn't help gets no kit, and no request for one" {
  with_server(() => {
    v1.publish(shipped()[..1])
    expect is_refusal(v1.submit(counted_twice(shipped()[0])), 422, "impossible_sketch")
    expect is_refusal(
      v1.submit(sketch_text.write(largest_undecodable())),
      422,
      "too_many_differences",
    )
    expect scenarios.stored_rows("kits").is_empty()
  })
}

test "a badly copied sketch is reported as that" {
  with_server(() => {
    v1.publish(shipped())
    expect is_refusal(v1.submit("hello"), 400, "not_a_sketch")
    refusal = v1.submit(sketch_of(damaged())[..900])
    expect is_refusal(refusal, 400, "damaged_sketch")
  })
}

test "there are no kits until all of the release is uploaded" {
  with_server(() => {
    expect v1.submit(sketch_of(shipped())).status() == 404
    _ = v1.list(shipped())
    for sample in shipped() {
      expect is_refusal(v1.submit(sketch_of(shipped())), 409, "release_incomplete")
      _ = v1.upload(sample)
    }

    expect v1.submit(sketch_of(shipped())).status() == 201
    expect v1.submit(sketch_of(shipped()), anonymous()).status() == 401
  })
}

test "a release that can't give a kit is refused before the sketch is read" {
  with_server(() => {
    v1.publish([file("bin/app.exe", "1")])
    expect v2.list(small_release()).status() == 201
    expect is_refusal(v1.submit("hello"), 400, "not_a_sketch")
    expect is_refusal(v2.submit("hello"), 409, "release_incomplete")
    expect release_at("9").submit("hello").status() == 404
    expect is_refusal(send_sketch("{v1.url}/kits", sketch_of([]), to: "1"), 400, "unknown_name")
  })
}

test "anyone with a token can download a kit's file, as an attachment with its own name" {
  with_server(() => {
    v1.publish([file("bin/app.exe", "1")])
    reply = signed_in("sue").get(v1.submit(sketch_of([])).text_at("files.0.url"))
    expect reply.status() == 200 and reply.body == "1"
    expect reply.header("content-type") == "application/octet-stream"
    expect reply.header("content-disposition")
      == `attachment; filename="app.exe"; filename*=UTF-8''app.exe`
  })
}

test "a kit serves its replacements, and nothing else" {
  with_server(() => {
    v1.publish(shipped(), ["config/"])
    kit = v1.submit(sketch_of(damaged()))
    expect unpack(kit) == [file("bin/editor", "program"), file("lib/spell.so", "speller")]

    for other in ["2", "-1", "config/user.ini"] {
      expect support().get("/kits/{kit.text_at("id")}/files/{other}").status() == 404
    }

    expect support().get("/kits/unknown/files/0").status() == 404
    expect anonymous().get(kit.text_at("files.0.url")).status() == 401
  })
}

test "a kit is removed after a week, and its release stays" {
  with_server(() => {
    v1.publish(shipped())
    kit = v1.submit(sketch_of(damaged()))
    wait(7 * day - 1m)
    expect unpack(kit).size == 3

    wait(2m)
    expect show(kit).status() == 404
    expect download(kit, 0).status() == 404
    expect unpack(v1.submit(sketch_of(damaged()))).size == 3
  })
}

test "a kit can be removed by the caller who asked for it, and by nobody else" {
  url = each(kit_routes)
  with_server(() => {
    v1.publish(small_release())
    sketch = sketch_of([])
    (first, second) = (submit_under("k", url, sketch), v1.submit(sketch))
    expect remove_kit(first, anonymous()).status() == 401
    expect remove_kit(first, signed_in("sue")).status() == 403
      and remove_kit(first, staff()).status() == 403
    expect show(first).body == first.body and remove_kit(first).status() == 204
    if each(false, true) {
      scenarios.power_loss()
      start([])
    }

    expect show(first).status() == 404
    for number in 0..2 { expect download(first, number).status() == 404 }
    expect remove_kit(first).status() == 404 and remove_kit(first, signed_in("sue")).status() == 404
    expect show(second).body == second.body and unpack(second) == small_release()
    expect scenarios.stored_rows("comparisons").is_empty()

    repeat = submit_under("k", url, sketch)
    expect repeat.status() == 201 and repeat.text_at("id") != first.text_at("id")
    expect paths_with(repeat, "missing") == ["app", "doc"]
  })
}

test "whatever fails, a kit is removed whole or not at all" {
  with_server(() => {
    v1.publish(small_release())
    kit = submit_to_product(sketch_of([]))
    reply = simulate(() => remove_kit(kit))
    if reply.end is :status(204) or show(kit).status() == 404 {
      expect show(kit).status() == 404 and scenarios.stored_rows("comparisons").is_empty()
    } else {
      expect show(kit).body == kit.body and unpack(kit) == small_release()
    }
  })
}
