// Uploading a release's files, and sending one again to mend its stored copy.
import tasks
import server/scenarios { start, wait }
import ../main { with_server }
import ../samples { Sample, file }
import ./helpers {
  damage_copies, download, is_refusal, shipped, show, sketch_of, staff, stored_copies, support,
  unpack, v1,
}

with scenarios

test "a file is stored only if it's the one that was listed" {
  with_server(() => {
    _ = v1.list(shipped())
    expect is_refusal(v1.upload(file("bin/editor", "virus")), 422, "wrong_content")
    expect v1.upload(file("bin/other", "program")).status() == 404
    expect v1.upload(file("bin/editor", "program"), support()).status() == 403
    expect v1.awaited_count() == 4

    for _ in 0..2 {
      expect v1.upload(file("bin/editor", "program")).status() == 204
    }

    expect is_refusal(v1.upload(file("bin/editor", "virus")), 422, "wrong_content")
    expect v1.awaited_count() == 3
    expect v1.list_files().json_at("files.0.is_uploaded") == "true"
  })
}

test "uploads at the same time all count, even two of one file" {
  with_server(() => {
    _ = v1.list(shipped())
    statuses =
      simulate(only: [], () => tasks.map_index(3, i => v1.upload(shipped()[i / 2]).status()))
    expect statuses == [204, 204, 204] and v1.awaited_count() == 2
  })
}

// This runs many times, each with a different fault inside `simulate`: a crash, a power loss, a
// full disk or a failed sync, at each write and sync in turn.
test "whatever fails, an upload that was acknowledged is kept, and a retry completes the release" {
  with_server(() => {
    files = copy shipped()[..2]
    _ = v1.list(files)
    replies = simulate(() => tasks.map_index(2, i => v1.upload(files[i])))
    for i, reply in replies {
      if reply.end is not :status(204) { expect v1.upload(files[i]).status() == 204 }
    }

    expect unpack(v1.submit(sketch_of([]))) == files
  })
}

test "an upload that outlasts its release isn't kept, and can be sent again to the next" {
  with_server(() => {
    files = copy shipped()[..1]
    _ = v1.list(files)
    statuses = tasks.map_index(2, i => {
      if i == 0 {
        return v1.upload(files[0], staff().with_slow_body(4s)).status()
      }

      wait(1s)
      _ = v1.remove()
      v1.list(files).status()
    })

    expect statuses == [503, 201] and v1.awaited_count() == 1
    expect v1.upload(files[0]).status() == 204
    expect unpack(v1.submit(sketch_of([]))) == files
  })
}

test "uploading a file again mends its stored copy, for the kits that already exist" {
  with_server(() => {
    files: List<Sample> = [file("bin/editor", "program"), file("manual", "manual")]
    v1.publish(files)
    kit = v1.submit(sketch_of([]))
    damage_copies("program", :one_byte_changed)
    damage_copies("manual", :deleted)
    expect download(kit, 0).status() == 503 and download(kit, 1).status() == 503

    for sample in files { expect v1.upload(sample).status() == 204 }
    expect show(kit).body == kit.body and unpack(kit) == files

    scenarios.power_loss()
    start([])
    expect show(kit).body == kit.body and unpack(kit) == files
  })
}

test "an upload that's wrong or cut short leaves a sound copy alone" {
  with_server(() => {
    manual = file("manual", "manual")
    v1.publish([manual])
    (kit, copies) = (v1.submit(sketch_of([])), stored_copies("manual"))
    refusal = v1.upload(file("manual", "virus"))
    expect is_refusal(refusal, 422, "wrong_content")

    scenarios.connect_to("uploader", scenarios.port)
    head = "PUT {v1.url}/files/manual HTTP/1.1\r\nhost: localhost\r\ncontent-length: 6\r\n"
    token = "authorization: Bearer [REDACTED]\r\n"
    expect scenarios.write_bytes("uploader", "{head}{token}\r\nman", 1s).bytes().is_empty()
    scenarios.close("uploader")

    wait(1m)
    expect unpack(kit) == [manual] and v1.awaited_count() == 0
    expect copies.size == 1 and stored_copies("man") == copies
  })
}

test "downloads and sketches that race with repeated uploads never get a wrong answer" {
  with_server(() => {
    manual = file("manual", "manual")
    v1.publish([manual])
    sketch = sketch_of([])
    kit = v1.submit(sketch)
    replies = simulate(only: [], () => tasks.map_index(4, i => match i {
      0 => download(kit, 0)
      1 => v1.submit(sketch)
      else => v1.upload(manual)
    }))

    expect replies[0].status() == 503 or (replies[0].status(), replies[0].body) == (200, "manual")
    expect replies[1..].map(reply => reply.status()) == [201, 204, 204]
    expect unpack(kit) == [manual] and unpack(replies[1]) == [manual]
    expect scenarios.becomes_true(1m, () => stored_copies("manual").size == 1)
  })
}

test "whatever fails, a repeated upload loses no sound copy, and its 204 means a mended one" {
  is_damaged = each(false, true)
  with_server(() => {
    manual = file("manual", "manual")
    v1.publish([manual])
    kit = v1.submit(sketch_of([]))
    if is_damaged { damage_copies("manual", :one_byte_changed) }
    reply = simulate(() => v1.upload(manual))
    if is_damaged and reply.end is not :status(204) { expect v1.upload(manual).status() == 204 }

    wait(1m)  // so that whatever is going to be freed has been
    expect unpack(kit) == [manual] and v1.awaited_count() == 0
  })
}
