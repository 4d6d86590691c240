// The helpers that several files of scenes share. Those that only one file uses are at its top.
import json
import server/scenarios { Reply, TestClient, as_user }
import ../samples { Sample, file }
import ../sketch { Sketch }
import ../sketch_text

// --- Callers ---

pub fn signed_in(name: Str) -> TestClient {
  as_user(name).with_header("authorization", "Bearer token-of-{name}-0123456789")
}

pub fn staff() -> TestClient { signed_in("rita") }
pub fn support() -> TestClient { signed_in("sam") }

pub fn under_key(key: Str, client: TestClient = support()) -> TestClient {
  client.with_header("idempotency-key", key)
}

// --- Files to publish and to repair ---

pub fn shipped() -> List<Sample> {
  [
    file("bin/editor", "program"),
    file("config/user.ini", "defaults"),
    file("doc/manual.txt", "manual"),
    file("lib/spell.so", "speller"),
  ]
}

// A copy of `shipped` in which the program is altered, the speller is missing, the settings are
// edited and there's a new file.
pub fn damaged() -> List<Sample> {
  [
    file("bin/editor", "prograX"),
    file("config/user.ini", "dark mode"),
    file("doc/manual.txt", "manual"),
    file("abc", "the customer's own"),
  ]
}

pub fn small_release(contents: Str = "1") -> List<Sample> {
  [file("app", contents), file("doc", contents)]
}

pub fn configured(app: Str, user_ini: Str = "light") -> List<Sample> {
  [file("app", app), file("config/keys", "k"), file("config/user.ini", user_ini)]
}

// --- Requests about releases ---

// A release's address. Each method sends one kind of request to it.
pub data TestRelease { url: Text }

pub fn release_at(version: Str, product: Str = "ed") -> TestRelease {
  TestRelease { url: "/products/{product}/releases/{version}" }
}

pub const v1 = release_at("1")
pub const v2 = release_at("2")

pub fn release_body(files: [Sample], marks: List<Text> = []) -> Text {
  json.object().put("files", samples.entries(files)).put("settings", marks).finish()
}

pub fn TestRelease.list(
  self,
  files: [Sample],
  marks: List<Text> = [],
  client: TestClient = staff(),
) -> Reply {
  client.put(@url, release_body(files, marks))
}

pub fn TestRelease.upload(self, sample: Sample, client: TestClient = staff()) -> Reply {
  client.call_with_bytes("PUT", "{@url}/files/{sample.path.percent_encode()}", sample.contents)
}

// Lists the files and uploads them all, and expects that to work.
pub fn TestRelease.publish(self, files: [Sample], marks: List<Text> = []) {
  expect @list(files, marks).status() == 201
  for sample in files { expect @upload(sample).status() == 204 }
}

pub fn TestRelease.add_marks(self, marks: List<Text>, client: TestClient = staff()) -> Reply {
  client.post("{@url}/settings", json.object().put("settings", marks).finish())
}

pub fn TestRelease.remove(self, client: TestClient = staff()) -> Reply { client.delete(@url) }
pub fn TestRelease.show(self) -> Reply { support().get(@url) }
pub fn TestRelease.awaited_count(self) -> Int { @show().int_at("awaited_count") }

pub fn TestRelease.list_files(self, query: Str = "") -> Reply {
  support().get("{@url}/files{query}")
}

pub fn TestRelease.settings(self) -> List<Text> { settings_in(@list_files()) }

pub fn settings_in(page: Reply) -> List<Text> {
  List
    .filled_by(page.int_at("files.size"), at => at)
    .filter(at => page.json_at("files.{at}.is_settings") == "true")
    .map(at => page.text_at("files.{at}.path"))
}

// --- Sketches ---

pub fn example(files: [Sample], cells: Int) -> Reply {
  body = json.object().put("files", samples.entries(files)).put("cells", cells).finish()
  support().post("/sketches", body)
}

pub fn sketch_of(files: [Sample], cells: Int = 32) -> Text {
  example(files, cells).text_at("sketch")
}

// The sketch of an agent that adds one file twice.
pub fn counted_twice(sample: Sample) -> Text {
  sketch_text.write(Sketch.of_fingerprints([sample.print(), sample.print()], 16))
}

pub fn TestRelease.submit(self, sketch: Str, client: TestClient = support()) -> Reply {
  send_sketch("{@url}/kits", sketch, client: client)
}

pub fn submit_to_product(sketch: Str, to: Str? = none, client: TestClient = support()) -> Reply {
  send_sketch("/products/ed/kits", sketch, to, client)
}

// The two routes that can give a kit of `v1`.
pub const kit_routes: List<Text> = ["/products/ed/kits", "/products/ed/releases/1/kits"]

pub fn submit_under(key: Str, url: Str, sketch: Str, client: TestClient = support()) -> Reply {
  send_sketch(url, sketch, client: under_key(key, client))
}

pub fn send_sketch(
  url: Str,
  sketch: Str,
  to: Str? = none,
  client: TestClient = support(),
) -> Reply {
  var body = json.object().put("sketch", sketch)
  if to is some(version) { body = body.put("to", version) }
  client.post(url, body.finish())
}

// --- Requests about kits ---

pub fn show(kit: Reply, client: TestClient = support()) -> Reply {
  client.get("/kits/{kit.text_at("id")}")
}

pub fn remove_kit(kit: Reply, client: TestClient = support()) -> Reply {
  client.delete("/kits/{kit.text_at("id")}")
}

pub fn download(kit: Reply, number: Int) -> Reply {
  support().get(kit.text_at("files.{number}.url"))
}

// Downloads each of a kit's files.
pub fn unpack(kit: Reply) -> List<Sample> {
  var files = List<Sample>()
  for at in 0..kit.int_at("files.size") {
    reply = download(kit, at)
    expect reply.status() == 200
    files.push(file(kit.text_at("files.{at}.path"), reply.body))
  }

  files
}

// --- Reading replies ---

pub fn is_refusal(reply: Reply, status: Int, code: Str) -> Bool {
  reply.status() == status and reply.text_at("error") == code
}

pub fn is_look_alike_refusal(reply: Reply, file_index: Int, mark_index: Int) -> Bool {
  is_refusal(reply, 400, "settings_look_alike")
    and reply.text_at("message").contains("files[{file_index}]")
    and reply.text_at("message").contains("settings[{mark_index}]")
}

pub fn is_kit_for(reply: Reply, version: Str) -> Bool {
  reply.status() == 201 and reply.text_at("version") == version
}

// The files that one of a kit's lists has with this fault.
pub fn paths_with(kit: Reply, fault: Str, list: Str = "files") -> List<Text> {
  List
    .filled_by(kit.int_at("{list}.size"), at => at)
    .filter(at => kit.text_at("{list}.{at}.fault") == fault)
    .map(at => kit.text_at("{list}.{at}.path"))
}

// A reply's `likely`, with each release as "(version, wrong, extra)".
pub fn likely(reply: Reply) -> Text {
  List
    .filled_by(reply.int_at("likely.size"), at => {
      (wrong, extra) = (reply.int_at("likely.{at}.wrong"), reply.int_at("likely.{at}.extra"))
      "({reply.text_at("likely.{at}.version")}, {wrong}, {extra})"
    })
    .join(", ")
}

// --- The server's disk ---

// The files on the server's disk that hold these contents. The server adds a checksum after them.
pub fn stored_copies(contents: Str) -> List<Text> {
  scenarios.main_host().edit_disk(disk => disk.files.filter_map((path, bytes) => {
    if path.contains("/blobs/") and bytes.starts_with(contents) { some(copy path) } else { none }
  }))
}

pub type Damage = one_byte_changed | emptied | deleted

pub fn damage_copies(contents: Str, damage: Damage) {
  for path in stored_copies(contents) {
    var bytes = scenarios.read_file_bytes(path) else panic("it was just found")
    bytes[0] ^= 1
    match damage {
      :one_byte_changed => scenarios.write_file(path, bytes)
      :emptied => scenarios.write_file(path, "")
      :deleted => scenarios.remove_file(path)
    }
  }
}
