// A scene runs the real server on a simulated network, disk and clock. The scenes here are about
// the server as a whole. scenes/ has a file for each subject, and models/ has those that compare
// the server with a plain model.
import server/access_test { Customer }
import server/request_search
import server/scenarios { anonymous }
import ./samples { file }
import ./scenes/helpers { release_at, remove_kit, send_sketch, sketch_of, staff, support, unpack }

with scenarios

// Starts the server on an empty disk, with Rita as release staff, and Sam and Sue as support.
pub fn with_server(scene: fn()) {
  tokens = [
    "RELEASE_TOKENS=rita:[REDACTED]",
    "SUPPORT_TOKENS=sam:token-of-sam-0123456789,sue:token-of-sue-0123456789",
  ]

  scenarios.run(main, settings: tokens, scene)
}

// The search starts from these requests, and replays them with other values and callers.
fn set_up(name: Str) -> Customer {
  own = release_at("1", name)
  _ = own.list([file("a", "1"), file("b", "2")], ["b"])
  _ = staff().put("{own.url}/files/a", "1", :text)
  _ = staff().put("{own.url}/files/b", "2", :text)
  expect own.add_marks(["b"]).status() == 204
  expect unpack(own.submit(sketch_of([], 16))) == [file("a", "1")]
  upgraded = send_sketch("/products/{name}/kits", sketch_of([], 16), to: "1")
  expect upgraded.status() == 201 and remove_kit(upgraded).status() == 204
  Customer { people: [staff(), support()] }
}

test "the server doesn't start if support could pass for release staff" {
  support_tokens = each("rita:token-of-sam-0123456789", "sam:[REDACTED]")
  tokens = ["RELEASE_TOKENS=rita:[REDACTED]", "SUPPORT_TOKENS={support_tokens}"]
  scenarios.run(main, autostart: false, settings: tokens.map(it => it[..]), () => {
    ended = scenarios.run_command("")
    expect ended.exit_code == 2 and ended.stderr.contains("shares a name or a token")
  })
}

test "the health check needs no token" {
  with_server(() => {
    expect anonymous().get("/healthz").status() == 200
    expect anonymous().get("/releases").status() == 401
  })
}

// This sends thousands of generated requests, and fails if one breaks a rule in state_rules.stet,
// causes a panic or gets a 500.
test "no sequence of requests breaks a rule" (seed: request_search.Seed) {
  request_search.run(with_server, seed, set_up)
}
