// Building an example sketch from a listing.
import server/scenarios { anonymous }
import ../main { with_server }
import ../samples { file }
import ./helpers { example, is_refusal, shipped, sketch_of, support }

with scenarios

test "an example sketch depends on the files, and not on their order" {
  with_server(() => {
    expect sketch_of(shipped()).size == 948
    expect sketch_of(shipped()) == sketch_of(shipped().reversed())
    expect sketch_of(shipped()) != sketch_of(shipped()[1..])
    expect support().post("/sketches", `{"files":[]}`).int_at("cells") == 32
  })
}

test "an example sketch needs a token, a good size and a good listing" {
  with_server(() => {
    expect anonymous().post("/sketches", `{"files":[]}`).status() == 401
    for cells in [-4, 0, 12, 18, 200_004] { expect example([], cells).text_at("field") == "cells" }
    expect is_refusal(example([file("a", ""), file("a", "")], 16), 400, "path_clash")
  })
}
