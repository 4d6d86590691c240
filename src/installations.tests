import ./samples { file, largest_undecodable, libraries, prints_of }

// Two releases that are too far apart for a small sketch, in each order.
fn releases() -> List<Candidate> {
  versions = each(["1", "2"], ["2", "1"])
  versions.map(version => Candidate { version, prints: prints_of(libraries(version)) })
}

test "a machine's files are found from whichever release is close to it" {
  installed = prints_of(libraries("2")[2..] + [file("lib/0", "junk"), file("notes", "")])
  found = recover(releases(), Sketch.of_fingerprints(installed, 32))
  expect found is :decoded(prints) and prints.size == 100 and Set.of(prints) == Set.of(installed)
}

test "if none is close enough, the size that's asked for is the nearest one's" {
  installed = prints_of(libraries("junk")[..30] + libraries("2")[30..])
  expect recover(releases(), Sketch.of_fingerprints(installed, 32)) is :needs_cells(108)
}

test "a sketch that's impossible against one release isn't asked for again" {
  counted_twice = prints_of(libraries("2") + [file("lib/0", "2")])
  expect recover(releases(), Sketch.of_fingerprints(counted_twice, 32)) is :impossible
}

test "when the largest sketch decodes against no release, no larger one is asked for" {
  expect recover(releases(), largest_undecodable()) is :too_many_differences
}
