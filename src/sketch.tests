fn numbered(from: Int, to: Int) -> List<Fingerprint> {
  List.filled_by(to - from, at => Fingerprint(u64(from + at), 7))
}

fn subtract(mine: [Fingerprint], theirs: [Fingerprint], size: CellCount) -> Sketch {
  Sketch.of_fingerprints(mine, size).minus(Sketch.of_fingerprints(theirs, size))
}

fn path_ids(prints: [Fingerprint]) -> List<u64> { prints.map(print => print.path_id).sorted() }

test "a small sketch finds a few differences among thousands of files" {
  found = subtract(numbered(2, 5003), numbered(0, 5000), 16).decode() else panic("no decoding")
  expect path_ids(found.added) == [5000, 5001, 5002] and path_ids(found.removed) == [0, 1]
}

test "equal sets have no difference, in whatever order they're summed" {
  expect subtract(numbered(0, 99), numbered(0, 99).reversed(), 16).decode() == Difference {}
}

test "a sketch with too many differences doesn't decode" {
  expect subtract(numbered(0, 17), [], 16).decode() is none
}

test "a sketch whose counts have wrapped around to zero doesn't decode" {
  var table = Sketch.of_fingerprints(numbered(0, 50), 16)
  for edit cell in table.cells { cell.count = 0 }
  expect table.decode() is none
}

test "whatever decodes is the true difference" (mine: Set<u8>, theirs: Set<u8>, width: u8) {
  size = 16 + Int(width % 16) * 4
  table = subtract(mine.map(id => Fingerprint(id, 7)), theirs.map(id => Fingerprint(id, 7)), size)

  found = table.decode() else return
  expect path_ids(found.added) == mine.difference(theirs).map(id => u64(id)).sorted()
  expect path_ids(found.removed) == theirs.difference(mine).map(id => u64(id)).sorted()
}

test "with two cells for each difference, nearly every sketch decodes" {
  decoded = List.filled_by(200, round => {
    first = round * 32
    subtract(numbered(first, first + 16), numbered(first + 16, first + 32), 64).decode()
  })

  expect decoded.count(found => found is not none) >= 194
}

// Taking it out leaves its negative in the other cells, and taking that out puts it back.
test "a forged sketch with a fingerprint in only one of its cells is given up" {
  print = Fingerprint(1, 2)
  var table = Sketch.of_fingerprints([], 16)
  table.cells[places(print, 16)[0]] = Cell.holding(print)
  expect table.decode() is none
}
