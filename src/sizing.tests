import ./fingerprint { Fingerprint }
import ./sketch { Cell }

// Each `machine` has other fingerprints.
fn difference_of(machine: Int, added: Int, removed: Int, size: CellCount) -> Sketch {
  mine = List.filled_by(added, at => Fingerprint(u64(at), u64(2 * machine)))
  theirs = List.filled_by(removed, at => Fingerprint(u64(at), u64(2 * machine + 1)))
  Sketch.of_fingerprints(mine, size).minus(Sketch.of_fingerprints(theirs, size))
}

test "the size that's asked for is usually enough, and never far too much" {
  (added, removed) = each((30, 30), (0, 100), (300, 0))
  var decoded = 0
  for machine in 0..40 {
    size = larger_size(difference_of(machine, added, removed, 32)) else panic("32 isn't the most")
    expect size <= 5 * (added + removed)
    if difference_of(machine, added, removed, size).decode() is not none { decoded += 1 }
  }

  expect decoded >= 32
}

test "the size at least doubles, up to the largest" {
  expect larger_size(difference_of(0, 1, 1, 100)) == 200
  expect larger_size(difference_of(0, 1, 1, max_cells - 4)) == max_cells
  expect larger_size(difference_of(0, 1, 1, max_cells)) is none
}

test "the wildest counts don't overflow the estimate" {
  cells =
    List.filled_by(max_cells - 4, at => Cell { count: if at % 8 < 4 { 0x7fff } else { 0x8000 } })
  expect larger_size(Sketch { cells }) == max_cells
}
