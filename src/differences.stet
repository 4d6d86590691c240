// How a machine's fingerprints differ from a release's. diagnosis.stet uses this to work out a
// repair, and installations.stet to find the machine's files.
import ./fingerprint { Fingerprint }
import ./sketch { CellCount, Difference, Sketch }

// What's learned from a sketch, or why nothing is.
pub type Decoding<T> =
  | decoded(T)
  | needs_cells(CellCount)
  | too_many_differences  // for even the largest sketch
  | impossible            // It decodes, but no folder of files has this sketch.

// What's left of the sketch once the release's files are taken out. It decodes to their difference.
pub fn without_release(submitted: Sketch, shipped: [Fingerprint]) -> Sketch {
  submitted.minus(Sketch.of_fingerprints(shipped, submitted.size()))
}

pub fn only_in(prints: [Fingerprint], others: [Fingerprint]) -> List<Fingerprint> {
  claim every print: Fingerprint {
    result.has(print) == (prints.has(print) and not others.has(print))
  }

  claim if prints.all_distinct(print => print) { result.all_distinct(print => print) }
  claim if prints.all_distinct(print => print.path_id) {
    result.all_distinct(print => print.path_id)
  }

  left_out = Set.of(others)
  prints.filter(print => not left_out.has(print))
}

// Whether some folder differs from the release in this way. It can lack only files that the release
// has, each once, and it has one file at each path.
pub spec fn fits_a_folder(shipped: [Fingerprint], difference: Difference) -> Bool {
  Difference { added, removed } = difference
  lacks_only_shipped = removed.all_distinct(print => print)
    and every print in removed { shipped.has(print) }

  has_one_at_each_path = added.all_distinct(print => print.path_id) and every print in added {
    every other in shipped { removed.has(other) or other.path_id != print.path_id }
  }

  lacks_only_shipped and has_one_at_each_path and every print in added { not removed.has(print) }
}

// An agent that counts a file twice, say, sends a sketch that isn't possible.
pub fn is_possible(shipped: [Fingerprint], difference: Difference) -> Bool {
  claim result == fits_a_folder(shipped, difference)

  removed = Set.of(difference.removed)
  if difference.added.any(print => removed.has(print)) { return false }

  lacked = Set.of(shipped.filter(print => removed.has(print)))
  if not difference.removed.all(print => lacked.has(print)) { return false }
  if has_repeats(difference.removed) { return false }

  added_paths = difference.added.map(print => print.path_id)
  if has_repeats(added_paths) { return false }

  taken = Set.of(added_paths)
  shipped.all(print => removed.has(print) or not taken.has(print.path_id))
}

fn has_repeats<T: Key + Copy + Equal>(items: [T]) -> Bool {
  claim result == not items.all_distinct(item => item)

  Set.of(items).size < items.size
}
