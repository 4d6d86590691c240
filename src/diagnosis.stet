// Works out what's wrong with an installation, from its sketch and the release's files.
import ./fingerprint { Fingerprint }
import ./sizing
import ./sketch { CellCount, Difference, Sketch }

// One of the release's files.
pub data Shipped { path: Text, print: Fingerprint, is_settings: Bool }

pub type Fault = missing | altered
pub data Finding { path: Text, fault: Fault }

pub data Repair {
  replacements: List<Finding>,
  left_out: List<Finding>,  // customer settings that differ from the release's
  extra_path_ids: List<u64>,
}

pub type Diagnosis =
  | decoded(Repair)
  | needs_cells(CellCount)
  | too_many_differences  // for even the largest sketch
  | impossible            // It decodes, but no folder of files has this sketch.

pub fn diagnose(files: [Shipped], submitted: Sketch) -> Diagnosis {
  own = Sketch.of_fingerprints(files.map(file => file.print), submitted.size())
  rest = submitted.minus(own)
  difference = rest.decode() else {
    return if sizing.larger_size(rest) is some(size) {
      :needs_cells(size)
    } else {
      :too_many_differences
    }
  }

  if is_possible(files, difference) { :decoded(repair_for(files, difference)) } else { :impossible }
}

// An installation can lack only files that the release has, and has one file at each path. An agent
// that counts a file twice, say, breaks that.
fn is_possible(files: [Shipped], difference: Difference) -> Bool {
  removed = Set.of(difference.removed)
  intact = files.filter(file => not removed.has(file.print))
  if intact.size + difference.removed.size != files.size { return false }

  var taken = Set.of(intact.map(file => file.print.path_id))
  for print in difference.added {
    if taken.has(print.path_id) { return false }
    taken.add(print.path_id)
  }

  true
}

// An altered file is in the difference twice: the release's version is removed, and another with
// the same path is added.
fn repair_for(files: [Shipped], difference: Difference) -> Repair {
  removed = Set.of(difference.removed)
  added_paths = Set.of(difference.added.map(print => print.path_id))
  shipped_paths = Set.of(files.map(file => file.print.path_id))
  wrong = files.filter(file => removed.has(file.print))
  Repair {
    replacements: wrong.filter(file => not file.is_settings).map(file => file.finding(added_paths)),
    left_out: wrong.filter(file => file.is_settings).map(file => file.finding(added_paths)),
    extra_path_ids: added_paths.keys().filter(id => not shipped_paths.has(id)).sorted(),
  }
}

fn Shipped.finding(self, added_paths: Set<u64>) -> Finding {
  Finding { path: @path, fault: if added_paths.has(@print.path_id) { :altered } else { :missing } }
}
