// Works out what's wrong with an installation, from its sketch and the release's files.
import ./differences { Decoding, fits_a_folder, is_possible, only_in, without_release }
import ./fingerprint { Fingerprint }
import ./repairs { Fault, Finding, Repair, Shipped, prints_of }
import ./sizing
import ./sketch { Cell, Difference, Sketch, leads_to, max_cells, sums_at }

pub type Diagnosis = Decoding<Repair>

// Whether the release's files, changed by the difference, have exactly the submitted sketch.
spec fn explains(files: [Shipped], difference: Difference, submitted: Sketch) -> Bool {
  size = submitted.cells.size
  present = files.map(file => file.print) + difference.added
  every at, cell in submitted.cells {
    leads_to(Cell {}, sums_at(present, at, size), sums_at(difference.removed, at, size), cell)
  }
}

spec fn describes(finding: Finding, file: Shipped, difference: Difference) -> Bool {
  is_there = any print in difference.added { print.path_id == file.print.path_id }
  finding.path == file.path and (finding.fault is :altered) == is_there
}

// Whether there's one finding for each file that differs, and no other. They're of the settings
// files if `of_settings`, and otherwise of the rest.
spec fn reports(
  findings: [Finding],
  of_settings: Bool,
  files: [Shipped],
  difference: Difference,
) -> Bool {
  has_all = every file in files {
    if difference.removed.has(file.print) and file.is_settings == of_settings {
      any finding in findings { describes(finding, file, difference) }
    }
  }

  has_no_other = every finding in findings {
    any file in files {
      difference.removed.has(file.print)
        and file.is_settings == of_settings
        and describes(finding, file, difference)
    }
  }

  has_none_twice = if files.all_distinct(file => file.path) {
    findings.all_distinct(finding => finding.path)
  }

  has_all and has_no_other and has_none_twice
}

// Whether the ids are of just the paths that the machine has and the release doesn't, each once.
spec fn are_extras(path_ids: [u64], files: [Shipped], difference: Difference) -> Bool {
  path_ids.all_distinct(id => id) and every id: u64 {
    is_there = any print in difference.added { print.path_id == id }
    is_shipped = any file in files { file.print.path_id == id }
    path_ids.has(id) == (is_there and not is_shipped)
  }
}

spec fn mends(repair: Repair, files: [Shipped], difference: Difference) -> Bool {
  reports(repair.replacements, false, files, difference)
    and reports(repair.left_out, true, files, difference)
    and are_extras(repair.extra_path_ids, files, difference)
}

spec fn follows(
  repair: Repair,
  difference: Difference,
  files: [Shipped],
  submitted: Sketch,
) -> Bool {
  explains(files, difference, submitted)
    and fits_a_folder(prints_of(files), difference)
    and mends(repair, files, difference)
}

// Whether the repair mends a difference that accounts for the whole sketch.
pub spec fn answers(repair: Repair, files: [Shipped], submitted: Sketch) -> Bool {
  opaque
  any difference: Difference { follows(repair, difference, files, submitted) }
}

pub fn diagnose(files: [Shipped], submitted: Sketch) -> Diagnosis {
  claim (result is :needs_cells(_) | :too_many_differences)
    == (without_release(submitted, prints_of(files)).decode() is none)
  claim if result is :decoded(repair) {
    without_release(submitted, prints_of(files)).decode() is some(found)
      and follows(repair, found, files, submitted)
  }

  claim if result is :decoded(repair) { answers(repair, files, submitted) }
  claim (result is :impossible)
    == (without_release(submitted, prints_of(files)).decode() is some(found)
      and not fits_a_folder(prints_of(files), found))

  claim if result is :needs_cells(size) { size > submitted.cells.size }
  claim if result is :too_many_differences { submitted.cells.size == max_cells }

  // Whatever the sketch says, a path that's only ever settings is never overwritten.
  claim if result is :decoded(repair) {
    every finding in repair.replacements {
      any file in files { file.path == finding.path and not file.is_settings }
    }
  }

  shipped = prints_of(files)
  rest = without_release(submitted, shipped)
  difference = rest.decode() else {
    return if sizing.larger_size(rest) is some(size) {
      :needs_cells(size)
    } else {
      :too_many_differences
    }
  }

  prove explains(files, difference, submitted)
  if is_possible(shipped, difference) {
    :decoded(repair_for(files, difference))
  } else {
    :impossible
  }
}

// Whether the difference is the one between the release and the files that are installed.
spec fn is_true_of(installed: [Fingerprint], files: [Shipped], difference: Difference) -> Bool {
  Difference { added, removed } = difference
  added.all_distinct(print => print)
    and removed.all_distinct(print => print)
    and every print: Fingerprint {
      is_shipped = any file in files { file.print == print }
      added.has(print) == (installed.has(print) and not is_shipped)
        and removed.has(print) == (is_shipped and not installed.has(print))
    }
}

// The same from the customer's side: if my sketch decodes to what's really wrong with my machine,
// I'm not refused, and I get every file that I lack apart from my settings, and no other.
pub proof fn mends_the_machine(installed: [Fingerprint], files: [Shipped], submitted: Sketch) {
  require installed.all_distinct(print => print.path_id), files.all_distinct(file => file.path)
  claim if without_release(submitted, prints_of(files)).decode() is some(found)
      and is_true_of(installed, files, found) {
    diagnose(files, submitted) is :decoded(repair) and every file in files {
      is_replaced = any finding in repair.replacements { finding.path == file.path }
      is_replaced == (not installed.has(file.print) and not file.is_settings)
    }
  }

  if without_release(submitted, prints_of(files)).decode() is some(found)
      and is_true_of(installed, files, found) {
    true_difference_fits(installed, files, found)
  }
}

proof fn true_difference_fits(installed: [Fingerprint], files: [Shipped], difference: Difference) {
  require installed.all_distinct(print => print.path_id), is_true_of(installed, files, difference)
  claim fits_a_folder(prints_of(files), difference)
  claim every file in files {
    difference.removed.has(file.print) == not installed.has(file.print)
  }
}

// Whether the repair has every file that the machine lacks, apart from settings, and no other.
pub spec fn restores(repair: Repair, files: [Shipped], installed: [Fingerprint]) -> Bool {
  has_no_stranger = every finding in repair.replacements {
    any file in files { file.path == finding.path }
  }

  has_no_stranger and every file in files {
    is_replaced = any finding in repair.replacements { finding.path == file.path }
    is_replaced == (not installed.has(file.print) and not file.is_settings)
  }
}

// The repair that `diagnose` would give for a large enough sketch, once the machine's files are
// known. It's none if that would be `impossible`.
pub fn repair_known(files: [Shipped], installed: [Fingerprint], submitted: Sketch) -> Repair? {
  claim if result is some(repair) { answers(repair, files, submitted) }
  claim if result is some(repair) {
    any difference: Difference {
      is_true_of(installed, files, difference) and mends(repair, files, difference)
    }
  }

  claim if result is some(repair) and files.all_distinct(file => file.path) {
    restores(repair, files, installed)
  }

  claim if installed.all_distinct(print => print.path_id)
      and files.all_distinct(file => file.print) {
    result is not none
  }

  shipped = prints_of(files)
  difference = Difference {
    added: only_in(installed, shipped),
    removed: only_in(shipped, installed),
  }

  if not is_possible(shipped, difference) { return none }

  added = Sketch.of_fingerprints(difference.added, submitted.size())
  if without_release(added, difference.removed) != without_release(submitted, shipped) {
    panic("the installed files are the sketch's, and no two files have the same fingerprint")
  }

  prove explains(files, difference, submitted)
  prove is_true_of(installed, files, difference)
  repair = repair_for(files, difference)
  prove follows(repair, difference, files, submitted)
  repair
}

// An altered file is in the difference twice: the release's version is removed, and another with
// the same path is added.
fn repair_for(files: [Shipped], difference: Difference) -> Repair {
  claim mends(result, files, difference)

  removed = Set.of(difference.removed)
  added_paths = Set.of(difference.added.map(print => print.path_id))
  var replacements = List<Finding>(), left_out = List<Finding>()
  for done, file in files {
    invariant reports(replacements, false, files[..done], difference)
    invariant reports(left_out, true, files[..done], difference)

    if not removed.has(file.print) { continue }
    fault: Fault = if added_paths.has(file.print.path_id) { :altered } else { :missing }
    finding = Finding { path: file.path, fault }
    if file.is_settings { left_out.push(finding) } else { replacements.push(finding) }
  }

  Repair { replacements, left_out, extra_path_ids: extras_in(files, difference) }
}

fn extras_in(files: [Shipped], difference: Difference) -> List<u64> {
  claim are_extras(result, files, difference)

  shipped_paths = Set.of(files.map(file => file.print.path_id))
  added_paths = Set.of(difference.added.map(print => print.path_id))
  extras = added_paths.keys().filter(id => not shipped_paths.has(id))
  prove are_extras(extras, files, difference)
  proof permutation_distinct(extras.sorted(), extras, id => id)
  prove every id: u64 { extras.sorted().has(id) == extras.has(id) }
  extras.sorted()
}
