// What makes a repair right. These terms are only for claims, and are kept apart from the code in
// diagnosis.stet so that one slip can't change both.
//
// The server sees only a sketch, so four of them build up to what a repair has to be for that:
// - A difference `explains` a sketch if it accounts for every cell.
// - A repair `mends` a difference if it reports exactly that difference.
// - A repair `follows` from a difference that explains the sketch, if a folder could differ in that
//   way and the repair mends it.
// - A repair `answers` a sketch if it follows from some difference. Every kit's repair has to.
//
// The customer cares about their machine, and not its sketch:
// - A repair `restores` a machine if it has just the files that are lacking, less the settings.
//   One that mends a difference does so if that difference `is_true_of` the machine.
import ./differences { fits_a_folder }
import ./fingerprint { Fingerprint }
import ./repairs { Finding, Repair, Shipped, prints_of }
import ./sketch { Cell, Difference, Sketch, leads_to, sums_at }

// Whether the release's files, changed by the difference, have exactly the submitted sketch.
pub spec fn explains(files: [Shipped], difference: Difference, submitted: Sketch) -> Bool {
  size = submitted.cells.size
  present = files.map(file => file.print) + difference.added
  every at, cell in submitted.cells {
    leads_to(Cell {}, sums_at(present, at, size), sums_at(difference.removed, at, size), cell)
  }
}

// Whether the repair reports all of the difference, and nothing else.
pub spec fn mends(repair: Repair, files: [Shipped], difference: Difference) -> Bool {
  reports(repair.replacements, false, files, difference)
    and reports(repair.left_out, true, files, difference)
    and are_extras(repair.extra_path_ids, files, difference)
}

// Whether there's one finding for each file that differs, and no other. They're of the settings
// files if `of_settings`, and otherwise of the rest.
pub spec fn reports(
  findings: [Finding],
  of_settings: Bool,
  files: [Shipped],
  difference: Difference,
) -> Bool {
  has_all = every file in files {
    if difference.removed.has(file.print) and file.is_settings == of_settings {
      any finding in findings { describes(finding, file, difference) }
    }
  }

  has_no_other = every finding in findings {
    any file in files {
      difference.removed.has(file.print)
        and file.is_settings == of_settings
        and describes(finding, file, difference)
    }
  }

  has_none_twice = if files.all_distinct(file => file.path) {
    findings.all_distinct(finding => finding.path)
  }

  has_all and has_no_other and has_none_twice
}

spec fn describes(finding: Finding, file: Shipped, difference: Difference) -> Bool {
  is_there = any print in difference.added { print.path_id == file.print.path_id }
  finding.path == file.path and (finding.fault is :altered) == is_there
}

// Whether the ids are of just the paths that the machine has and the release doesn't, each once.
pub spec fn are_extras(path_ids: [u64], files: [Shipped], difference: Difference) -> Bool {
  path_ids.all_distinct(id => id) and every id: u64 {
    is_there = any print in difference.added { print.path_id == id }
    is_shipped = any file in files { file.print.path_id == id }
    path_ids.has(id) == (is_there and not is_shipped)
  }
}

// Whether this difference leads from the sketch to the repair.
pub spec fn follows(
  repair: Repair,
  difference: Difference,
  files: [Shipped],
  submitted: Sketch,
) -> Bool {
  explains(files, difference, submitted)
    and fits_a_folder(prints_of(files), difference)
    and mends(repair, files, difference)
}

// Whether the repair mends a difference that accounts for the whole sketch.
pub spec fn answers(repair: Repair, files: [Shipped], submitted: Sketch) -> Bool {
  opaque
  any difference: Difference { follows(repair, difference, files, submitted) }
}

// Whether the repair has every file that the machine lacks, apart from settings, and no other.
pub spec fn restores(repair: Repair, files: [Shipped], installed: [Fingerprint]) -> Bool {
  has_no_stranger = every finding in repair.replacements {
    any file in files { file.path == finding.path }
  }

  has_no_stranger and every file in files {
    is_replaced = any finding in repair.replacements { finding.path == file.path }
    is_replaced == (not installed.has(file.print) and not file.is_settings)
  }
}

// Whether the difference is the one between the release and the files that are installed.
pub spec fn is_true_of(installed: [Fingerprint], files: [Shipped], difference: Difference) -> Bool {
  Difference { added, removed } = difference
  added.all_distinct(print => print)
    and removed.all_distinct(print => print)
    and every print: Fingerprint {
      is_shipped = any file in files { file.print == print }
      added.has(print) == (installed.has(print) and not is_shipped)
        and removed.has(print) == (is_shipped and not installed.has(print))
    }
}
