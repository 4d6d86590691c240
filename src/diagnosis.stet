// The two ways to work out a repair. `diagnose` decodes a sketch against the release itself, and
// `repair_known` starts from a machine's files, which were found by way of any release. Both end in
// `repair_for`. repair_specs.stet explains the terms in their claims.
import ./differences { Decoding, fits_a_folder, is_possible, only_in, without_release }
import ./fingerprint { Fingerprint }
import ./repair_specs {
  answers, are_extras, explains, follows, is_true_of, mends, reports, restores,
}
import ./repairs { Fault, Finding, Repair, Shipped, prints_of }
import ./sizing
import ./sketch { Difference, Sketch, max_cells }

pub type Diagnosis = Decoding<Repair>

pub fn diagnose(files: [Shipped], submitted: Sketch) -> Diagnosis {
  claim (result is :needs_cells(_) | :too_many_differences)
    == (without_release(submitted, prints_of(files)).decode() is none)
  claim if result is :decoded(repair) {
    without_release(submitted, prints_of(files)).decode() is some(found)
      and follows(repair, found, files, submitted)
  }

  claim if result is :decoded(repair) { answers(repair, files, submitted) }
  claim (result is :impossible)
    == (without_release(submitted, prints_of(files)).decode() is some(found)
      and not fits_a_folder(prints_of(files), found))

  claim if result is :needs_cells(size) { size > submitted.cells.size }
  claim if result is :too_many_differences { submitted.cells.size == max_cells }

  shipped = prints_of(files)
  rest = without_release(submitted, shipped)
  difference = rest.decode() else {
    return if sizing.larger_size(rest) is some(size) {
      :needs_cells(size)
    } else {
      :too_many_differences
    }
  }

  prove explains(files, difference, submitted)
  if is_possible(shipped, difference) {
    :decoded(repair_for(files, difference))
  } else {
    :impossible
  }
}

// The repair that `diagnose` would give for a large enough sketch, once the machine's files are
// known. It's none if that would be `impossible`.
pub fn repair_known(files: [Shipped], installed: [Fingerprint], submitted: Sketch) -> Repair? {
  claim if result is some(repair) { answers(repair, files, submitted) }
  claim if result is some(repair) {
    any difference: Difference {
      is_true_of(installed, files, difference) and mends(repair, files, difference)
    }
  }

  claim if result is some(repair) and files.all_distinct(file => file.path) {
    restores(repair, files, installed)
  }

  claim if installed.all_distinct(print => print.path_id)
      and files.all_distinct(file => file.print) {
    result is not none
  }

  shipped = prints_of(files)
  difference = Difference {
    added: only_in(installed, shipped),
    removed: only_in(shipped, installed),
  }

  if not is_possible(shipped, difference) { return none }

  added = Sketch.of_fingerprints(difference.added, submitted.size())
  if without_release(added, difference.removed) != without_release(submitted, shipped) {
    panic("the installed files are the sketch's, and no two files have the same fingerprint")
  }

  prove explains(files, difference, submitted)
  prove is_true_of(installed, files, difference)
  repair = repair_for(files, difference)
  prove follows(repair, difference, files, submitted)
  repair
}

// An altered file is in the difference twice: the release's version is removed, and another with
// the same path is added.
fn repair_for(files: [Shipped], difference: Difference) -> Repair {
  claim mends(result, files, difference)

  removed = Set.of(difference.removed)
  added_paths = Set.of(difference.added.map(print => print.path_id))
  var replacements = List<Finding>(), left_out = List<Finding>()
  for done, file in files {
    invariant reports(replacements, false, files[..done], difference)
    invariant reports(left_out, true, files[..done], difference)

    if not removed.has(file.print) { continue }
    fault: Fault = if added_paths.has(file.print.path_id) { :altered } else { :missing }
    finding = Finding { path: file.path, fault }
    if file.is_settings { left_out.push(finding) } else { replacements.push(finding) }
  }

  Repair { replacements, left_out, extra_path_ids: extras_in(files, difference) }
}

fn extras_in(files: [Shipped], difference: Difference) -> List<u64> {
  claim are_extras(result, files, difference)

  shipped_paths = Set.of(files.map(file => file.print.path_id))
  added_paths = Set.of(difference.added.map(print => print.path_id))
  extras = added_paths.keys().filter(id => not shipped_paths.has(id))
  prove are_extras(extras, files, difference)
  proof permutation_distinct(extras.sorted(), extras, id => id)
  prove every id: u64 { extras.sorted().has(id) == extras.has(id) }
  extras.sorted()
}

// `diagnose` from the customer's side: if my sketch decodes to what's really wrong with my machine,
// I'm not refused, and I get every file that I lack apart from my settings, and no other.
pub proof fn mends_the_machine(installed: [Fingerprint], files: [Shipped], submitted: Sketch) {
  require installed.all_distinct(print => print.path_id), files.all_distinct(file => file.path)
  claim if without_release(submitted, prints_of(files)).decode() is some(found)
      and is_true_of(installed, files, found) {
    diagnose(files, submitted) is :decoded(repair) and restores(repair, files, installed)
  }

  if without_release(submitted, prints_of(files)).decode() is some(found)
      and is_true_of(installed, files, found) {
    true_difference_fits(installed, files, found)
  }
}

proof fn true_difference_fits(installed: [Fingerprint], files: [Shipped], difference: Difference) {
  require installed.all_distinct(print => print.path_id), is_true_of(installed, files, difference)
  claim fits_a_folder(prints_of(files), difference)
  claim every file in files {
    difference.removed.has(file.print) == not installed.has(file.print)
  }
}
