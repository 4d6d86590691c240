// Works out which files a machine has, from its sketch and any release that's close enough to it.
import ./catalogs { Candidate }
import ./differences { Decoding, fits_a_folder, is_possible, only_in, without_release }
import ./fingerprint { Fingerprint }
import ./sizing
import ./sketch { CellCount, Difference, Sketch, max_cells }

// Whether the machine has the release's files, changed by the difference.
spec fn differs_by(
  installed: [Fingerprint],
  shipped: [Fingerprint],
  difference: Difference,
) -> Bool {
  every print: Fingerprint {
    is_kept = shipped.has(print) and not difference.removed.has(print)
    installed.has(print) == (is_kept or difference.added.has(print))
  }
}

// Returns the fingerprints of all of the machine's files.
pub fn recover(releases: [Candidate], submitted: Sketch) -> Decoding<List<Fingerprint>> {
  require not releases.is_empty()
  claim if result is :decoded(installed) {
    any release in releases {
      without_release(submitted, release.prints).decode() is some(found)
        and fits_a_folder(release.prints, found)
        and differs_by(installed, release.prints, found)
    }
  }

  // One release is enough, wherever it is in the list.
  claim (result is :needs_cells(_) | :too_many_differences)
    == every release in releases { without_release(submitted, release.prints).decode() is none }

  claim if result is :impossible {
    every release in releases {
      if without_release(submitted, release.prints).decode() is some(found) {
        not fits_a_folder(release.prints, found)
      }
    }
  }

  claim if result is :too_many_differences { submitted.cells.size == max_cells }
  claim if result is :needs_cells(size) {
    size > submitted.cells.size and every release in releases {
      sizing.larger_size(without_release(submitted, release.prints)) is some(own) and size <= own
    }
  }

  var has_decoded = false, smallest: CellCount? = none
  for done, release in releases {
    invariant has_decoded == any earlier in releases[..done] {
      without_release(submitted, earlier.prints).decode() is not none
    }

    invariant every earlier in releases[..done] {
      if without_release(submitted, earlier.prints).decode() is some(found) {
        not fits_a_folder(earlier.prints, found)
      }
    }

    invariant if not has_decoded and submitted.cells.size < max_cells {
      every earlier in releases[..done] {
        sizing.larger_size(without_release(submitted, earlier.prints)) is some(own)
          and smallest is some(size)
          and size <= own
      }
    }

    rest = without_release(submitted, release.prints)
    if rest.decode() is some(difference) {
      if is_possible(release.prints, difference) {
        return :decoded(only_in(release.prints, difference.removed) + difference.added)
      }

      // The rest are still tried, so that the kind of answer doesn't depend on their order.
      has_decoded = true
    } else if sizing.larger_size(rest) is some(size) {
      smallest = min(size, smallest else size)
    }
  }

  if has_decoded { return :impossible }
  if smallest is some(size) { :needs_cells(size) } else { :too_many_differences }
}
