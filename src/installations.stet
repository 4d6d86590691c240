// Works out which files a machine has, from its sketch and any release that's close enough to it.
import ./catalogs { Candidate }
import ./diagnosis { Decoding, is_possible, only_in, without_release }
import ./fingerprint { Fingerprint }
import ./sizing
import ./sketch { CellCount, Sketch }

// Returns the fingerprints of all of the machine's files.
pub fn recover(releases: [Candidate], submitted: Sketch) -> Decoding<List<Fingerprint>> {
  require not releases.is_empty()

  var has_decoded = false, smallest: CellCount? = none
  for release in releases {
    rest = without_release(submitted, release.prints)
    if rest.decode() is some(difference) {
      if is_possible(release.prints, difference) {
        return :decoded(only_in(release.prints, difference.removed) + difference.added)
      }

      // The rest are still tried, so that the kind of answer doesn't depend on their order.
      has_decoded = true
    } else if sizing.larger_size(rest) is some(size) {
      smallest = min(size, smallest else size)
    }
  }

  if has_decoded { return :impossible }
  if smallest is some(size) { :needs_cells(size) } else { :too_many_differences }
}
