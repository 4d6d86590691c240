// How large a sketch to ask for, when one doesn't decode. Each try has to be copied out of a
// customer's machine, so this aims to need only one more.
import ./fingerprint { group_count }
import ./sketch { CellCount, Sketch, max_cells }

// A large sketch needs about 1.3. The rest allows for an estimate that's too low.
const cells_per_difference = 2

// `difference` is what was left after the subtraction. Returns none if there's no larger size.
pub fn larger_size(difference: Sketch) -> CellCount? {
  claim (result is none) == (difference.cells.size == max_cells)
  claim if result is some(size) { size > difference.cells.size }

  if difference.size() == max_cells { return none }
  wanted = max(2 * difference.size(), cells_per_difference * estimate_differences(difference))
  min(wanted.round_up(group_count), max_cells)
}

// Each difference adds 1 or -1 to a random cell of every group. So the variance of a group's counts
// is about the number of differences for each of its cells, whatever their signs are.
fn estimate_differences(difference: Sketch) -> Int {
  width = difference.size() / group_count
  var total = 0
  for group in 0..group_count {
    counts =
      List.filled_by(width, at => Int(i16.wrap(difference.cells[at * group_count + group].count)))
    sum = counts.sum()
    total += (width * counts.sum(count => count * count) - sum * sum) / (width - 1)
  }

  total / group_count
}
