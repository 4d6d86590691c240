// A sketch is an invertible Bloom filter: a table whose cells each sum the fingerprints that land
// in them. When one sketch is subtracted from another, the files that they share cancel out, and
// the rest can be read back if the table has room for them.
import arrays
import ./fingerprint { Fingerprint, group_count }

pub const min_cells = 16

// This has room for a release of the most files, in which every one is altered.
pub const max_cells = 200_000

pub type CellCount = Int
  where min_cells <= it <= max_cells and it % group_count == 0,
    "must be a multiple of 4, from 16 to 200000"

// Each sum wraps around.
pub data Cell { count: u16 = 0, path_ids: u64 = 0, content_ids: u64 = 0, checksums: u32 = 0 }

// The groups are interleaved, so a cell's group is its index modulo `group_count`.
pub data Sketch { cells: List<Cell> }
  where min_cells <= cells.size <= max_cells and cells.size % group_count == 0

// The fingerprints that are in only one of two sketches, after one is subtracted from the other.
pub data Difference { added: List<Fingerprint> = [], removed: List<Fingerprint> = [] }

fn Cell.holding(print: Fingerprint) -> Cell {
  Cell {
    count: 1,
    path_ids: print.path_id,
    content_ids: print.content_id,
    checksums: print.checksum,
  }
}

fn Cell.plus(self, other: Cell) -> Cell {
  Cell {
    count: @count +% other.count,
    path_ids: @path_ids +% other.path_ids,
    content_ids: @content_ids +% other.content_ids,
    checksums: @checksums +% other.checksums,
  }
}

fn Cell.negated(self) -> Cell {
  Cell {
    count: 0 -% @count,
    path_ids: 0 -% @path_ids,
    content_ids: 0 -% @content_ids,
    checksums: 0 -% @checksums,
  }
}

// Returns the cell's fingerprint, if it holds exactly one.
fn Cell.sole_fingerprint(self) -> Fingerprint? {
  if @count != 1 { return none }
  print = Fingerprint(@path_ids, @content_ids)
  if print.checksum == @checksums { print } else { none }
}

// Returns the index of the fingerprint's cell in each group.
fn places(print: Fingerprint, size: CellCount) -> [Int; group_count] {
  width = size / group_count
  arrays.map([0, 1, 2, 3], group => Int(print.draws[group]) % width * group_count + group)
}

pub fn Sketch.of_fingerprints(prints: [Fingerprint], size: CellCount) -> Sketch {
  var table = Sketch { cells: List.filled(size, Cell {}) }
  for print in prints { table.add_at(places(print, size), Cell.holding(print)) }
  table
}

pub fn Sketch.size(self) -> CellCount { @cells.size }

fn Sketch.add_at(edit self, indexes: [Int; group_count], amount: Cell) {
  for index in indexes { @cells[index] = @cells[index].plus(amount) }
}

pub fn Sketch.minus(self, other: Sketch) -> Sketch {
  require other.cells.size == @cells.size

  Sketch { cells: List.filled_by(@cells.size, at => @cells[at].plus(other.cells[at].negated())) }
}

// Reads back what's left after a subtraction, or returns none if it can't read all of it.
//
// Taking a fingerprint out of a cell that holds only that one also takes it out of its other cells,
// which may leave those with only one.
pub fn Sketch.decode(self) -> Difference? {
  size = @size()
  var rest = copy self, found = Difference {}, pending = List.filled_by(size, at => at)

  // Each step empties a cell for good, unless the sketch is forged. Then it could go on forever.
  while found.added.size + found.removed.size < size {
    at = pending.pop() else break
    cell = rest.cells[at]
    if cell.sole_fingerprint() is some(print) {
      rest.add_at(places(print, size), Cell.holding(print).negated())
      pending.extend(places(print, size))
      found.added.push(print)
    } else if cell.negated().sole_fingerprint() is some(print) {
      rest.add_at(places(print, size), Cell.holding(print))
      pending.extend(places(print, size))
      found.removed.push(print)
    }
  }

  if rest.cells.all(cell => cell == Cell {}) { found } else { none }
}
