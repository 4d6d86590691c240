// A sketch is an invertible Bloom filter: a table whose cells each sum the fingerprints that land
// in them. When one sketch is subtracted from another, the files that they share cancel out, and
// the rest can be read back if the table has room for them.
import ./fingerprint { Fingerprint, group_count }

pub const min_cells = 16

// This has room for a release of the most files, in which every one is altered.
pub const max_cells = 200_000

pub type CellCount = Int
  where min_cells <= it <= max_cells and it % group_count == 0,
    "must be a multiple of 4, from 16 to 200000"

// Each sum wraps around.
pub data Cell { count: u16 = 0, path_ids: u64 = 0, content_ids: u64 = 0, checksums: u32 = 0 }

// The groups are interleaved, so a cell's group is its index modulo `group_count`.
pub data Sketch { cells: List<Cell> }
  where min_cells <= cells.size <= max_cells and cells.size % group_count == 0

// The fingerprints that are in only one of two sketches, after one is subtracted from the other.
pub data Difference { added: List<Fingerprint> = [], removed: List<Fingerprint> = [] }

spec fn lands_in(print: Fingerprint, at: Int, size: Int) -> Bool {
  at >= 0
    and size >= group_count
    and print.draws[at % group_count] % (size / group_count) == at / group_count
}

// The four sums that the fingerprints give the cell at `at`, before they wrap.
pub spec data Sums { count: Int, path_ids: Int, content_ids: Int, checksums: Int }

pub spec fn sums_at(prints: [Fingerprint], at: Int, size: Int) -> Sums {
  Sums {
    count: prints.sum(print => if lands_in(print, at, size) { 1 } else { 0 }),
    path_ids: prints.sum(print => if lands_in(print, at, size) { Int(print.path_id) } else { 0 }),
    content_ids: prints.sum(print => if lands_in(print, at, size) {
      Int(print.content_id)
    } else {
      0
    }),
    checksums: prints.sum(print => if lands_in(print, at, size) { Int(print.checksum) } else { 0 }),
  }
}

// Whether adding `added` to `start`, and taking `removed` away, gives `end`.
pub spec fn leads_to(start: Cell, added: Sums, removed: Sums, end: Cell) -> Bool {
  (start.count + added.count - removed.count).floor_mod(1 << 16) == end.count
    and (start.path_ids + added.path_ids - removed.path_ids).floor_mod(1 << 64) == end.path_ids
    and (start.content_ids + added.content_ids - removed.content_ids).floor_mod(1 << 64)
      == end.content_ids
    and (start.checksums + added.checksums - removed.checksums).floor_mod(1 << 32) == end.checksums
}

fn Cell.holding(print: Fingerprint) -> Cell {
  Cell {
    count: 1,
    path_ids: print.path_id,
    content_ids: print.content_id,
    checksums: print.checksum,
  }
}

fn Cell.plus(self, other: Cell) -> Cell {
  Cell {
    count: @count +% other.count,
    path_ids: @path_ids +% other.path_ids,
    content_ids: @content_ids +% other.content_ids,
    checksums: @checksums +% other.checksums,
  }
}

fn Cell.negated(self) -> Cell {
  Cell {
    count: 0 -% @count,
    path_ids: 0 -% @path_ids,
    content_ids: 0 -% @content_ids,
    checksums: 0 -% @checksums,
  }
}

// Returns the cell's fingerprint, if it holds exactly one.
fn Cell.sole_fingerprint(self) -> Fingerprint? {
  if @count != 1 { return none }
  print = Fingerprint(@path_ids, @content_ids)
  if print.checksum == @checksums { print } else { none }
}

// Returns the index of the fingerprint's cell in each group.
fn places(print: Fingerprint, size: CellCount) -> [Int; group_count] {
  claim every group in 0..group_count {
    0 <= result[group] < size and result[group] % group_count == group
  }

  claim every at in 0..size {
    lands_in(print, at, size) == (result[at % group_count] == at)
  }

  width = size / group_count
  var indexes = [0; group_count]
  for group, draw in print.draws { indexes[group] = Int(draw) % width * group_count + group }
  indexes
}

pub fn Sketch.of_fingerprints(prints: [Fingerprint], size: CellCount) -> Sketch {
  claim result.cells.size == size
  claim every at, cell in result.cells {
    leads_to(Cell {}, sums_at(prints, at, size), sums_at([], at, size), cell)
  }

  var table = Sketch { cells: List.filled(size, Cell {}) }
  for done, print in prints {
    invariant every at, cell in table.cells {
      leads_to(Cell {}, sums_at(prints[..done], at, size), sums_at([], at, size), cell)
    }

    table.add(print, Cell.holding(print))
  }

  table
}

pub fn Sketch.size(self) -> CellCount { @cells.size }

// Adds `amount` to each of the fingerprint's cells.
fn Sketch.add(edit self, print: Fingerprint, amount: Cell) {
  claim @cells.size == old @cells.size
  claim every at, cell in old @cells {
    @cells[at] == if lands_in(print, at, @cells.size) { cell.plus(amount) } else { cell }
  }

  for index in places(print, @size()) { @cells[index] = @cells[index].plus(amount) }
}

pub fn Sketch.minus(self, other: Sketch) -> Sketch {
  require other.cells.size == @cells.size
  claim result.cells.size == @cells.size
  claim every at, cell in @cells { result.cells[at].plus(other.cells[at]) == cell }

  Sketch { cells: List.filled_by(@cells.size, at => @cells[at].plus(other.cells[at].negated())) }
}

// Reads back what's left after a subtraction, or returns none if it can't read all of it.
//
// Taking a fingerprint out of a cell that holds only that one also takes it out of its other cells,
// which may leave those with only one.
pub fn Sketch.decode(self) -> Difference? {
  // What's returned accounts for all that's in every cell.
  claim if result is some(found) {
    every at, cell in @cells {
      leads_to(
        Cell {},
        sums_at(found.added, at, @cells.size),
        sums_at(found.removed, at, @cells.size),
        cell,
      )
    }
  }

  size = @size()
  var rest = copy self, found = Difference {}, pending = List.filled_by(size, at => at)

  // Each step empties a cell for good, unless the sketch is forged. Then it could go on forever.
  while found.added.size + found.removed.size < size {
    invariant rest.cells.size == size
    invariant every at, cell in @cells {
      leads_to(
        rest.cells[at],
        sums_at(found.added, at, size),
        sums_at(found.removed, at, size),
        cell,
      )
    }

    cell = rest.cells[pending.pop() else break]
    if cell.sole_fingerprint() is some(print) {
      rest.add(print, Cell.holding(print).negated())
      pending.extend(places(print, size))
      found.added.push(print)
    } else if cell.negated().sole_fingerprint() is some(print) {
      rest.add(print, Cell.holding(print))
      pending.extend(places(print, size))
      found.removed.push(print)
    }
  }

  if rest.cells.all(cell => cell == Cell {}) { found } else { none }
}
