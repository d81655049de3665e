// Fills in a table's cells. Most are copied from a more general cell that has the same methods.

import ./bits
import ./grid { Grid, block_size }
import ./ties { Search, TieFinder }

// A cell holds a method's number, or else the number of methods plus one of these.
pub const missing_cell = 0
pub const unlisted_tie = 1

// The cells count up from this by the slot where their tie is listed.
pub const first_listed_tie = 2

// A slot has room for the size of a tie and three methods. A longer tie takes several slots.
pub const slot_size = 4

// Every cell could have a long tie of its own, and max_cells would then say little about a table's
// size. So ties that don't fit in this many slots are worked out each time that they're needed.
const max_tie_slots = 48 * 1024

// A list of 32-bit numbers, whose high halves only take memory if one of them isn't 0.
pub data Entries { low: List<u16>, high: List<u16> }

pub fn entry_at(low: [u16], high: [u16], at: Size) -> Size {
  if high.is_empty() { low[at] } else { Int(high[at]) << 16 | Int(low[at]) }
}

inline fn Entries.set(edit self, at: Size, entry: Size) {
  if entry > u16.max_value() or not @high.is_empty() {
    @high.grow_to(@low.size, 0)
    @high[at] = u16(entry >> 16)
  }

  @low[at] = u16(entry & 0xffff)
}

inline fn Entries.copy_one(edit self, from: Size, to: Size) {
  @low[to] = @low[from]
  if not @high.is_empty() { @high[to] = @high[from] }
}

fn Entries.copy_many(edit self, from: Size, to: Size, count: Size) {
  @low.copy_items(from, to, count)
  if not @high.is_empty() { @high.copy_items(from, to, count) }
}

pub data Filled {
  // The cells, and then each listed tie as its size followed by its methods.
  entries: Entries,
  has_ties: Bool,
  // This is only kept if some tie is unlisted.
  finder: TieFinder?,
}

// `method_of_rank` has the methods in ascending order of their cells.
pub fn fill(grid: Grid, method_of_rank: [Size]) -> Filled {
  var filler = Filler {
    entries: Entries { low: List.filled(grid.cell_count, u16(0)), high: [] },
    method_of_rank,
    groups: List.filled(grid.axes.size, u32(0)),
  }

  if grid.axes.is_empty() {
    filler.entries.set(0, filler.decide(grid, 0))
  } else if grid.cell_count > 0 {
    filler.fill_rows(grid)
  }

  var entries = take filler.entries
  entries.low.reserve_exact(filler.ties.size)
  entries.low.grow_by(filler.ties.size, 0)
  for at, entry in filler.ties { entries.set(grid.cell_count + at, entry) }

  Filled {
    entries,
    has_ties: filler.finder is not none,
    finder: if filler.has_unlisted_ties { take filler.finder } else { none },
  }
}

type Filler {
  entries: Entries,
  method_of_rank: [Size],
  // The rank of the next method whose cell hasn't been filled.
  next_rank: Size = 0,
  // The groups of the cell that's being filled.
  groups: List<u32>,
  finder: TieFinder? = none,
  search: Search = Search.new(),
  ties: List<Size> = [],
  tie_starts: Map<List<Size>, Size> = Map(),
  has_unlisted_ties: Bool = false,
}

// A group's first top stands for the group here, since its parents' cells are always filled first.
simd fn Filler.fill_rows(edit self, grid: Grid) {
  last = grid.axes.size - 1
  row_size = grid.row_size()
  var rows_above = List<Size>()
  for row in 0..grid.cell_count by row_size {
    rows_above.clear()
    for position in reverse 0..last {
      axis = grid.axes[position]
      group = @groups[position]
      for parent in axis.parents(axis.first_top(group)) {
        rows_above.push(row - (group - parent) * grid.strides[position])
      }
    }

    if rows_above.first() is some(above) { @entries.copy_many(above, row, row_size) }
    for column in 0..row_size by block_size {
      var open = grid.whole_block(column)
      for number, above in rows_above {
        gains = grid.gains(row + column, above + column)
        if number > 0 {
          bits.for_each_in(open & ~gains, lane => {
            @entries.copy_one(above + column + lane, row + column + lane)
          })
        }

        open &= gains
        if open == 0 { break }
      }

      bits.for_each_in(open, lane => @fill_from_row(grid, row, column + lane))
    }

    grid.advance(edit @groups[..last])
  }
}

// Fills a cell that has more methods than any in the rows above it.
inline fn Filler.fill_from_row(edit self, grid: Grid, row: Size, column: Size) {
  last = grid.axes.size - 1
  axis = grid.axes[last]
  cell = row + column
  for parent in axis.parents(axis.first_top(column)) {
    if grid.counts[row + parent] == grid.counts[cell] {
      @entries.copy_one(row + parent, cell)
      return
    }
  }

  @groups[last] = u32(column)
  entry = @decide(grid, cell)
  @entries.set(cell, entry)
}

// Returns what a topmost cell holds.
fn Filler.decide(edit self, grid: Grid, cell: Size) -> Size {
  method_count = @method_of_rank.size
  if @method_of_rank.get(@next_rank) is some(method) and grid.method_cells[method] == cell {
    @next_rank += 1
    return method
  }

  if grid.counts[cell] == 0 { return method_count + missing_cell }
  if @has_unlisted_ties { return method_count + unlisted_tie }

  if @finder is none { @finder = TieFinder.new(grid, @method_of_rank) }
  if @finder is some(finder) { finder.find(@groups, proof_only(cell), edit @search) }

  tied = @search.tied
  start = @tie_starts.get_or_insert(tied, @ties.size)
  if start == @ties.size {
    if start + tied.size >= max_tie_slots * slot_size {
      @has_unlisted_ties = true
      return method_count + unlisted_tie
    }

    @ties.push(tied.size)
    @ties.extend(tied)
    @ties.grow_to(@ties.size.round_up(slot_size), 0)
  }

  method_count + first_listed_tie + start / slot_size
}
