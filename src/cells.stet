// Fills in a table's cells. Most are copied from a more general cell that has the same methods.

part entries, proofs/cells

import masks
import ./axis as axes
import ./bits
import ./digits
import ./grid as grids { Grid, bases_of, block_size, has_groups, row_size_of }
import ./ties { Search, TieFinder }

// Every cell could have a long tie of its own, and max_cells would then say little about a table's
// size. So ties that don't fit in this many slots are worked out each time that they're needed.
const max_tie_slots = 48 * 1024

// A tie that's met again takes no slot, but still has to be worked out. So a build also stops
// listing ties once it has found this many methods in them, counting the repeats.
const max_tied_methods = 1 << 20

pub data Filled {
  // The cells, and then each listed tie as its size followed by its methods.
  entries: Entries,
  has_ties: Bool,
  // This is only kept if some tie is unlisted.
  finder: TieFinder?,
}

// `method_of_rank` has the methods in ascending order of their cells.
pub fn fill(grid: Grid, method_of_rank: [Size]) -> Filled {
  proved require grid.is_valid() and grid.is_ranking(method_of_rank)
  claim has_answers(grid, result.entries.low, result.entries.high, result.finder is not none)
  claim result.has_ties == any cell in 0..grid.cell_count { grid.is_ambiguous(cell) }
  claim if result.finder is some(finder) { identical(finder.grid, grid) }

  var filler = Filler {
    entries: Entries { low: List.filled(grid.cell_count, u16(0)), high: [] },
    method_of_rank,
    groups: List.filled(grid.axes.size, u32(0)),
  }

  if grid.axes.is_empty() {
    filler.fill_topmost(grid, 0)
  } else if grid.cell_count > 0 {
    filler.fill_rows(grid)
  }

  spec finished = filler
  var entries = take filler.entries
  entries.append(filler.ties.listed)
  proof listed_ties_are_found(grid, finished, entries)

  Filled {
    entries,
    has_ties: filler.ties.finder is not none,
    finder: if filler.ties.has_unlisted { take filler.ties.finder } else { none },
  }
}

type Filler {
  entries: Entries,
  method_of_rank: [Size],
  // The rank of the next method whose cell hasn't been filled.
  next_rank: Size = 0,
  // The groups of the cell that's being filled.
  groups: List<u32>,
  ties: TieLister = TieLister {},
}

// Lists the ties that have been met so far.
type TieLister {
  finder: TieFinder? = none,
  search: Search = Search.new(),
  listed: List<Size> = [],
  starts: Map<List<Size>, Size> = Map(),
  found_count: Size = 0,
  has_unlisted: Bool = false,
}

// A group's first top stands for the group here, since its parents' cells are always filled first.
simd fn Filler.fill_rows(edit self, grid: Grid) {
  proved require @is_valid(grid) and @next_rank == 0 and grid.axes.size > 0 and grid.cell_count > 0
  proved require every group in @groups { group == 0 }
  claim @is_valid(grid) and @has_filled(grid, grid.cell_count, 0, 0)

  last = grid.axes.size - 1
  row_size = grid.row_size()
  var rows_above = List<Size>(), row: Size = 0
  proof digits.total_is_positive(bases_of(grid.axes), 0)
  proof digits.zeros_add_nothing(bases_of(grid.axes), @groups, @groups[..last], 0, last)
  while row < grid.cell_count {
    // The earlier rows are right, and they include all the rows above this one.
    invariant @is_valid(grid) and @has_filled(grid, row, 0, 0) and row <= grid.cell_count

    proof grids.row_has_groups(grid, row, @groups[..last])
    find_rows_above(edit rows_above, grid, row, @groups[..last])
    spec unfilled = self
    if rows_above.first() is some(above) { @entries.copy_many(above, row, row_size) }

    var column: Size = 0
    while column < row_size {
      invariant @groups[..last] == unfilled.groups[..last]

      @fill_block(grid, rows_above, row, column)
      column = min(column + block_size, row_size)
    }

    grid.advance(edit @groups[..last])
    row += row_size
  }
}

// Lists the rows that have a parent in place of one of this row's groups.
inline fn find_rows_above(edit rows_above: List<Size>, grid: Grid, row: Size, groups: [u32]) {
  proved require grid.is_valid() and grid.is_row(row, groups) and grid.cell_count > 0
  claim are_rows_above(grid, row, rows_above, 0)

  rows_above.clear()
  for position, group in reverse groups {
    axis = grid.axes[position]
    parents = axis.parents(axis.first_top(group))
    spec earlier = rows_above
    for at, parent in parents {
      invariant earlier.is_prefix_of(rows_above) and rows_above.size == earlier.size + at
      invariant every done in 0..at {
        rows_above[earlier.size + done] == row - (group - parents[done]) * grid.strides[position]
      }

      rows_above.push(row - (Int(group) - parent) * grid.strides[position])
    }

    proof parents_make_rows_above(grid, row, groups, position, earlier, rows_above)
  }
}

// Fills the block that starts at this column. The row starts as a copy of the first one above it.
inline fn Filler.fill_block(edit self, grid: Grid, rows_above: [Size], row: Size, column: Size) {
  spec last = grid.axes.size - 1
  spec row_size = row_size_of(grid.axes)
  spec end = min(column + block_size, row_size)
  proved require @is_valid(grid)
    and last >= 0
    and grid.is_row(row, @groups[..last])
    and grid.cell_count > 0
  proved require column < row_size and are_rows_above(grid, row, rows_above, 0)
  proved require @has_filled(grid, row + column, 0, 0)
    and @has_copied(rows_above, row, column, row_size)
  claim @is_valid(grid) and @groups[..last] == (old @groups)[..last]
  claim @has_filled(grid, row + end, 0, 0) and @has_copied(rows_above, row, end, row_size)

  proof grids.row_has_groups(grid, row, @groups[..last])
  var open = copy_from_above(edit @entries, grid, rows_above, row, column)
  proof copies_are_right(grid, old self, self, rows_above, row, column, open)
  while open != 0 {
    invariant @has_filled(grid, row + end, row + column, open)
    invariant every lane in 0..64 {
      if has_bit(open, lane) {
        column + lane < end and has_most(grid, rows_above, row, column + lane)
      }
    }

    spec earlier = self
    spec was_open = open
    lane = bits.take_first(edit open)
    @fill_from_row(grid, rows_above, row, column + lane)
    proof next_cell_is_filled(grid, earlier, self, row + end, row + column, was_open, lane, open)
  }
}

// Copies each of a block's cells that has the same count as its like in a row above. Returns a bit
// for each of the others.
inline fn copy_from_above(
  edit entries: Entries,
  grid: Grid,
  rows_above: [Size],
  row: Size,
  column: Size,
) -> u64 {
  spec row_size = row_size_of(grid.axes)
  spec end = min(column + block_size, row_size)
  proved require column < row_size and every above in rows_above { above + row_size <= row }
  proved require rows_above.is_empty()
    or every at in column..end { entries.value(row + at) == entries.value(rows_above[0] + at) }
  claim has_copies(grid, old entries, entries, rows_above, row, column, result)

  var open = grid.whole_block(column)
  for number, above in rows_above {
    invariant has_copies(grid, old entries, entries, rows_above[..number], row, column, open)
    invariant number > 0 or identical(entries, old entries)

    gains = grid.gains(row + column, above + column)
    spec earlier = entries
    if number > 0 {
      var same = open & ~gains
      while same != 0 {
        invariant every lane in 0..64 {
          if has_bit(same, lane) { has_bit(open, lane) and not has_bit(gains, lane) }
        }

        invariant every index: Size {
          lane = index - row - column
          is_copied = has_bit(open, lane) and not has_bit(gains, lane) and not has_bit(same, lane)
          entries.value(index)
            == earlier.value(if is_copied { above + column + lane } else { index })
        }

        lane = bits.take_first(edit same)
        entries.copy_one(above + column + lane, row + column + lane)
      }
    }

    open &= gains
    prove has_copies(grid, old entries, entries, rows_above[..number + 1], row, column, open)
    if open == 0 { break }
  }

  open
}

// Fills a cell that has more methods than any in the rows above it.
inline fn Filler.fill_from_row(edit self, grid: Grid, rows_above: [Size], row: Size, column: Size) {
  spec groups = (old @groups)[..grid.axes.size - 1]
  proved require @is_valid(grid)
    and grid.axes.size > 0
    and grid.is_row(row, groups)
    and grid.cell_count > 0
  proved require column < row_size_of(grid.axes) and @is_next(grid, row + column)
  proved require are_rows_above(grid, row, rows_above, 0)
    and has_most(grid, rows_above, row, column)
  claim @has_added(grid, old self, row + column) and @groups[..groups.size] == groups

  last = grid.axes.size - 1
  axis = grid.axes[last]
  cell = row + column
  parents = axis.parents(axis.first_top(column))
  proof grids.row_has_groups(grid, row, groups)
  for parent in parents {
    if grid.counts[row + parent] == grid.counts[cell] {
      proof parent_cell_is_more_general(grid, cell, last, parent)
      proof copy_is_right(grid, @ties.notes(), cell, row + parent, @entries.value(row + parent))
      @entries.copy_one(row + parent, cell)
      return
    }
  }

  proof topmost_cell_has_no_heir(grid, rows_above, row, groups, column)
  @groups[last] = u32(column)
  @fill_topmost(grid, cell)
}

// Fills a cell that no method wins, unless it's that method's signature.
fn Filler.fill_topmost(edit self, grid: Grid, cell: Size) {
  proved require @is_valid(grid) and has_groups(grid.axes, cell, @groups) and @is_next(grid, cell)
  proved require every method, own in grid.method_cells {
    own == cell or not grid.wins(cell, method)
  }

  claim @has_added(grid, old self, cell) and @groups == old @groups

  method_count = @method_of_rank.size
  if @method_of_rank.get(@next_rank) is some(method) and grid.method_cells[method] == cell {
    @next_rank += 1
    @entries.set(cell, method)
    return
  }

  prove every method in @method_of_rank { grid.method_cells[method] != cell }
  proof grids.zero_count_is_a_miss(grid, cell)
  code = if grid.counts[cell] == 0 {
    missing_cell
  } else {
    @ties.code_for(grid, @method_of_rank, cell, @groups)
  }

  @entries.set(cell, method_count + code)
}

// Returns what an ambiguous cell holds, beyond the number of methods.
fn TieLister.code_for(
  edit self,
  grid: Grid,
  method_of_rank: [Size],
  cell: Size,
  groups: [u32],
) -> Size {
  proved require @is_valid(grid) and grid.is_valid() and grid.is_ranking(method_of_rank)
  proved require has_groups(grid.axes, cell, groups)
    and not groups.is_empty()
    and grid.is_ambiguous(cell)
  claim @is_valid(grid) and @notes().extends((old self).notes())
  claim is_entry_for(grid, @notes(), cell, method_of_rank.size + result)

  if @has_unlisted { return unlisted_tie }

  if @finder is none { @finder = TieFinder.new(grid, method_of_rank) }
  if @finder is some(finder) { finder.find(groups, proof_only(cell), edit @search) }

  tied = @search.tied
  @found_count += tied.size
  start = @starts.get_or_insert(tied, @listed.size)
  if start + tied.size >= max_tie_slots * slot_size or @found_count > max_tied_methods {
    @has_unlisted = true
    return unlisted_tie
  }

  if start == @listed.size {
    @listed.push(tied.size)
    @listed.extend(tied)
    @listed.grow_to(@listed.size.round_up(slot_size), 0)
  }

  first_listed_tie + start / slot_size
}
