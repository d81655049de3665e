// What the entries mean, and why a cell can be copied from a more general one. Nothing here is
// compiled.

part of cells

pub spec fn value_in(low: [u16], high: [u16], at: Int) -> Int {
  (low.get(at) else 0) + (high.get(at) else 0) * 0x1_0000
}

pub spec fn are_halves(low: [u16], high: [u16]) -> Bool { high.is_empty() or high.size >= low.size }

// The methods of the tie that's listed from this entry on.
pub spec fn tie_in(low: [u16], high: [u16], start: Int) -> [Size] {
  claim result.size == value_in(low, high, start)
  claim every at, method in result { method == value_in(low, high, start + 1 + at) }

  range_list(0, value_in(low, high, start)).map(at => Size(value_in(low, high, start + 1 + at)))
}

// The cell's entry says what a direct search would find in it.
pub spec fn has_answer(grid: Grid, low: [u16], high: [u16], has_finder: Bool, cell: Int) -> Bool {
  code = value_in(low, high, cell) - grid.method_cells.size
  if code < 0 { return grid.wins(cell, value_in(low, high, cell)) }
  if code == missing_cell { return not grid.is_covered(cell) }
  grid.is_ambiguous(cell)
    and if code == unlisted_tie {
      has_finder
    } else {
      start = grid.cell_count + (code - first_listed_tie) * slot_size
      grid.is_tie(cell, tie_in(low, high, start)) and start + value_in(low, high, start) < low.size
    }
}

pub spec fn has_answers(grid: Grid, low: [u16], high: [u16], has_finder: Bool) -> Bool {
  are_halves(low, high)
    and grid.cell_count <= low.size
    and every cell in 0..grid.cell_count { has_answer(grid, low, high, has_finder, cell) }
}

// Just the ambiguous cells have entries above the one for a miss.
pub spec fn marks_ties(grid: Grid, low: [u16], high: [u16]) -> Bool {
  grid.cell_count <= low.size and every cell in 0..grid.cell_count {
    grid.is_ambiguous(cell) == (value_in(low, high, cell) > grid.method_cells.size + missing_cell)
  }
}

spec fn Entries.value(self, at: Int) -> Int { value_in(@low, @high, at) }

// What the entries of ambiguous cells refer to while they're being filled.
spec data Notes { listed: List<Size>, has_ties: Bool, has_unlisted: Bool }

spec fn TieLister.notes(self) -> Notes {
  Notes { listed: @listed, has_ties: @finder is not none, has_unlisted: @has_unlisted }
}

spec fn Notes.extends(self, earlier: Notes) -> Bool {
  earlier.listed.is_prefix_of(@listed)
    and (@has_ties or not earlier.has_ties)
    and (@has_unlisted or not earlier.has_unlisted)
}

spec fn has_tie_at(listed: [Size], start: Int) -> Bool {
  0 <= start < listed.size and start + 1 + listed[start] <= listed.size
}

spec fn tie_at(listed: [Size], start: Int) -> [Size] {
  if has_tie_at(listed, start) { listed[start + 1..start + 1 + listed[start]] } else { [] }
}

spec fn is_listed(listed: [Size], start: Int, tied: [Size]) -> Bool {
  start % slot_size == 0 and has_tie_at(listed, start) and tie_at(listed, start) == tied
}

spec fn is_entry_for(grid: Grid, notes: Notes, cell: Int, entry: Int) -> Bool {
  code = entry - grid.method_cells.size
  if code < 0 { return grid.wins(cell, entry) }
  if code == missing_cell { return not grid.is_covered(cell) }
  grid.is_ambiguous(cell)
    and notes.has_ties
    and if code == unlisted_tie {
      notes.has_unlisted
    } else {
      grid.is_tie(cell, tie_at(notes.listed, (code - first_listed_tie) * slot_size))
    }
}

spec fn TieLister.is_valid(self, grid: Grid) -> Bool {
  @listed.size % slot_size == 0
    and (@has_unlisted or every tied, start in @starts { is_listed(@listed, start, tied) })
    and if @finder is some(finder) {
      identical(finder.grid, grid) and any cell in 0..grid.cell_count { grid.is_ambiguous(cell) }
    } else {
      not @has_unlisted
    }
}

spec fn Filler.is_valid(self, grid: Grid) -> Bool {
  grid.is_valid()
    and grid.is_ranking(@method_of_rank)
    and @entries.low.size == grid.cell_count
    and @groups.size == grid.axes.size
    and @ties.is_valid(grid)
}

spec fn Filler.is_right(self, grid: Grid, cell: Int) -> Bool {
  is_entry_for(grid, @ties.notes(), cell, @entries.value(cell))
}

spec fn Filler.cell_of_rank(self, grid: Grid, rank: Int) -> Int {
  grid.method_cells.get(@method_of_rank.get(rank) else 0) else 0
}

// The cells before `end` are filled, except those of the block at `block` that have a bit in
// `open`.
spec fn Filler.has_filled(self, grid: Grid, end: Int, block: Int, open: u64) -> Bool {
  (every cell in 0..end { has_bit(open, cell - block) or @is_right(grid, cell) })
    and @next_rank <= @method_of_rank.size
    and every rank in 0..@method_of_rank.size {
      cell = @cell_of_rank(grid, rank)
      (rank < @next_rank) == (cell < end and not has_bit(open, cell - block))
        and (rank >= @next_rank
          or every lane in 0..min(cell - block, 64) { not has_bit(open, lane) })
    }
}

// All the cells before this one are filled, and no signature's cell after it is.
spec fn Filler.is_next(self, grid: Grid, cell: Int) -> Bool { @has_filled(grid, cell, 0, 0) }

// This is `earlier`, with one more cell filled.
spec fn Filler.has_added(self, grid: Grid, earlier: Filler, cell: Int) -> Bool {
  @is_valid(grid)
    and @method_of_rank == earlier.method_of_rank
    and @ties.notes().extends(earlier.ties.notes())
    and @is_right(grid, cell)
    and (every index: Size {
      index == cell or @entries.value(index) == earlier.entries.value(index)
    })
    and @next_rank <= @method_of_rank.size
    and every rank in 0..@method_of_rank.size {
      (rank < @next_rank) == (@cell_of_rank(grid, rank) <= cell)
    }
}

// The row's cells from `start` on are copies of those in the first row above it.
spec fn Filler.has_copied(self, rows_above: [Size], row: Int, start: Int, end: Int) -> Bool {
  rows_above.is_empty() or every column in start..end {
    @entries.value(row + column) == @entries.value(rows_above[0] + column)
  }
}

// `above` comes earlier, and has some of the cell's methods, but not one whose signature it is.
spec fn is_more_general(grid: Grid, cell: Int, above: Int) -> Bool {
  0 <= above < cell < grid.cell_count
    and grid.has_all_methods_of(cell, above)
    and every method, own in grid.method_cells { own != cell or not grid.applies(above, method) }
}

// Each of these rows is more general. If a method applies to a cell in the row, and declares
// another group at some position from `start` on, apart from the last, it applies in one of them
// too.
spec fn are_rows_above(grid: Grid, row: Int, rows_above: [Size], start: Int) -> Bool {
  (every above in rows_above { is_row_above(grid, row, above) })
    and every at in start..grid.axes.size - 1 { are_rows_above_at(grid, row, rows_above, at) }
}

spec fn is_row_above(grid: Grid, row: Int, above: Int) -> Bool {
  above + row_size_of(grid.axes) <= row and every column in 0..row_size_of(grid.axes) {
    is_more_general(grid, row + column, above + column)
  }
}

spec fn are_rows_above_at(grid: Grid, row: Int, rows_above: [Size], at: Int) -> Bool {
  every column in 0..row_size_of(grid.axes) {
    every method, own in grid.method_cells {
      if grid.applies(row + column, method)
          and grid.group_in(own, at) != grid.group_in(row + column, at) {
        any above in rows_above { grid.applies(above + column, method) }
      }
    }
  }
}

spec fn has_most(grid: Grid, rows_above: [Size], row: Int, column: Int) -> Bool {
  every above in rows_above { grid.count_in(row + column) != grid.count_in(above + column) }
}

// Each of the block's cells is open if it has the most methods, and otherwise is a copy of one that
// has as many.
spec fn has_copies(
  grid: Grid,
  before: Entries,
  after: Entries,
  rows_above: [Size],
  row: Int,
  column: Int,
  open: u64,
) -> Bool {
  end = min(column + block_size, row_size_of(grid.axes))
  after.low.size == before.low.size
    and (every index: Size {
      row + column <= index < row + end or after.value(index) == before.value(index)
    })
    and (every lane in 0..64 {
      if has_bit(open, lane) {
        column + lane < end and has_most(grid, rows_above, row, column + lane)
      }
    })
    and every at in column..end {
      has_bit(open, at - column) or any above in rows_above {
        grid.count_in(row + at) == grid.count_in(above + at)
          and after.value(row + at) == before.value(above + at)
      }
    }
}

proof fn parent_cell_is_more_general(grid: Grid, cell: Int, at: Int, parent: u32) {
  spec group = grid.group_in(cell, at)
  spec above = grid.with_group(cell, at, parent)

  require grid.is_valid() and 0 <= cell < grid.cell_count and 0 <= at < grid.axes.size
  require grid.axes[at].first_parents(group).has(parent)

  claim is_more_general(grid, cell, above) and parent < group
  claim every method, own in grid.method_cells {
    if grid.applies(cell, method) and grid.axes[at].is_under(parent, grid.group_in(own, at)) {
      grid.applies(above, method)
    }
  }

  axes.first_parents_are_above(grid.axes[at], group)
  grids.moving_up_loses_methods(grid, cell, at, parent)
}

// A method that declares another group than the cell's applies to some parent there too.
proof fn some_parent_keeps_method(grid: Grid, cell: Int, at: Int, method: Int) {
  spec group = grid.group_in(cell, at)

  require grid.is_valid() and 0 <= at < grid.axes.size and grid.applies(cell, method)

  claim grid.group_in(grid.method_cells[method], at) == group
    or any parent in grid.axes[at].first_parents(group) {
      grid.axes[at].is_under(parent, grid.group_in(grid.method_cells[method], at))
    }

  axes.first_parents_are_above(grid.axes[at], group)
}

proof fn parents_make_rows_above(
  grid: Grid,
  row: Int,
  groups: [u32],
  at: Int,
  earlier: [Size],
  rows_above: [Size],
) {
  spec row_size = row_size_of(grid.axes)

  require grid.is_valid()
    and grid.is_row(row, groups)
    and grid.cell_count > 0
    and 0 <= at < groups.size
  require are_rows_above(grid, row, earlier, at + 1) and earlier.is_prefix_of(rows_above)
  require rows_above.size == earlier.size + grid.axes[at].first_parents(groups[at]).size
  require every number, parent in grid.axes[at].first_parents(groups[at]) {
    rows_above[earlier.size + number] == row - (groups[at] - parent) * grid.strides[at]
  }

  claim are_rows_above(grid, row, rows_above, at)

  parents = grid.axes[at].first_parents(groups[at])
  grids.row_has_groups(grid, row, groups)
  prove every number, parent in parents {
    every column in 0..row_size {
      rows_above[earlier.size + number] + column == grid.with_group(row + column, at, parent)
    }
  }

  prove every number, parent in parents {
    is_row_above(grid, row, rows_above[earlier.size + number])
  } by {
    digits.totals_shrink(bases_of(grid.axes), at + 1, groups.size)
    prove every column in 0..row_size {
      is_more_general(grid, row + column, rows_above[earlier.size + number] + column)
    } by {
      parent_cell_is_more_general(grid, row + column, at, parent)
    }
  }

  prove every column in 0..row_size {
    every method, own in grid.method_cells {
      if grid.applies(row + column, method)
          and grid.group_in(own, at) != grid.group_in(row + column, at) {
        any above in rows_above { grid.applies(above + column, method) }
      }
    }
  } by {
    some_parent_keeps_method(grid, row + column, at, method)
    prove every number, parent in parents {
      if grid.axes[at].is_under(parent, grid.group_in(own, at)) {
        grid.applies(rows_above[earlier.size + number] + column, method)
      }
    } by {
      parent_cell_is_more_general(grid, row + column, at, parent)
    }
  }

  prove every later in at + 1..groups.size { are_rows_above_at(grid, row, rows_above, later) }
}

// The same methods apply in both cells, so they have the same answer.
proof fn copy_is_right(grid: Grid, notes: Notes, cell: Int, above: Int, entry: Int) {
  require grid.is_valid()
    and is_more_general(grid, cell, above)
    and grid.count_in(cell) == grid.count_in(above)
  require is_entry_for(grid, notes, above, entry)
  claim is_entry_for(grid, notes, cell, entry) and every own in grid.method_cells { own != cell }

  grids.same_count_is_same_methods(grid, cell, above)
  prove every method: Size { grid.wins(cell, method) == grid.wins(above, method) }
}

// A method that won a cell and applied above it would leave both with the same count.
proof fn winner_keeps_count(grid: Grid, cell: Int, above: Int, method: Int) {
  require grid.is_valid() and is_more_general(grid, cell, above) and grid.wins(cell, method)
  claim if grid.applies(above, method) { grid.count_in(cell) == grid.count_in(above) }

  if grid.applies(above, method) {
    prove every other in 0..grid.method_cells.size {
      if grid.applies(cell, other) { grid.applies(above, other) }
    } by {
      grids.applies_is_transitive(grid, above, method, other)
    }

    grids.same_count_is_same_methods(grid, cell, above)
  }
}

proof fn topmost_cell_has_no_heir(
  grid: Grid,
  rows_above: [Size],
  row: Int,
  groups: [u32],
  column: Int,
) {
  spec cell = row + column
  spec last = groups.size

  require grid.is_valid()
    and grid.is_row(row, groups)
    and grid.cell_count > 0
    and 0 <= column < row_size_of(grid.axes)
  require are_rows_above(grid, row, rows_above, 0) and has_most(grid, rows_above, row, column)
  require every parent in grid.axes[last].first_parents(column) {
    grid.count_in(row + parent) != grid.count_in(cell)
  }

  claim every method, own in grid.method_cells {
    if grid.wins(cell, method) { own == cell }
  } by {
    grids.row_has_groups(grid, row, groups)
    prove every above in rows_above { not grid.applies(above + column, method) } by {
      winner_keeps_count(grid, cell, above + column, method)
    }

    prove every at in 0..last { grid.group_in(own, at) == grid.group_in(cell, at) }

    prove every parent in grid.axes[last].first_parents(column) {
      not grid.axes[last].is_under(parent, grid.group_in(own, last))
    } by {
      parent_cell_is_more_general(grid, cell, last, parent)
    }

    some_parent_keeps_method(grid, cell, last, method)
    digits.digits_decide(bases_of(grid.axes), cell, own)
  }
}

proof fn entry_stays_right(grid: Grid, earlier: Notes, later: Notes, cell: Int, entry: Int) {
  require later.extends(earlier)
  claim if is_entry_for(grid, earlier, cell, entry) { is_entry_for(grid, later, cell, entry) }
}

proof fn copies_are_right(
  grid: Grid,
  earlier: Filler,
  later: Filler,
  rows_above: [Size],
  row: Size,
  column: Size,
  open: u64,
) {
  spec end = min(column + block_size, row_size_of(grid.axes))

  require earlier.is_valid(grid)
    and column < row_size_of(grid.axes)
    and are_rows_above(grid, row, rows_above, 0)
  require earlier.has_filled(grid, row + column, 0, 0)
    and identical(later, Filler { ..earlier, entries: later.entries })
  require has_copies(grid, earlier.entries, later.entries, rows_above, row, column, open)

  claim later.has_filled(grid, row + end, row + column, open)

  prove every at in column..end {
    has_bit(open, at - column)
      or (later.is_right(grid, row + at) and every own in grid.method_cells { own != row + at })
  } by {
    prove every above in rows_above {
      if grid.count_in(row + at) == grid.count_in(above + at) {
        is_entry_for(grid, earlier.ties.notes(), row + at, earlier.entries.value(above + at))
          and every own in grid.method_cells { own != row + at }
      }
    } by {
      copy_is_right(
        grid,
        earlier.ties.notes(),
        row + at,
        above + at,
        earlier.entries.value(above + at),
      )
    }
  }
}

proof fn next_cell_is_filled(
  grid: Grid,
  earlier: Filler,
  later: Filler,
  end: Int,
  block: Int,
  was_open: u64,
  lane: Size,
  open: u64,
) {
  require earlier.has_filled(grid, end, block, was_open)
    and later.has_added(grid, earlier, block + lane)
  require has_bit(was_open, lane)
    and block + lane < end
    and every bit in 0..lane { not has_bit(was_open, bit) }
  require every bit in 0..64 {
    has_bit(open, bit) == (has_bit(was_open, bit) and bit != lane)
  }

  require end <= grid.cell_count and block >= 0 and earlier.is_next(grid, block + lane)
  claim later.has_filled(grid, end, block, open)

  prove every cell in 0..end { has_bit(open, cell - block) or later.is_right(grid, cell) } by {
    entry_stays_right(
      grid,
      earlier.ties.notes(),
      later.ties.notes(),
      cell,
      earlier.entries.value(cell),
    )
  }
}

proof fn listed_ties_are_found(grid: Grid, filler: Filler, entries: Entries) {
  spec listed = filler.ties.listed

  require every cell in 0..grid.cell_count {
    filler.is_right(grid, cell) and entries.value(cell) == filler.entries.value(cell)
  }

  require entries.low.size == grid.cell_count + listed.size
    and are_halves(entries.low, entries.high)
  require every at, entry in listed { entries.value(grid.cell_count + at) == entry }

  claim has_answers(grid, entries.low, entries.high, filler.ties.has_unlisted)

  prove every cell in 0..grid.cell_count {
    has_answer(grid, entries.low, entries.high, filler.ties.has_unlisted, cell)
  } by {
    prove filler.is_right(grid, cell)
  }
}
