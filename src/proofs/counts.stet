// Why spreading at each position in turn counts the methods that apply. Nothing here is compiled.

part of grid

// What a cell's count is once it has been spread at the positions from `start` on.
pub spec fn tally(axes: [Axis], marked: [u64], start: Int, cell: Int) -> Int {
  opaque

  tally_below(axes, marked, start, cell, total(bases_of(axes), 0))
}

pub spec fn tally_below(axes: [Axis], marked: [u64], start: Int, cell: Int, end: Int) -> Int {
  decreases max(end, 0)
  claim result >= 0

  if end <= 0 { return 0 }
  tally_below(axes, marked, start, cell, end - 1)
    + Int(is_tallied(axes, marked, start, cell, end - 1))
}

pub spec fn is_tallied(axes: [Axis], marked: [u64], start: Int, cell: Int, own: Int) -> Bool {
  bits.holds(marked, own) and fits_from(axes, start, cell, own)
}

// Each marked cell is in the grid, and has only declared groups.
spec fn can_count(axes: [Axis], marked: [u64]) -> Bool {
  are_complete(axes) and every cell: Size {
    if bits.holds(marked, cell) {
      cell < total(bases_of(axes), 0) and fits_from(axes, 0, cell, cell)
    }
  }
}

proof fn tally_is_zero(axes: [Axis], marked: [u64], start: Int, cell: Int, end: Int) {
  decreases max(end, 0)
  claim (tally_below(axes, marked, start, cell, end) == 0)
    == every own in 0..end { not is_tallied(axes, marked, start, cell, own) }

  if end > 0 { tally_is_zero(axes, marked, start, cell, end - 1) }
}

proof fn tally_only_grows(axes: [Axis], marked: [u64], cell: Int, above: Int, end: Int) {
  spec more = tally_below(axes, marked, 0, cell, end)
  spec fewer = tally_below(axes, marked, 0, above, end)

  require every own in 0..end {
    if is_tallied(axes, marked, 0, above, own) { is_tallied(axes, marked, 0, cell, own) }
  }

  decreases max(end, 0)

  claim more >= fewer
  claim (more == fewer) == every own in 0..end {
    if is_tallied(axes, marked, 0, cell, own) { is_tallied(axes, marked, 0, above, own) }
  }

  if end > 0 { tally_only_grows(axes, marked, cell, above, end - 1) }
}

proof fn own_cell_is_tallied(axes: [Axis], marked: [u64], cell: Int) {
  require 0 <= cell < total(bases_of(axes), 0)
  claim tally(axes, marked, axes.size, cell) == Int(bits.holds(marked, cell))

  prove every end in 0..total(bases_of(axes), 0) + 1 {
    tally_below(axes, marked, axes.size, cell, end) == Int(cell < end and bits.holds(marked, cell))
  } by {
    if end > 0 { digits.digits_decide(bases_of(axes), cell, end - 1) }
  }
}

// The part of a tally whose cells have a group before `groups` at position `start`.
spec fn tally_part(
  axes: [Axis],
  marked: [u64],
  start: Int,
  cell: Int,
  groups: Int,
  end: Int,
) -> Int {
  decreases max(end, 0)

  if end <= 0 { return 0 }
  tally_part(axes, marked, start, cell, groups, end - 1) + Int(
    is_tallied(axes, marked, start, cell, end - 1)
      and digit(bases_of(axes), end - 1, start) < groups
  )
}

proof fn part_grows(axes: [Axis], marked: [u64], at: Int, cell: Int, group: Int, end: Int) {
  spec moved = with_digit(bases_of(axes), cell, at, group)

  require 0 <= cell < total(bases_of(axes), 0)
    and 0 <= at < axes.size
    and 0 <= group < axes[at].groups.size
  decreases max(end, 0)

  claim tally_part(axes, marked, at, cell, group + 1, end)
    == tally_part(axes, marked, at, cell, group, end)
      + if axes[at].is_under(digit(bases_of(axes), cell, at), group) {
        tally_below(axes, marked, at + 1, moved, end)
      } else {
        0
      }

  if end > 0 {
    part_grows(axes, marked, at, cell, group, end - 1)
    digits.only_one_digit_changes(bases_of(axes), cell, at, group)
    prove (fits_from(axes, at, cell, end - 1) and digit(bases_of(axes), end - 1, at) == group)
      == (axes[at].is_under(digit(bases_of(axes), cell, at), group)
        and fits_from(axes, at + 1, moved, end - 1))
  }
}

proof fn parts_run_from_none_to_all(axes: [Axis], marked: [u64], at: Int, cell: Int, end: Int) {
  require 0 <= at < axes.size
  decreases max(end, 0)
  claim tally_part(axes, marked, at, cell, 0, end) == 0
  claim tally_part(axes, marked, at, cell, axes[at].groups.size, end)
    == tally_below(axes, marked, at, cell, end)

  if end > 0 { parts_run_from_none_to_all(axes, marked, at, cell, end - 1) }
}

// If each group's count is the tally of its like of this cell, their sum is the cell's next tally.
proof fn sum_is_tally(
  axes: [Axis],
  marked: [u64],
  at: Int,
  cell: Int,
  counts: [u32],
  stride: Int,
  offset: Int,
) {
  spec group = digit(bases_of(axes), cell, at)

  require 0 <= cell < total(bases_of(axes), 0) and 0 <= at < axes.size
  require every other in 0..axes[at].groups.size {
    count_at(counts, stride, other, offset)
      == tally(axes, marked, at + 1, with_digit(bases_of(axes), cell, at, other))
  }

  claim sums.sum_above(axes[at], counts, stride, group, offset) == tally(axes, marked, at, cell)

  size = total(bases_of(axes), 0)
  parts_run_from_none_to_all(axes, marked, at, cell, size)
  prove every end in 0..axes[at].groups.size + 1 {
    sums.sum_below(axes[at], counts, stride, group, offset, end)
      == tally_part(axes, marked, at, cell, end, size)
  } by {
    if end > 0 { part_grows(axes, marked, at, cell, end - 1, size) }
  }
}

proof fn only_declared_groups_have_counts(axes: [Axis], marked: [u64], at: Int, cell: Int) {
  spec group = digit(bases_of(axes), cell, at)

  require can_count(axes, marked) and 0 <= at < axes.size and total(bases_of(axes), 0) <= 1 << 56

  claim axes[at].is_under(group, group) or tally(axes, marked, at + 1, cell) == 0

  tally_is_zero(axes, marked, at + 1, cell, total(bases_of(axes), 0))
}

proof fn block_has_own_counts(axes: [Axis], marked: [u64], at: Int, block: Int, counts: [u32]) {
  spec bases = bases_of(axes)
  spec stride = total(bases, at + 1)
  spec start = block * total(bases, at)

  require can_count(axes, marked) and 0 <= at < axes.size and 0 <= block
  require start < total(bases, 0) <= 1 << 56 and counts.size == total(bases, at)
  require every offset, count in counts { count == tally(axes, marked, at + 1, start + offset) }

  claim sums.are_own_counts(axes[at], counts, stride)

  prove every group in 0..axes[at].groups.size {
    every offset in 0..stride {
      axes[at].is_under(group, group) or count_at(counts, stride, group, offset) == 0
    }
  } by {
    digits.block_has_runs(bases, block, at, group, offset)
    only_declared_groups_have_counts(axes, marked, at, start + group * stride + offset)
  }
}

proof fn block_is_spread(
  axes: [Axis],
  marked: [u64],
  at: Int,
  block: Int,
  before: [u32],
  after: [u32],
) {
  spec bases = bases_of(axes)
  spec stride = total(bases, at + 1)
  spec start = block * total(bases, at)

  require 0 <= at < axes.size and 0 <= block and start < total(bases, 0)
  require before.size == total(bases, at) and after.size == before.size
  require every offset, count in before { count == tally(axes, marked, at + 1, start + offset) }
  require every group in 0..axes[at].groups.size {
    every offset in 0..stride {
      count_at(after, stride, group, offset)
        == sums.sum_above(axes[at], before, stride, group, offset)
    }
  }

  claim every index, count in after { count == tally(axes, marked, at, start + index) } by {
    digits.digit_is_remainder(bases, 0, at)
    group = index / stride
    offset = index % stride
    digits.block_has_runs(bases, block, at, group, offset)

    sum_is_tally(axes, marked, at, start + index, before, stride, offset)
  }
}

spec fn row_start(row_size: Int, cell: Int) -> Int { cell - cell % max(row_size, 1) }

// Whether this is the first marked cell in its row, if it's a cell at all.
spec fn is_next(marked: [u64], row_size: Int, next: Size?) -> Bool {
  cell = next else return true
  bits.holds(marked, cell)
    and every other in row_start(row_size, cell)..cell { not bits.holds(marked, other) }
}

spec fn is_counted(axes: [Axis], marked: [u64], counts: [u32], row: Int) -> Bool {
  every cell, count in counts {
    if row <= cell < row + row_size_of(axes) { count == tally(axes, marked, axes.size - 1, cell) }
  }
}

spec fn in_lane(lanes: [u32], lane: Int, column: Int) -> Int {
  lanes.get(column * lane_count + lane) else 0
}

spec fn is_row_start(axes: [Axis], row: Int) -> Bool {
  0 <= row < total(bases_of(axes), 0) and digit(bases_of(axes), row, axes.size - 1) == 0
}

// The first lanes have a 1 for each marked cell in these rows, and the others are empty.
spec fn are_loaded(axes: [Axis], marked: [u64], lanes: [u32], starts: [Size]) -> Bool {
  lanes.size == row_size_of(axes) * lane_count
    and (every row in starts { is_row_start(axes, row) })
    and every lane in 0..lane_count {
      every column in 0..row_size_of(axes) {
        in_lane(lanes, lane, column)
          == Int(lane < starts.size and bits.holds(marked, starts[lane] + column))
      }
    }
}

proof fn row_is_around(axes: [Axis], cell: Int) {
  spec row_size = row_size_of(axes)
  spec row = row_start(row_size, cell)

  require axes.size > 0 and 0 <= cell < total(bases_of(axes), 0)

  claim row == with_digit(bases_of(axes), cell, axes.size - 1, 0) and is_row_start(axes, row)
  claim row <= cell < row + row_size
  claim every other in row..row + row_size { row_start(row_size, other) == row }

  digits.digit_is_remainder(bases_of(axes), cell, axes.size - 1)
}

proof fn lanes_have_own_counts(axes: [Axis], marked: [u64], lanes: [u32], starts: [Size]) {
  spec last = axes.size - 1

  require can_count(axes, marked) and axes.size > 0 and are_loaded(axes, marked, lanes, starts)
  require total(bases_of(axes), 0) <= 1 << 56

  claim sums.are_own_counts(axes[last], lanes, lane_count)

  prove every group in 0..axes[last].groups.size {
    every lane in 0..lane_count {
      axes[last].is_under(group, group) or count_at(lanes, lane_count, group, lane) == 0
    }
  } by {
    if lane < starts.size {
      digits.only_one_digit_changes(bases_of(axes), starts[lane], last, group)
    }
  }
}

proof fn lanes_are_spread(
  axes: [Axis],
  marked: [u64],
  before: [u32],
  after: [u32],
  starts: [Size],
) {
  spec last = axes.size - 1

  require axes.size > 0 and starts.size <= lane_count and are_loaded(axes, marked, before, starts)
  require every group in 0..axes[last].groups.size {
    every lane in 0..lane_count {
      count_at(after, lane_count, group, lane)
        == sums.sum_above(axes[last], before, lane_count, group, lane)
    }
  }

  claim every lane, row in starts {
    every column in 0..row_size_of(axes) {
      in_lane(after, lane, column) == tally(axes, marked, last, row + column)
    }
  } by {
    digits.only_one_digit_changes(bases_of(axes), row, last, column)
    prove every other in 0..row_size_of(axes) {
      count_at(before, lane_count, other, lane)
        == tally(axes, marked, last + 1, with_digit(bases_of(axes), row + column, last, other))
    } by {
      digits.only_one_digit_changes(bases_of(axes), row, last, other)
      own_cell_is_tallied(axes, marked, row + other)
    }

    sum_is_tally(axes, marked, last, row + column, before, lane_count, lane)
  }
}

proof fn unmarked_rows_are_empty(axes: [Axis], marked: [u64], counts: [u32]) {
  spec last = axes.size - 1

  require axes.size > 0 and counts.size == total(bases_of(axes), 0)
  require every cell, count in counts { count == 0 or count == tally(axes, marked, last, cell) }
  require every cell in 0..counts.size {
    if bits.holds(marked, cell) {
      is_counted(axes, marked, counts, row_start(row_size_of(axes), cell))
    }
  }

  claim every cell, count in counts { count == tally(axes, marked, last, cell) } by {
    tally_is_zero(axes, marked, last, cell, counts.size)
    prove every own in 0..counts.size {
      if is_tallied(axes, marked, last, cell, own) { count == tally(axes, marked, last, cell) }
    } by {
      row_is_around(axes, cell)
      row_is_around(axes, own)
      digits.only_one_digit_changes(bases_of(axes), cell, last, 0)
      digits.only_one_digit_changes(bases_of(axes), own, last, 0)
      digits.digits_decide(
        bases_of(axes),
        row_start(row_size_of(axes), cell),
        row_start(row_size_of(axes), own),
      )
    }
  }
}
