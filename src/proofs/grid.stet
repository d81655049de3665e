// What a Grid's fields mean, and what its counts say about its methods. Nothing here is compiled.

part of grid

// The number of groups at each position.
pub spec fn bases_of(axes: [Axis]) -> [Int] {
  opaque

  claim result.size == axes.size and every at, axis in axes { result[at] == axis.groups.size }

  axes.map(axis => Int(axis.groups.size))
}

pub spec fn row_size_of(axes: [Axis]) -> Int {
  if axes.is_empty() { 1 } else { axes[axes.size - 1].groups.size }
}

pub spec fn Grid.group_in(self, cell: Int, at: Int) -> Int { digit(bases_of(@axes), cell, at) }

// The cell that has `group` at one position, and this one's groups at the others.
pub spec fn Grid.with_group(self, cell: Int, at: Int, group: Int) -> Int {
  with_digit(bases_of(@axes), cell, at, group)
}

pub spec fn Grid.count_in(self, cell: Int) -> Int { @counts.get(cell) else 0 }

// The number of ambiguous cells before this one.
pub spec fn Grid.ties_before(self, cell: Int) -> Int {
  decreases max(cell, 0)
  claim 0 <= result <= max(cell, 0)

  if cell <= 0 { 0 } else { @ties_before(cell - 1) + Int(@is_ambiguous(cell - 1)) }
}

pub proof fn ties_add_up(grid: Grid, start: Int, end: Int) {
  require 0 <= start <= end
  decreases end - start
  claim grid.ties_before(start) <= grid.ties_before(end)
  claim (grid.ties_before(start) == grid.ties_before(end))
    == every cell in start..end { not grid.is_ambiguous(cell) }

  if start < end { ties_add_up(grid, start, end - 1) }
}

// Whether the method accepts the calls in the cell.
pub spec fn Grid.applies(self, cell: Int, method: Int) -> Bool {
  0 <= method < @method_cells.size and fits_from(@axes, 0, cell, @method_cells[method])
}

// Whether the cell has the groups of `own` before `start`, and is under them from there on.
pub spec fn fits_from(axes: [Axis], start: Int, cell: Int, own: Int) -> Bool {
  every at, axis in axes {
    group = digit(bases_of(axes), cell, at)
    above = digit(bases_of(axes), own, at)
    if at < start { group == above } else { axis.is_under(group, above) }
  }
}

pub spec fn has_groups(axes: [Axis], cell: Int, groups: [u32]) -> Bool {
  0 <= cell < total(bases_of(axes), 0)
    and groups.size == axes.size
    and every at, group in groups { digit(bases_of(axes), cell, at) == group }
}

pub spec fn are_groups_of(axes: [Axis], nodes: [u32], groups: [u32]) -> Bool {
  nodes.size == axes.size and groups.size == axes.size and every at, axis in axes {
    nodes[at] < axis.group_of_node.size and groups[at] == axis.group_at(nodes[at])
  }
}

// Whether a row starts at this cell, and has these groups at every position but the last.
pub spec fn Grid.is_row(self, row: Int, groups: [u32]) -> Bool {
  groups.size == @axes.size - 1
    and are_digits(bases_of(@axes), groups)
    and row == number_of(bases_of(@axes), groups, groups.size)
}

spec fn are_strides(axes: [Axis], strides: [Size]) -> Bool {
  strides.size == axes.size
    and every at, stride in strides { stride == total(bases_of(axes), at + 1) }
}

spec fn are_marked(cells: [Size], marked: [u64]) -> Bool {
  every cell: Size { bits.holds(marked, cell) == cells.has(cell) }
}

pub spec fn are_declared(
  declared: [u64],
  arity: Int,
  method_count: Int,
  nodes: [u32],
  at: Int,
) -> Bool {
  every node: u32 {
    bits.holds(declared, node)
      == any method in 0..method_count { row_of(nodes, arity, method).get(at) == node }
  }
}

pub spec fn is_axis(
  axis: Axis,
  skeleton: Skeleton,
  arity: Int,
  method_count: Int,
  nodes: [u32],
  at: Int,
) -> Bool {
  axis.is_complete()
    and identical(axis.skeleton, skeleton)
    and are_declared(axis.declared, arity, method_count, nodes, at)
}

pub spec fn are_axes(
  axes: [Axis],
  skeleton: Skeleton,
  arity: Int,
  method_count: Int,
  nodes: [u32],
) -> Bool {
  axes.size == arity
    and every at, axis in axes { is_axis(axis, skeleton, arity, method_count, nodes, at) }
}

// The grid was made from these signatures.
pub spec fn Grid.is_for(
  self,
  skeleton: Skeleton,
  arity: Int,
  method_count: Int,
  nodes: [u32],
) -> Bool {
  are_axes(@axes, skeleton, arity, method_count, nodes)
    and @method_cells.size == method_count
    and every method in 0..method_count {
      are_groups_of(@axes, row_of(nodes, arity, method), row_of(@method_groups, arity, method))
    }
}

pub spec fn Grid.is_valid(self) -> Bool {
  @cell_count == total(bases_of(@axes), 0)
    and are_strides(@axes, @strides)
    and @counts.size == @cell_count + block_size
    and @method_groups.size == @method_cells.size * @axes.size
    and are_marked(@method_cells, @signature_cells)
    and (every method, cell in @method_cells {
      has_groups(@axes, cell, row_of(@method_groups, @axes.size, method)) and @applies(cell, method)
    })
    and are_complete(@axes)
    and @has_counts()
}

pub spec fn are_complete(axes: [Axis]) -> Bool {
  opaque

  every axis in axes { axis.is_complete() }
}

pub spec fn Grid.has_counts(self) -> Bool {
  opaque

  every cell in 0..@cell_count { @count_in(cell) == tally(@axes, @signature_cells, 0, cell) }
}

proof fn signature_fits_itself(
  axes: [Axis],
  skeleton: Skeleton,
  arity: Int,
  method_count: Int,
  nodes: [u32],
  method: Int,
  cell: Int,
) {
  spec own = row_of(nodes, arity, method)

  require are_axes(axes, skeleton, arity, method_count, nodes) and 0 <= method < method_count
  require own.size == arity and every at, node in own {
    node < skeleton.size() and digit(bases_of(axes), cell, at) == axes[at].group_at(node)
  }

  claim fits_from(axes, 0, cell, cell)

  prove every at, node in own {
    axes[at].is_under(axes[at].group_at(node), axes[at].group_at(node))
  } by {
    axis.declared_node_is_first(axes[at], node)
  }
}

pub proof fn row_has_groups(grid: Grid, row: Int, groups: [u32]) {
  spec last = grid.axes.size - 1
  spec end = row + row_size_of(grid.axes)

  require grid.is_valid() and grid.is_row(row, groups) and grid.cell_count > 0

  claim 0 <= row < end <= grid.cell_count
  claim every cell in row..end {
    grid.group_in(cell, last) == cell - row
      and every at, group in groups { grid.group_in(cell, at) == group }
  } by {
    digits.only_one_digit_changes(bases_of(grid.axes), row, last, cell - row)
  }

  digits.number_has_digits(bases_of(grid.axes), groups, last)
  digits.total_is_positive(bases_of(grid.axes), 0)
  digits.only_one_digit_changes(bases_of(grid.axes), row, last, row_size_of(grid.axes) - 1)
}

// A method that applies to another's signature applies wherever that one does.
pub proof fn applies_is_transitive(grid: Grid, cell: Int, method: Int, other: Int) {
  require grid.applies(cell, method)
  claim if grid.applies(grid.method_cells[method], other) { grid.applies(cell, other) }

  if grid.applies(grid.method_cells[method], other) {
    prove every at, axis in grid.axes {
      axis.is_under(grid.group_in(cell, at), grid.group_in(grid.method_cells[other], at))
    } by {
      skeleton.is_a_is_transitive(
        axis.skeleton,
        axis.first_node(grid.group_in(cell, at)),
        axis.first_node(grid.group_in(grid.method_cells[method], at)),
        axis.first_node(grid.group_in(grid.method_cells[other], at)),
      )
    }
  }
}

// A method only applies at or after its own cell.
pub proof fn signature_comes_first(grid: Grid, cell: Int, method: Int) {
  require grid.is_valid() and 0 <= cell < grid.cell_count
  claim if grid.applies(cell, method) { grid.method_cells[method] <= cell }

  if grid.applies(cell, method) {
    digits.digits_keep_order(bases_of(grid.axes), cell, grid.method_cells[method], grid.axes.size)
  }
}

pub proof fn zero_count_is_a_miss(grid: Grid, cell: Int) {
  require grid.is_valid() and 0 <= cell < grid.cell_count
  claim (grid.count_in(cell) == 0)
    == every method in 0..grid.method_cells.size { not grid.applies(cell, method) }

  tally_is_zero(grid.axes, grid.signature_cells, 0, cell, grid.cell_count)
}

pub spec fn Grid.has_all_methods_of(self, cell: Int, other: Int) -> Bool {
  every method in 0..@method_cells.size {
    if @applies(other, method) { @applies(cell, method) }
  }
}

pub proof fn same_count_is_same_methods(grid: Grid, cell: Int, above: Int) {
  require grid.is_valid() and 0 <= cell < grid.cell_count and 0 <= above < grid.cell_count
  require grid.has_all_methods_of(cell, above)
  claim (grid.count_in(cell) == grid.count_in(above)) == grid.has_all_methods_of(above, cell)

  tally_only_grows(grid.axes, grid.signature_cells, cell, above, grid.cell_count)
}

// Moving up at one position keeps just the methods that accept the new group there.
pub proof fn moving_up_loses_methods(grid: Grid, cell: Int, at: Int, parent: Int) {
  spec above = grid.with_group(cell, at, parent)

  require grid.is_valid() and 0 <= cell < grid.cell_count and 0 <= at < grid.axes.size
  require grid.axes[at].is_at_or_below(grid.group_in(cell, at), parent)

  claim 0 <= above < grid.cell_count and (above < cell) == (parent < grid.group_in(cell, at))
  claim every method, own in grid.method_cells {
    grid.applies(above, method)
      == (grid.applies(cell, method) and grid.axes[at].is_under(parent, grid.group_in(own, at)))
  }

  claim (grid.count_in(cell) == grid.count_in(above)) == grid.has_all_methods_of(above, cell)

  digits.only_one_digit_changes(bases_of(grid.axes), cell, at, parent)

  same_count_is_same_methods(grid, cell, above)
}

// These are the words of search.stet, for all the calls in one cell.

pub spec fn Grid.wins(self, cell: Int, method: Int) -> Bool {
  @applies(cell, method) and @has_all_methods_of(@method_cells[method], cell)
}

pub spec fn Grid.is_covered(self, cell: Int) -> Bool {
  any method in 0..@method_cells.size { @applies(cell, method) }
}

pub spec fn Grid.is_ambiguous(self, cell: Int) -> Bool {
  @is_covered(cell) and every method in 0..@method_cells.size { not @wins(cell, method) }
}

pub spec fn Grid.is_unbeaten(self, cell: Int, method: Int) -> Bool {
  @applies(cell, method) and every other, own in @method_cells {
    if other != method and @applies(cell, other) { not @applies(own, method) }
  }
}

// Whether the method applies, and is one of those that are kept.
pub spec fn Grid.applies_among(self, is_kept: [Bool], cell: Int, method: Int) -> Bool {
  is_kept.get(method) == true and @applies(cell, method)
}

// Whether the cell would be ambiguous if the only methods were those that are kept.
pub spec fn Grid.ties_among(self, is_kept: [Bool], cell: Int) -> Bool {
  (any method in 0..@method_cells.size { @applies_among(is_kept, cell, method) })
    and every method in 0..@method_cells.size { not @wins_among(is_kept, cell, method) }
}

pub spec fn Grid.wins_among(self, is_kept: [Bool], cell: Int, method: Int) -> Bool {
  @applies_among(is_kept, cell, method) and every other in 0..@method_cells.size {
    if @applies_among(is_kept, cell, other) { @applies(@method_cells[method], other) }
  }
}

pub spec fn Grid.is_tie(self, cell: Int, tied: [Size]) -> Bool {
  tied.size >= 2
    and search.is_ascending(tied)
    and every method: Size { tied.has(method) == @is_unbeaten(cell, method) }
}

// Whether this has all the methods, in strictly ascending order of their cells.
pub spec fn Grid.is_ranking(self, method_of_rank: [Size]) -> Bool {
  method_of_rank.size == @method_cells.size
    and (every method in method_of_rank { method < @method_cells.size })
    and (every method in 0..@method_cells.size {
      any ranked in method_of_rank { ranked == method }
    })
    and every later in 0..method_of_rank.size {
      every earlier in 0..later {
        @method_cells[method_of_rank[earlier]] < @method_cells[method_of_rank[later]]
      }
    }
}

pub spec fn Grid.finds(self, cell: Int, answer: Answer) -> Bool {
  match answer {
    :missing => not @is_covered(cell)
    :method(method) => @wins(cell, method)
    :ambiguous(tied) => @is_ambiguous(cell) and @is_tie(cell, tied)
  }
}

proof fn some_unbeaten_method_is_below(grid: Grid, cell: Int, method: Int) {
  require grid.is_valid() and grid.method_cells.all_distinct(own => own)
  require 0 <= cell < grid.cell_count and grid.applies(cell, method)
  decreases grid.cell_count - grid.method_cells[method]
  claim any low, own in grid.method_cells {
    grid.is_unbeaten(cell, low) and grid.applies(own, method)
  }

  prove every other, own in grid.method_cells {
    if other != method and grid.applies(cell, other) and grid.applies(own, method) {
      any low, lowest in grid.method_cells {
        grid.is_unbeaten(cell, low) and grid.applies(lowest, method)
      }
    }
  } by {
    signature_comes_first(grid, own, method)
    some_unbeaten_method_is_below(grid, cell, other)
    prove every lowest in grid.method_cells {
      if grid.applies(lowest, other) { grid.applies(lowest, method) }
    } by {
      applies_is_transitive(grid, lowest, other, method)
    }
  }
}

// A more general cell has the same tie just if it has the same methods.
pub proof fn same_tie_is_same_methods(
  grid: Grid,
  cell: Int,
  tied: [Size],
  above: Int,
  answer: Answer,
) {
  require grid.is_valid()
    and grid.method_cells.all_distinct(own => own)
    and 0 <= cell < grid.cell_count
  require grid.is_ambiguous(cell) and grid.is_tie(cell, tied)
  require grid.has_all_methods_of(cell, above) and grid.finds(above, answer)
  claim (answer is :ambiguous(own) and own == tied) == grid.has_all_methods_of(above, cell)

  if grid.has_all_methods_of(above, cell) {
    prove every method: Size {
      grid.is_unbeaten(cell, method) == grid.is_unbeaten(above, method)
    }

    if answer is :ambiguous(own) { same_members_sorted(own, tied, (a, b) => a < b) }
  }

  if answer is :ambiguous(own) and own == tied {
    prove every method in 0..grid.method_cells.size {
      if grid.applies(cell, method) { grid.applies(above, method) }
    } by {
      some_unbeaten_method_is_below(grid, cell, method)
      prove every low, lowest in grid.method_cells {
        if grid.is_unbeaten(cell, low) and grid.applies(lowest, method) {
          grid.applies(above, method)
        }
      } by {
        applies_is_transitive(grid, above, low, method)
      }
    }
  }
}
