// Why the choices that were found for one cell of a crowded group do for others. Nothing here is
// compiled.

part of settling

spec fn is_in_crowd(grid: Grid, cell: Int, at: Int) -> Bool {
  grid.axes.get(at) is some(axis)
    and axis.groups.get(grid.group_in(cell, at)) is some(group)
    and is_crowded(group)
}

spec fn Crowds.are_for(self, grid: Grid) -> Bool {
  opaque

  every place, crowd in @met { crowd.is_for(grid, place.0, place.1) }
}

spec fn Crowd.is_for(self, grid: Grid, at: Int, group: Int) -> Bool {
  grid.axes.get(at) is some(axis)
    and covers_parents(axis, group, @parents, axis.tops.size)
    and every keepers, nodes in @choices { is_answer(grid, at, group, @parents, keepers, nodes) }
}

// These include the groups of the parents of each of a group's tops before `end`.
spec fn covers_parents(axis: Axis, group: Int, parents: [u32], end: Int) -> Bool {
  every number, top in axis.tops {
    if number < end and axis.group_of_top(number) == group {
      every parent in axis.parents_of(top) { parents.has(parent) }
    }
  }
}

// The keepers are just those of the parents that would leave the cell's count as it is.
spec fn are_keepers(grid: Grid, cell: Int, at: Int, parents: [u32], keepers: [u32]) -> Bool {
  every parent in parents {
    keepers.has(parent) == (grid.count_in(grid.with_group(cell, at, parent)) == grid.count_in(cell))
  }
}

// The nodes are the choices in each of the group's cells that has these keepers.
spec fn is_answer(
  grid: Grid,
  at: Int,
  group: Int,
  parents: [u32],
  keepers: [u32],
  nodes: [u32],
) -> Bool {
  every cell in 0..grid.cell_count {
    if grid.group_in(cell, at) == group and are_keepers(grid, cell, at, parents, keepers) {
      lists_all_choices(grid, cell, at, nodes)
    }
  }
}

proof fn keepers_decide_choices(
  grid: Grid,
  cell: Int,
  at: Int,
  parents: [u32],
  keepers: [u32],
  nodes: [u32],
) {
  spec group = grid.group_in(cell, at)

  require grid.is_valid() and 0 <= at < grid.axes.size and 0 <= cell < grid.cell_count
  require covers_parents(grid.axes[at], group, parents, grid.axes[at].tops.size)
  require are_keepers(grid, cell, at, parents, keepers) and lists_all_choices(grid, cell, at, nodes)

  claim is_answer(grid, at, group, parents, keepers, nodes)

  prove every other in 0..grid.cell_count {
    if grid.group_in(other, at) == group and are_keepers(grid, other, at, parents, keepers) {
      lists_all_choices(grid, other, at, nodes)
    }
  } by {
    prove every number, top in grid.axes[at].tops {
      is_choice(grid, other, at, top.node) == is_choice(grid, cell, at, top.node)
    } by {
      if grid.axes[at].group_of_top(number) == group {
        top_has_node_parents(grid, cell, at, number)
        top_has_node_parents(grid, other, at, number)
      }
    }
  }
}
