// Reads a group's tops to find a cell's choices at one position, which are the nodes that a topmost
// call in the cell can have there.

part of settling

// Returns the bits of those of a block's open cells that have a call which is topmost at this
// position.
inline fn topmost_in_block(
  grid: Grid,
  block: Size,
  open: u64,
  position: Size,
  group: Size,
  end: ProofOnly<Size>,
) -> u64 {
  proved require grid.is_valid()
    and position < grid.axes.size
    and block < end <= min(block + block_size, grid.cell_count)
  proved require every cell in block..end { grid.group_in(cell, position) == group }
  claim result & ~open == 0 and every cell in block..end {
    has_bit(result, cell - block)
      == (has_bit(open, cell - block) and has_choice(grid, cell, position))
  }

  axis = grid.axes[position]
  proof group_is_in_axis(grid, block, position)

  var found: u64 = 0
  for number in axis.tops_of(group) {
    invariant _rest.is_for(axis, group) and found & ~open == 0
    invariant every cell in block..end {
      has_bit(found, cell - block)
        == (has_bit(open, cell - block) and has_choice_before(grid, cell, position, _rest.end()))
    }

    top = axis.tops[number]
    parents = axis.parents(top)
    var gains = open
    for at, parent in parents {
      invariant gains & ~open == 0 and every cell in block..end {
        has_bit(gains, cell - block)
          == (has_bit(open, cell - block) and loses_methods(grid, cell, position, parents[..at]))
      }

      prove every cell in block..end {
        grid.with_group(cell, position, parent) == cell + (parent - group) * grid.strides[position]
      }

      gains &= grid.gains(block, block + (parent - group) * grid.strides[position])
      if gains == 0 { break }
    }

    prove every cell in block..end {
      has_bit(gains, cell - block)
        == (has_bit(open, cell - block) and is_choice(grid, cell, position, top.node))
    } by {
      top_has_node_parents(grid, cell, position, number)
    }

    found |= gains
    if found == open { break }
  }

  found
}

// Whether a cell has a call which is topmost at this position.
inline fn has_topmost_call(grid: Grid, cell: Size, position: Size, group: Size) -> Bool {
  proved require grid.is_valid() and position < grid.axes.size and cell < grid.cell_count
  proved require grid.group_in(cell, position) == group
  claim result == has_choice(grid, cell, position)

  axis = grid.axes[position]
  proof group_is_in_axis(grid, cell, position)

  for number in axis.tops_of(group) {
    invariant _rest.is_for(axis, group) and not has_choice_before(grid, cell, position, _rest.end())

    if is_topmost_at(grid, cell, position, group, number) { return true }
  }

  false
}

// Whether a cell's call would lose a method if this top were replaced by any of its parents.
inline fn is_topmost_at(grid: Grid, cell: Size, position: Size, group: Size, number: Size) -> Bool {
  proved require grid.is_valid() and position < grid.axes.size and cell < grid.cell_count
  proved require grid.group_in(cell, position) == group
    and grid.axes[position].group_of_top(number) == group
  claim result == is_choice(grid, cell, position, grid.axes[position].tops[number].node)

  axis = grid.axes[position]
  parents = axis.parents(axis.tops[number])
  proof top_has_node_parents(grid, cell, position, number)
  for parent in parents {
    above = cell + (parent - group) * grid.strides[position]
    if grid.counts[above] == grid.counts[cell] { return false }
  }

  true
}

// Adds the nodes that a topmost call in a cell can have at one position.
inline fn add_choices(
  edit choices: List<u32>,
  grid: Grid,
  cell: Size,
  position: Size,
  group: Size,
) {
  spec earlier = old choices
  proved require grid.is_valid() and position < grid.axes.size and cell < grid.cell_count
  proved require grid.group_in(cell, position) == group
  claim earlier.is_prefix_of(choices)
    and lists_all_choices(grid, cell, position, choices[earlier.size..])

  axis = grid.axes[position]
  proof group_is_in_axis(grid, cell, position)
  for number in axis.tops_of(group) {
    invariant lists_choices(grid, cell, position, choices[earlier.size..], _rest.end())

    if is_topmost_at(grid, cell, position, group, number) { choices.push(axis.tops[number].node) }
  }
}
