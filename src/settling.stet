// Finds the signatures that leave no call ambiguous.
//
// Only a method with exactly its signature can settle a topmost tie, since a more specific one
// wouldn't apply to it, and a more general one wouldn't beat all the others. With multiple parents,
// adding those signatures can make new ties further down, so this repeats until there are none. A
// round only counts the methods in each cell, and doesn't build a table.

import ./answers { ProposalError }
import ./axis { Axis, Top }
import ./bits
import ./grid { Grid, block_size }
import ./skeleton { Skeleton }

// Takes the methods' signatures as nodes, one signature after another, and returns the proposed
// ones in the same form. In each round they're in the order of their cells, and then of their
// kinds.
pub fn settle(
  skeleton: Skeleton,
  arity: Size,
  take nodes: List<u32>,
  max_cells: Size,
  max_proposals: Size,
) -> List<u32> fails ProposalError {
  require arity > 0

  given = nodes.size
  var round = Round {
    nodes,
    max_proposals,
    room: max_proposals,
    groups: List.filled(arity, u32(0)),
  }

  loop {
    method_count = round.nodes.size / arity
    counted = Grid.new(skeleton, arity, method_count, round.nodes, max_cells) catch size {
      fail :too_large(size)
    }

    round.propose_all(counted)

    // Where the groups make trees, signatures meet in only one place, so no new ties can follow.
    is_last =
      round.nodes.size == method_count * arity or counted.axes.all(axis => axis.extras.is_empty())
    if is_last { return round.nodes[given..] }
  }
}

type Round {
  nodes: List<u32>,
  max_proposals: Size,
  // How many more signatures may be proposed.
  room: Size,
  // The groups of the cell that's being looked at.
  groups: List<u32>,
  // The nodes that a topmost call in that cell can have, and how many there are at each position.
  choices: List<u32> = [],
  choice_counts: List<Size> = [],
}

simd fn Round.propose_all(edit self, grid: Grid) fails ProposalError {
  last = grid.axes.size - 1
  last_axis = grid.axes[last]
  row_size = grid.row_size()
  for row in 0..grid.cell_count by row_size {
    for column in 0..row_size by block_size {
      var open = grid.whole_block(column)
      for position in reverse 0..last {
        open &= topmost_in_block(grid, row + column, position, @groups[position])
        if open == 0 { break }
      }

      bits.for_each_in(open, lane => {
        cell = row + column + lane
        is_topmost = last_axis.any_top(column + lane, top => {
          is_topmost_at(grid, cell, last, column + lane, top)
        })

        if is_topmost and grid.counts[cell] > 0 and not bits.has(grid.signature_cells, cell) {
          @groups[last] = u32(column + lane)
          @propose_in(grid, cell)
        }
      })
    }

    grid.advance(edit @groups[..last])
  }
}

// Returns a bit for each cell in a block that has a call which is topmost at this position.
inline fn topmost_in_block(grid: Grid, block: Size, position: Size, group: Size) -> u64 {
  axis = grid.axes[position]
  var found: u64 = 0
  _ = axis.any_top(group, top => {
    var gains: u64 = u32.max_value()
    for parent in axis.parents(top) {
      gains &= grid.gains(block, block + (parent - group) * grid.strides[position])
    }

    found |= gains
    found == u32.max_value()
  })

  found
}

// Whether a cell's call would lose a method if this top were replaced by any of its parents.
inline fn is_topmost_at(grid: Grid, cell: Size, position: Size, group: Size, top: Top) -> Bool {
  grid.axes[position].parents(top).all(parent => {
    grid.counts[cell + (parent - group) * grid.strides[position]] != grid.counts[cell]
  })
}

// Proposes each topmost call in a cell that has at least one.
fn Round.propose_in(edit self, grid: Grid, cell: Size) fails ProposalError {
  @choices.clear()
  @choice_counts.clear()
  var call_count = 1
  for position, axis in grid.axes {
    group = @groups[position]
    earlier = @choices.size
    _ = axis.any_top(group, top => {
      if is_topmost_at(grid, cell, position, group, top) { @choices.push(top.node) }
      false
    })

    count = @choices.size - earlier
    @choice_counts.push(count)
    call_count = call_count.checked_mul(count) else fail :too_many(@max_proposals)
  }

  if call_count > @room { fail :too_many(@max_proposals) }
  @room -= call_count

  if call_count == 1 {
    @nodes.extend(@choices)
    return
  }

  for call in 0..call_count {
    var start: Size = 0, stride = call_count
    for count in @choice_counts {
      stride /= count
      @nodes.push(@choices[start + call / stride % count])
      start += count
    }
  }
}
