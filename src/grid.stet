// Counts the methods that apply in each cell, which is nearly all that a table needs to know.
//
// Replacing one of a call's kinds with a parent can only lose methods. So if the count stays the
// same, the same methods apply, and the answer is the same too. A call is topmost if it loses a
// method whichever kind is replaced. Only those calls have answers of their own, and each one is a
// method's signature, a tie or a miss.
//
// A cell's index has a digit for each position, which is its group there. The last position varies
// fastest, and the cells that differ only there are a row.

import masks
import ./answers { TooLarge }
import ./axis { Axis }
import ./bits
import ./skeleton { Skeleton }

// This many of a row's cells are compared at once.
pub const block_size = 32

pub type Grid {
  pub readonly axes: List<Axis>,
  // What one step at each position adds to a cell's index.
  pub readonly strides: List<Size>,
  pub readonly cell_count: Size,
  // The groups of the methods' signatures, one signature after another.
  pub readonly method_groups: List<u32>,
  // The cell of each method's signature. Different signatures have different cells.
  pub readonly method_cells: List<Size>,
  // These are followed by enough zeros to read a block from any cell.
  pub readonly counts: List<u32>,
}

// `nodes` has the methods' signatures, one after another. It fails before it allocates any cells.
pub fn Grid.new(
  skeleton: Skeleton,
  arity: Size,
  method_count: Size,
  nodes: [u32],
  max_cells: Size,
) -> Grid fails TooLarge {
  require nodes.size == method_count * arity

  var declared = bits.empty(skeleton.size())
  axes = List.filled_by(arity, position => {
    declared.fill(0)
    for method in 0..method_count { bits.add(edit declared, nodes[method * arity + position]) }
    Axis.new(skeleton, declared)
  })

  cell_count = count_cells(axes, max_cells)
    else fail TooLarge { group_counts: axes.map(axis => axis.groups.size), max_cells }

  var strides = List.filled(arity, Size(1)), method_cells = List.filled(method_count, Size(0))
  for position in reverse 1..arity {
    strides[position - 1] = strides[position] * axes[position].groups.size
  }

  var method_groups = List.filled(nodes.size, u32(0))
  for position, axis in axes {
    for method, edit cell in method_cells {
      group = axis.group_of_node[nodes[method * arity + position]]
      method_groups[method * arity + position] = group
      cell += group * strides[position]
    }
  }

  counts = count_methods(axes, strides, cell_count, method_cells)
  Grid { axes, strides, cell_count, method_groups, method_cells, counts }
}

// Returns none if there would be more than max_cells.
fn count_cells(axes: [Axis], max_cells: Size) -> Size? {
  var count: Size = 1
  for axis in axes { count = try Size.of(try count.checked_mul(axis.groups.size)) }

  if count <= max_cells { count } else { none }
}

// Starts with 1 in each method's own cell, and spreads that down one position at a time.
fn count_methods(
  axes: [Axis],
  strides: [Size],
  cell_count: Size,
  method_cells: [Size],
) -> List<u32> {
  var counts = List.filled(cell_count + block_size, u32(0))
  for cell in method_cells { counts[cell] = 1 }
  if axes.is_empty() or method_cells.is_empty() { return counts }

  last = axes[axes.size - 1]
  var used_rows = bits.empty(cell_count / last.groups.size)
  for cell in method_cells { bits.add(edit used_rows, cell / last.groups.size) }
  bits.for_each(used_rows, row => spread_in_row(edit counts.chunk(row, last.groups.size), last))

  for position in reverse 0..axes.size - 1 {
    span = strides[position] * axes[position].groups.size
    for start in 0..cell_count by span {
      spread(edit counts[start..start + span], axes[position], strides[position])
    }
  }

  counts
}

// Adds to each group's count those of all the groups above it. The extras go first, and backward,
// so that they only add a group's own count.
fn spread_in_row(edit counts: [u32], axis: Axis) {
  for extra in reverse axis.extras { counts[extra.group] += counts[extra.above] }
  for number, group in axis.groups {
    if group.base != number { counts[number] += counts[group.base] }
  }
}

// Does the same where each group has `stride` counts.
simd fn spread(edit counts: [u32], axis: Axis, stride: Size) {
  for extra in reverse axis.extras { add_run(edit counts, extra.group, extra.above, stride) }
  for number, group in axis.groups {
    if group.base != number { add_run(edit counts, number, group.base, stride) }
  }
}

inline fn add_run(edit counts: [u32], group: Size, above: Size, stride: Size) {
  counts.edit_split(group * stride, (edit earlier, edit later) => {
    from = earlier.chunk(above, stride)
    edit to = later[..stride]
    for at in 0..stride { to[at] += from[at] }
  })
}

// Returns the number of cells in a row.
pub fn Grid.row_size(self) -> Size {
  if @axes.last() is some(axis) { axis.groups.size } else { 1 }
}

// Moves on to the next row's groups, which are those of every position but the last.
pub fn Grid.advance(self, edit groups: [u32]) {
  for position, edit group in reverse groups {
    group += 1
    if group < @axes[position].groups.size { return }
    group = 0
  }
}

// Returns a bit for each cell of the block that starts at this column.
pub fn Grid.whole_block(self, column: Size) -> u32 {
  u32.max_value() >> (block_size - min(block_size, @row_size() - column))
}

// Returns a bit for each cell in a block that has more methods than its like in a block above it.
pub inline fn Grid.gains(self, block: Size, above: Size) -> u32 {
  own = @counts[block..block + block_size]
  other = @counts[above..above + block_size]
  masks.bitmask_x32(lane => own[lane] != other[lane])
}
