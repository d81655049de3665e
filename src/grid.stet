// Counts the methods that apply in each cell, which is nearly all that a table needs to know.
//
// Replacing one of a call's kinds with a parent can only lose methods. So if the count stays the
// same, the same methods apply, and the answer is the same too. A call is topmost if it loses a
// method whichever kind is replaced. Only those calls have answers of their own, and each one is a
// method's signature, a tie or a miss.
//
// A cell's index has a digit for each position, which is its group there. The last position varies
// fastest, and the cells that differ only there are a row.

import masks
import ./answers { TooLarge }
import ./axis { Axis }
import ./bits
import ./skeleton { Skeleton }

// This many of a row's cells are compared at once.
pub const block_size = 32

pub type Grid {
  pub readonly axes: List<Axis>,
  // What one step at each position adds to a cell's index.
  pub readonly strides: List<Size>,
  pub readonly cell_count: Size,
  // The groups of the methods' signatures, one signature after another.
  pub readonly method_groups: List<u32>,
  // The cell of each method's signature. Different signatures have different cells.
  pub readonly method_cells: List<Size>,
  // The same cells, as a set.
  pub readonly signature_cells: List<u64>,
  // These are followed by enough zeros to read a block from any cell.
  pub readonly counts: List<u32>,
}

// `nodes` has the methods' signatures, one after another. It fails before it allocates any cells.
pub fn Grid.new(
  skeleton: Skeleton,
  arity: Size,
  method_count: Size,
  nodes: [u32],
  max_cells: Size,
) -> Grid fails TooLarge {
  require nodes.size == method_count * arity

  var declared = bits.empty(skeleton.size())
  axes = List.filled_by(arity, position => {
    declared.fill(0)
    for method in 0..method_count { bits.add(edit declared, nodes[method * arity + position]) }
    Axis.new(skeleton, declared)
  })

  cell_count = count_cells(axes, max_cells)
    else fail TooLarge { group_counts: axes.map(axis => axis.groups.size), max_cells }

  var strides = List.filled(arity, Size(1)), method_cells = List.filled(method_count, Size(0))
  for position in reverse 1..arity {
    strides[position - 1] = strides[position] * axes[position].groups.size
  }

  var method_groups = List.filled(nodes.size, u32(0))
  for position, axis in axes {
    for method, edit cell in method_cells {
      group = axis.group_of_node[nodes[method * arity + position]]
      method_groups[method * arity + position] = group
      cell += group * strides[position]
    }
  }

  var signature_cells = bits.empty(cell_count)
  for cell in method_cells { bits.add(edit signature_cells, cell) }

  counts = count_methods(axes, strides, cell_count, signature_cells)
  Grid { axes, strides, cell_count, method_groups, method_cells, signature_cells, counts }
}

// Returns none if there would be more than max_cells.
fn count_cells(axes: [Axis], max_cells: Size) -> Size? {
  var count: Size = 1
  for axis in axes { count = try Size.of(try count.checked_mul(axis.groups.size)) }

  if count <= max_cells { count } else { none }
}

// Starts with 1 in each method's own cell, and spreads that down one position at a time.
fn count_methods(
  axes: [Axis],
  strides: [Size],
  cell_count: Size,
  signature_cells: [u64],
) -> List<u32> {
  var counts = List.filled(cell_count + block_size, u32(0))
  last = axes.last() else {
    counts[0] = u32(signature_cells[0])
    return counts
  }

  if cell_count == 0 { return counts }
  count_in_rows(edit counts, last, signature_cells)
  for position in reverse 0..axes.size - 1 {
    span = strides[position] * axes[position].groups.size
    for start in 0..cell_count by span {
      spread(edit counts[start..start + span], axes[position], strides[position])
    }
  }

  counts
}

const lane_count = 8

// Counts the methods of each row's own that apply in its cells. It takes the rows that have any
// several at a time, and lays them side by side so that one vector has a cell from each.
simd fn count_in_rows(edit counts: [u32], axis: Axis, signature_cells: [u64]) {
  row_size = axis.groups.size
  var lanes = List.filled(row_size, [u32(0); lane_count]), rows = [Size(0); lane_count]
  var used: Size = 0, row_end: Size = 0
  bits.for_each(signature_cells, cell => {
    if cell >= row_end {
      if used == lane_count {
        spread_lanes(edit counts, axis, edit lanes, rows)
        used = 0
      }

      rows[used] = cell - cell % row_size
      row_end = rows[used] + row_size
      used += 1
    }

    lanes[cell - rows[used - 1]][used - 1] = 1
  })

  spread_lanes(edit counts, axis, edit lanes, rows[..used])
}

// Spreads the counts in each lane, and moves them to its row.
simd fn spread_lanes(
  edit counts: [u32],
  axis: Axis,
  edit lanes: [[u32; lane_count]],
  rows: [Size],
) {
  require rows.size <= lane_count

  axis.for_each_sum((group, above) => {
    from = lanes[above]
    var to = lanes[group]
    for lane in 0..lane_count { to[lane] += from[lane] }
    lanes[group] = to
  })

  for lane, row in rows {
    for column, edit count in counts[row..row + lanes.size] { count = lanes[column][lane] }
  }

  lanes.fill([0; lane_count])
}

// Spreads the counts at a position where each group has `stride` of them.
simd fn spread(edit counts: [u32], axis: Axis, stride: Size) {
  axis.for_each_sum((group, above) => add_run(edit counts, group, above, stride))
}

inline fn add_run(edit counts: [u32], group: Size, above: Size, stride: Size) {
  counts.edit_split(group * stride, (edit earlier, edit later) => {
    from = earlier.chunk(above, stride)
    edit to = later[..stride]
    for at in 0..stride { to[at] += from[at] }
  })
}

// Returns the number of cells in a row.
pub fn Grid.row_size(self) -> Size {
  if @axes.last() is some(axis) { axis.groups.size } else { 1 }
}

// Moves on to the next row's groups, which are those of every position but the last.
pub fn Grid.advance(self, edit groups: [u32]) {
  for position, edit group in reverse groups {
    group += 1
    if group < @axes[position].groups.size { return }
    group = 0
  }
}

// Returns a bit for each cell of the block that starts at this column.
pub fn Grid.whole_block(self, column: Size) -> u32 {
  u32.max_value() >> (block_size - min(block_size, @row_size() - column))
}

// Returns a bit for each cell in a block that has more methods than its like in a block above it.
pub inline fn Grid.gains(self, block: Size, above: Size) -> u32 {
  own = @counts[block..block + block_size]
  other = @counts[above..above + block_size]
  masks.bitmask_x32(lane => own[lane] != other[lane])
}
