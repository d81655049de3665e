// Counts the methods that apply in each cell, which is nearly all that a table needs to know.
//
// Replacing one of a call's kinds with a parent can only lose methods. So if the count stays the
// same, the same methods apply, and the answer is the same too. A call is topmost if it loses a
// method whichever kind is replaced. Only those calls have answers of their own, and each one is a
// method's signature, a tie or a miss.
//
// A cell's index has a digit for each position, which is its group there. The last position varies
// fastest, and the cells that differ only there are a row.

part proofs/grid, proofs/counts

import masks
import ./answers { Answer, TooLarge }
import ./axis { Axis }
import ./bits
import ./digits { are_digits, digit, number_of, total, with_digit }
import ./rows { row_of }
import ./search
import ./skeleton { Skeleton }
import ./sums { count_at }

// This many of a row's cells are compared at once.
pub const block_size = 32

pub type Grid {
  pub readonly axes: List<Axis>,
  // What one step at each position adds to a cell's index.
  pub readonly strides: List<Size>,
  pub readonly cell_count: Size,
  // The groups of the methods' signatures, one signature after another.
  pub readonly method_groups: List<u32>,
  // The cell of each method's signature. Different signatures have different cells.
  pub readonly method_cells: List<Size>,
  // The same cells, as a set.
  pub readonly signature_cells: List<u64>,
  // These are followed by enough zeros to read a block from any cell.
  pub readonly counts: List<u32>,
}

// `nodes` has the methods' signatures, one after another. It fails before it allocates any cells.
pub fn Grid.new(
  skeleton: Skeleton,
  arity: Size,
  method_count: Size,
  nodes: [u32],
  max_cells: Size,
) -> Grid fails TooLarge {
  require nodes.size == method_count * arity
  proved require every method in 0..method_count {
    every node in row_of(nodes, arity, method) { node < skeleton.size() }
  }

  claim if succeeds {
    result.is_valid()
      and result.is_for(skeleton, arity, method_count, nodes)
      and result.cell_count <= max_cells
  }

  claim if fails {
    any axes: List<Axis> {
      are_axes(axes, skeleton, arity, method_count, nodes) and total(bases_of(axes), 0) > max_cells
    }
  }

  var declared = bits.empty(skeleton.size()), axes = List<Axis>()
  axes.reserve_exact(arity)
  for position in 0..arity {
    invariant axes.size == position
    invariant every at, axis in axes { is_axis(axis, skeleton, arity, method_count, nodes, at) }

    find_declared(edit declared, arity, method_count, nodes, position)
    axes.push(Axis.new(skeleton, declared))
  }

  prove are_axes(axes, skeleton, arity, method_count, nodes)
  cell_count = count_cells(axes, max_cells)
    else fail TooLarge { group_counts: axes.map(axis => axis.groups.size), max_cells }

  strides = find_strides(axes)
  method_groups = rows.filled_by(method_count, arity, (method, position) => {
    axes[position].group_of_node[nodes.chunk(method, arity)[position]]
  })

  prove every method in 0..method_count {
    are_groups_of(axes, row_of(nodes, arity, method), row_of(method_groups, arity, method))
  } by {
    rows.row_is_whole(nodes, arity, method_count, method)
  }

  var method_cells = List<Size>(), signature_cells = bits.empty(cell_count)
  method_cells.reserve_exact(method_count)
  for method in 0..method_count {
    invariant method_cells.size == method and are_marked(method_cells, signature_cells)
    invariant every done, cell in method_cells {
      has_groups(axes, cell, row_of(method_groups, arity, done))
    }

    proof rows.row_is_whole(method_groups, arity, method_count, method)
    cell = cell_of(axes, strides, method_groups.chunk(method, arity))
    method_cells.push(cell)
    bits.add(edit signature_cells, cell)
  }

  prove every method, cell in method_cells { fits_from(axes, 0, cell, cell) } by {
    signature_fits_itself(axes, skeleton, arity, method_count, nodes, method, cell)
  }

  counts = count_methods(axes, strides, cell_count, signature_cells)
  Grid { axes, strides, cell_count, method_groups, method_cells, signature_cells, counts }
}

// Makes `declared` the set of the nodes that the signatures have at one position.
inline fn find_declared(
  edit declared: [u64],
  arity: Size,
  method_count: Size,
  nodes: [u32],
  position: Size,
) {
  proved require position < arity and nodes.size == method_count * arity
  claim are_declared(declared, arity, method_count, nodes, position)

  declared.fill(0)
  for method in 0..method_count {
    proof rows.row_is_whole(nodes, arity, method_count, method)
    bits.add(edit declared, nodes[method * arity + position])
  }
}

// Returns none if there would be more than max_cells.
fn count_cells(axes: [Axis], max_cells: Size) -> Size? {
  spec bases = bases_of(axes)
  claim if result is some(count) { count == total(bases, 0) and count <= max_cells }
  claim if result is none { total(bases, 0) > max_cells }

  proof digits.total_is_positive(bases, 0)
  if axes.any(axis => axis.groups.is_empty()) { return 0 }

  var count: Size = 1
  for position, axis in reverse axes {
    invariant count == total(bases, position)

    proof digits.total_only_grows(bases, position)
    count = try Size.of(try count.checked_mul(axis.groups.size))
  }

  if count <= max_cells { count } else { none }
}

fn find_strides(axes: [Axis]) -> List<Size> {
  claim are_strides(axes, result)

  var strides = List.filled(axes.size, Size(1)), stride: Size = 1
  for position, axis in reverse axes {
    invariant strides.size == axes.size and stride == total(bases_of(axes), position)

    strides[position] = stride
    stride *= axis.groups.size
  }

  strides
}

inline fn cell_of(axes: [Axis], strides: [Size], groups: [u32]) -> Size {
  proved require are_strides(axes, strides)
  proved require groups.size == axes.size and are_digits(bases_of(axes), groups)
  claim has_groups(axes, result, groups)

  var cell: Size = 0
  for position in 0..axes.size {
    invariant cell == number_of(bases_of(axes), groups, position)

    cell += groups[position] * strides[position]
  }

  proof digits.total_is_positive(bases_of(axes), 0)
  proof digits.number_has_digits(bases_of(axes), groups, groups.size)
  cell
}

// Starts with 1 in each method's own cell, and spreads that down one position at a time.
fn count_methods(
  axes: [Axis],
  strides: [Size],
  cell_count: Size,
  signature_cells: [u64],
) -> List<u32> {
  proved require can_count(axes, signature_cells) and are_strides(axes, strides)
  proved require cell_count == total(bases_of(axes), 0)
  claim result.size == cell_count + block_size
  claim every cell in 0..cell_count { result[cell] == tally(axes, signature_cells, 0, cell) }

  var counts = List.filled(cell_count + block_size, u32(0))
  if axes.is_empty() {
    counts[0] = u32(bits.has(signature_cells, 0))
    return counts
  }

  if cell_count == 0 { return counts }
  count_in_rows(edit counts[..cell_count], axes, signature_cells)
  for position in reverse 0..axes.size - 1 {
    // A cell counts the methods that accept it from this position on, and declare its earlier
    // groups.
    invariant every cell in 0..cell_count {
      counts[cell] == tally(axes, signature_cells, position, cell)
    }

    spread_at(
      edit counts[..cell_count],
      axes,
      position,
      strides[position],
      proof_only(signature_cells),
    )
  }

  counts
}

// Spreads the counts at one position, in each block of cells that agree at those before it.
simd fn spread_at(
  edit counts: [u32],
  axes: [Axis],
  position: Size,
  stride: Size,
  marked: ProofOnly<List<u64>>,
) {
  proved require can_count(axes, marked) and position < axes.size
  proved require counts.size == total(bases_of(axes), 0)
    and stride == total(bases_of(axes), position + 1)
  proved require every cell, count in counts { count == tally(axes, marked, position + 1, cell) }
  claim every cell, count in counts { count == tally(axes, marked, position, cell) }

  axis = axes[position]
  span = stride * axis.groups.size
  var start: Size = 0
  spec var block = 0
  while start < counts.size {
    invariant block >= 0 and start == block * span

    proof digits.blocks_are_whole(bases_of(axes), block, position)
    spec before = counts[start..start + span]
    proof block_has_own_counts(axes, marked, position, block, before)
    sums.spread(edit counts[start..start + span], axis, stride)
    proof block_is_spread(axes, marked, position, block, before, counts[start..start + span])
    start += span
    spec block += 1
  }
}

const lane_count = 8

// Counts the methods of each row's own that apply in its cells. It takes the rows that have any
// several at a time, and lays them side by side so that one vector has a cell from each.
simd fn count_in_rows(edit counts: [u32], axes: [Axis], marked: [u64]) {
  proved require can_count(axes, marked) and axes.size > 0
  proved require counts.size == total(bases_of(axes), 0) and every count in counts { count == 0 }
  claim every cell, count in counts { count == tally(axes, marked, axes.size - 1, cell) }

  axis = axes[axes.size - 1]
  row_size = axis.groups.size
  var lanes = List.filled(row_size * lane_count, u32(0)), starts = [Size(0); lane_count]
  var next = bits.first_from(marked, 0)
  while next is not none {
    invariant is_next(marked, row_size, next)
    invariant every cell in 0..(next else counts.size) {
      if bits.holds(marked, cell) { is_counted(axes, marked, counts, row_start(row_size, cell)) }
    }

    spec first = next else 0
    var used: Size = 0
    while used < lane_count and next is some(cell) {
      invariant are_loaded(axes, marked, lanes, starts[..used])
      invariant every done in first..(next else counts.size) {
        if bits.holds(marked, done) {
          any lane in 0..used { starts[lane] == row_start(row_size, done) }
        }
      }

      starts[used] = cell - cell % row_size
      proof row_is_around(axes, cell)
      next = load_lane(edit lanes, used, marked, starts[used], row_size, cell)
      used += 1
    }

    spec loaded = lanes
    proof lanes_have_own_counts(axes, marked, lanes, starts[..used])
    sums.spread(edit lanes, axis, lane_count)
    proof lanes_are_spread(axes, marked, loaded, lanes, starts[..used])
    store_lanes(edit counts, lanes, starts[..used], proof_only(axes), proof_only(marked))
    lanes.fill(0)
  }

  proof unmarked_rows_are_empty(axes, marked, counts)
}

// Puts a 1 in a lane for each of a row's marked cells, and returns the next one after the row.
inline fn load_lane(
  edit lanes: [u32],
  lane: Size,
  marked: [u64],
  row: Size,
  row_size: Size,
  first: Size,
) -> Size? {
  proved require lane < lane_count and lanes.size == row_size * lane_count and row_size > 0
  proved require is_next(marked, row_size, first) and row == row_start(row_size, first)
  proved require every column in 0..row_size { in_lane(lanes, lane, column) == 0 }
  claim every other in 0..lane_count {
    every column in 0..row_size {
      in_lane(lanes, other, column)
        == if other == lane {
          Int(bits.holds(marked, row + column))
        } else {
          in_lane(old lanes, other, column)
        }
    }
  }

  claim is_next(marked, row_size, result) and (result else row + row_size) >= row + row_size
  claim every cell: Size {
    if cell >= row + row_size and bits.holds(marked, cell) { result is some(next) and next <= cell }
  }

  var next: Size? = first
  while next is some(cell) and cell < row + row_size {
    invariant if next is some(cell) { cell >= row and bits.holds(marked, cell) }
    invariant every other: Size {
      if other >= row + row_size and bits.holds(marked, other) {
        next is some(cell) and cell <= other
      }
    }

    invariant every other in 0..lane_count {
      every column in 0..row_size {
        in_lane(lanes, other, column)
          == if other == lane {
            Int(bits.holds(marked, row + column) and row + column < (next else row + row_size))
          } else {
            in_lane(old lanes, other, column)
          }
      }
    }

    lanes[(cell - row) * lane_count + lane] = 1
    next = bits.first_from(marked, cell + 1)
  }

  next
}

// Moves the counts in each lane to its row.
inline fn store_lanes(
  edit counts: [u32],
  lanes: [u32],
  starts: [Size],
  axes: ProofOnly<List<Axis>>,
  marked: ProofOnly<List<u64>>,
) {
  proved require starts.size <= lane_count and lanes.size == row_size_of(axes) * lane_count
  proved require every lane, row in starts {
    every column in 0..row_size_of(axes) {
      in_lane(lanes, lane, column) == tally(axes, marked, axes.size - 1, row + column)
    }
  }

  claim every cell, count in counts {
    count == (old counts)[cell] or count == tally(axes, marked, axes.size - 1, cell)
  }

  claim every row in starts { is_counted(axes, marked, counts, row) }

  for lane, row in starts {
    for column, edit count in counts[row..row + lanes.size / lane_count] {
      count = lanes[column * lane_count + lane]
    }
  }
}

// Returns the methods in ascending order of their cells, or none if two have the same cell.
pub inline fn Grid.rank_methods(self) -> List<Size>? {
  claim if result is some(ranked) { @is_ranking(ranked) }
  claim (result is not none) == @method_cells.all_distinct(cell => cell)

  var ranked = List.filled_by(@method_cells.size, method => Size(method))
  ranked.sort_by_int(method => @method_cells[method])

  for rank in 1..ranked.size {
    if @method_cells[ranked[rank - 1]] == @method_cells[ranked[rank]] { return none }
  }

  ranked
}

// Returns the number of cells in a row.
pub fn Grid.row_size(self) -> Size {
  if @axes.last() is some(axis) { axis.groups.size } else { 1 }
}

// Moves on to the next row's groups, which are those of every position but the last.
pub fn Grid.advance(self, edit groups: [u32]) {
  spec bases = bases_of(@axes)
  spec row = number_of(bases, old groups, (old groups).size)
  spec next = row + row_size_of(@axes)
  claim if @is_row(row, old groups) and next < total(bases, 0) { @is_row(next, groups) }

  for position in reverse 0..groups.size {
    invariant if @is_row(row, old groups) {
      next == number_of(bases, old groups, position) + total(bases, position)
    }

    groups[position] += 1
    if groups[position] < @axes[position].groups.size {
      proof digits.zeros_add_nothing(bases, old groups, groups, position, position)
      proof digits.zeros_add_nothing(bases, groups, groups, position + 1, groups.size)
      return
    }

    groups[position] = 0
  }
}

// Returns a bit for each cell of the block that starts at this column.
pub fn Grid.whole_block(self, column: Size) -> u64 {
  proved require column < row_size_of(@axes)
  claim every lane in 0..64 {
    has_bit(result, lane) == (lane < block_size and column + lane < row_size_of(@axes))
  }

  (u64(1) << min(block_size, @row_size() - column)) - 1
}

// Returns a bit for each cell in a block that has more methods than its like in a block above it.
pub inline fn Grid.gains(self, block: Size, above: Size) -> u64 {
  claim every lane in 0..block_size {
    has_bit(result, lane) == (@count_in(block + lane) != @count_in(above + lane))
  }

  own = @counts[block..block + block_size]
  other = @counts[above..above + block_size]
  masks.bitmask_x32(lane => own[lane] != other[lane])
}
