// Finds the signatures that leave no call ambiguous.
//
// Only a method with exactly its signature can settle a topmost tie, since a more specific one
// wouldn't apply to it, and a more general one wouldn't beat all the others. With multiple parents,
// adding those signatures can make new ties further down, so this repeats until there are none. A
// round only counts the methods in each cell, and doesn't build a table.

part choices, crowds, proofs/crowds, proofs/settling, proofs/topmost

import ./answers { ProposalError }
import ./axis as axes { Axis, Group, Top }
import ./basis as bases { Basis }
import ./bits
import ./digits { digit, total }
import ./grid as grids { Grid, bases_of, block_size, has_groups, row_size_of }
import ./kinds { Kind }
import ./needed {
  adds_only_needed, is_least_settling, is_topmost, keeps_methods, needs_more_signatures, outgrows,
}
import ./rows { row_of }
import ./search { are_distinct, is_ascending, needs_more_cells }
import ./skeleton { Skeleton }

pub data Settled { nodes: List<u32>, basis: ProofOnly<Basis> }

// Takes the methods' signatures as nodes, one signature after another, and adds the proposed ones.
// In each round they're in the order of their cells, and then of their kinds.
pub fn settle(
  skeleton: Skeleton,
  arity: Size,
  take nodes: List<u32>,
  max_cells: Size,
  max_proposals: Size,
  given: ProofOnly<Basis>,
) -> Settled fails ProposalError {
  require arity > 0
  proved require given.is_valid() and are_distinct(given.signatures)
  proved require identical(given.skeleton, skeleton)
    and given.arity == arity
    and given.nodes == nodes
  claim if succeeds {
    all = result.basis.signatures
    continues(result.basis, given, result.nodes)
      and is_least_settling(given.hierarchy, arity, given.signatures, all)
      and all.size <= given.signatures.size + max_proposals
      and not needs_more_cells(given.hierarchy, arity, all, max_cells)
  }

  claim if fails :too_many(_) {
    needs_more_signatures(given.hierarchy, arity, given.signatures, max_proposals)
  }

  claim if fails :too_large(_) {
    outgrows(given.hierarchy, arity, given.signatures, max_cells)
  }

  var round = Round {
    nodes,
    max_proposals,
    room: max_proposals,
    groups: List.filled(arity, u32(0)),
  }

  spec var basis: Basis = given
  loop {
    // Nothing needless has been added so far.
    invariant adds_only_needed(given.hierarchy, arity, given.signatures, basis.signatures)
    invariant continues(basis, given, round.nodes) and round.groups.size == arity
    invariant basis.signatures.size + round.room == given.signatures.size + max_proposals

    proof index_splits(basis.signatures.size, 0, arity)
    proof bases.nodes_are_in_skeleton(basis)
    method_count = round.nodes.size / arity
    counted = Grid.new(skeleton, arity, method_count, round.nodes, max_cells) catch size {
      proof bases.too_many_cells_are_needed(basis, max_cells)
      proof needed.needed_are_a_lower_bound(
        given.hierarchy, arity, given.signatures, basis.signatures, max_cells,
      )
      fail :too_large(size)
    }

    spec room = round.room
    round.propose_all(counted) catch problem {
      proof too_many_are_needed(basis, counted, given.signatures, room)
      fail problem
    }

    spec tops = kinds_of_all(basis, round.added)
    proof round_adds_the_tops(basis, counted, round)
    proof proposals_are_needed(basis, counted, given.signatures, Calls { all: round.added })
    spec next = Basis { ..basis, signatures: basis.signatures + tops, nodes: round.nodes }

    // Where the groups make trees, signatures meet in only one place, so no new ties can follow.
    is_last =
      round.nodes.size == method_count * arity or counted.axes.all(axis => axis.extras.is_empty())
    if is_last {
      proof last_round_settles(basis, counted, tops, max_cells)
      return Settled { nodes: take round.nodes, basis: proof_only(next) }
    }

    spec basis = next
  }
}

type Round {
  nodes: List<u32>,
  max_proposals: Size,
  // How many more signatures may be proposed.
  room: Size,
  // The groups of the cell that's being looked at.
  groups: List<u32>,
  // The nodes that a topmost call in that cell can have, and where each position's start.
  choices: List<u32> = [],
  choice_starts: List<Size> = [],
  crowds: Crowds = Crowds {},
  // The signatures that this round has added to `nodes`.
  added: ProofOnly<List<List<u32>>> = proof_only([]),
}

simd fn Round.propose_all(edit self, grid: Grid) fails ProposalError {
  proved require grid.is_valid() and grid.axes.size > 0 and @groups.size == grid.axes.size
  proved require @nodes.size == grid.method_cells.size * grid.axes.size
  claim if succeeds {
    @has_proposed(grid, grid.cell_count, old @nodes, old @room) and @groups.size == grid.axes.size
  }

  claim if fails { fails :too_many(_) and has_too_many(grid, old @room) }

  last = grid.axes.size - 1
  row_size = grid.row_size()
  var row: Size = 0
  @groups.fill(0)
  @crowds.met.clear()
  @added = proof_only([])
  proof digits.total_is_positive(bases_of(grid.axes), 0)
  proof digits.zeros_add_nothing(bases_of(grid.axes), @groups, @groups[..last], 0, last)
  while row < grid.cell_count {
    // Each topmost call in the earlier rows has been proposed once.
    invariant @has_proposed(grid, row, old @nodes, old @room)

    proof grids.row_has_groups(grid, row, @groups[..last])
    spec groups = @groups[..last]
    var column: Size = 0
    while column < row_size {
      invariant column <= row_size and @groups.size == last + 1 and @groups[..last] == groups
      invariant @has_proposed(grid, row + column, old @nodes, old @room)

      @propose_in_block(grid, row, column, proof_only(old @nodes), proof_only(old @room))
      column = min(column + block_size, row_size)
    }

    grid.advance(edit @groups[..last])
    row += row_size
  }
}

inline fn Round.propose_in_block(
  edit self,
  grid: Grid,
  row: Size,
  column: Size,
  given: ProofOnly<List<u32>>,
  limit: ProofOnly<Size>,
) fails ProposalError {
  spec block = row + column
  spec end = row + min(column + block_size, row_size_of(grid.axes))
  spec groups = (old @groups)[..grid.axes.size - 1]
  proved require grid.is_valid()
    and grid.axes.size > 0
    and @groups.size == grid.axes.size
    and grid.cell_count > 0
  proved require grid.is_row(row, groups)
    and column < row_size_of(grid.axes)
    and @has_proposed(grid, block, given, limit)
  claim if succeeds {
    @has_proposed(grid, end, given, limit)
      and @groups.size == grid.axes.size
      and @groups[..groups.size] == groups
  }

  claim if fails { fails :too_many(_) and has_too_many(grid, limit) }

  last = grid.axes.size - 1
  proof grids.row_has_groups(grid, row, groups)
  var open = candidates_in_block(grid, row, column, @groups)
  spec all_open = open
  spec var next: Int = block
  while open != 0 {
    // The cells before `next` have had their proposals, and the later candidates are still open.
    invariant block <= next <= end and @has_proposed(grid, next, given, limit)
    invariant every lane in 0..64 {
      has_bit(open, lane) == (has_bit(all_open, lane) and block + lane >= next)
    }

    lane = bits.take_first(edit open)
    cell = row + column + lane
    proof closed_cells_are_skipped(grid, self, block, end, all_open, next, cell, given, limit)
    @groups[last] = u32(column + lane)
    @propose_in(grid, cell, given, limit)
    spec next = cell + 1
  }

  proof closed_cells_are_skipped(grid, self, block, end, all_open, next, end, given, limit)
}

// Proposes each topmost call in a candidate cell, which may turn out to have none.
fn Round.propose_in(
  edit self,
  grid: Grid,
  cell: Size,
  given: ProofOnly<List<u32>>,
  limit: ProofOnly<Size>,
) fails ProposalError {
  proved require grid.is_valid()
    and has_groups(grid.axes, cell, @groups)
    and @has_proposed(grid, cell, given, limit)
  proved require is_candidate(grid, cell)
  claim if succeeds {
    @has_proposed(grid, cell + 1, given, limit) and @groups == old @groups
  }

  claim if fails { fails :too_many(_) and has_too_many(grid, limit) }

  if not @crowds.find_choices(grid, cell, @groups, edit @choices, edit @choice_starts) {
    prove every call: List<u32> { not is_proposal(grid, cell, call) } by {
      proposal_has_choices(grid, cell, call)
    }

    return
  }

  spec calls = combinations(@choices, @choice_starts)
  proof combinations_are_the_proposals(grid, cell, @choices, @choice_starts)
  proof cell_adds_its_proposals(grid, cell, @added, calls)
  call_count = count_calls(@choice_starts, @room) else fail :too_many(@max_proposals)

  @room -= call_count
  add_calls(
    edit @nodes,
    @choices,
    @choice_starts,
    call_count,
    proof_only(grid.method_cells.size + @added.size),
  )
  @added = proof_only(@added + calls)
}

// Returns the number of ways to pick a choice at every position, or none if that's over `room`.
inline fn count_calls(starts: [Size], room: Size) -> Size? {
  spec counts = counts_of(starts)
  proved require starts.size > 0 and digits.are_positive(counts)
  claim if result is some(count) {
    count == total(counts, 0) and count <= room
  } else {
    total(counts, 0) > room
  }

  var count: Size = 1
  for position in reverse 0..starts.size - 1 {
    invariant count == total(counts, position)

    proof digits.total_only_grows(counts, position)
    count = try Size.of(try count.checked_mul(starts[position + 1] - starts[position]))
  }

  if count <= room { count } else { none }
}

// Adds each of those ways as a row of `nodes`, which has `row_count` so far.
inline fn add_calls(
  edit nodes: List<u32>,
  choices: [u32],
  starts: [Size],
  call_count: Size,
  row_count: ProofOnly<Size>,
) {
  spec counts = counts_of(starts)
  spec arity = starts.size - 1
  spec calls = combinations(choices, starts)
  proved require are_starts(choices, starts)
    and digits.are_positive(counts)
    and call_count == total(counts, 0)
  proved require nodes.size == row_count * arity
  claim (old nodes).is_prefix_of(nodes) and nodes.size == (row_count + call_count) * arity
  claim every number, call in calls { row_of(nodes, arity, row_count + number) == call }

  if call_count == 1 {
    nodes.extend(choices)
    proof only_call_has_all_choices(choices, starts)
    proof rows.row_is_whole(nodes, arity, row_count + 1, row_count)
    return
  }

  for call in 0..call_count {
    invariant (old nodes).is_prefix_of(nodes) and nodes.size == (row_count + call) * arity
    invariant every done in 0..call { row_of(nodes, arity, row_count + done) == calls[done] }

    spec earlier = nodes
    var stride = call_count
    for position in 0..starts.size - 1 {
      invariant stride == total(counts, position) and nodes == earlier + calls[call][..position]

      count = starts[position + 1] - starts[position]
      proof digits.digit_is_remainder(counts, call, position)
      proof index_splits(total(counts, position + 1), 0, count)
      stride /= count
      prove calls[call][position] == choices[starts[position] + call / stride % count]
      nodes.push(choices[starts[position] + call / stride % count])
    }

    proof rows.first_rows_stay(earlier, nodes, arity, row_count + call)
    proof rows.row_is_whole(nodes, arity, row_count + call + 1, row_count + call)
  }
}
