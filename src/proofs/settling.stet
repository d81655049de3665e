// Why a round lists each of a grid's topmost calls once. Nothing here is compiled.

part of settling

// Whether each of these groups would change the cell's count at this position.
spec fn loses_methods(grid: Grid, cell: Int, at: Int, groups: [u32]) -> Bool {
  every group in groups {
    grid.count_in(grid.with_group(cell, at, group)) != grid.count_in(cell)
  }
}

// The node is in the cell's group, and each of its parents would lose a method there.
spec fn is_choice(grid: Grid, cell: Int, at: Int, node: Int) -> Bool {
  grid.axes.get(at) is some(axis)
    and 0 <= node < axis.group_of_node.size
    and axis.group_at(node) == grid.group_in(cell, at)
    and every parent in axis.skeleton.parents_of(node) {
      grid.count_in(grid.with_group(cell, at, axis.group_at(parent))) != grid.count_in(cell)
    }
}

spec fn has_choice_before(grid: Grid, cell: Int, at: Int, end: Int) -> Bool {
  grid.axes.get(at) is some(axis)
    and any number, top in axis.tops { number < end and is_choice(grid, cell, at, top.node) }
}

spec fn has_choice(grid: Grid, cell: Int, at: Int) -> Bool {
  grid.axes.get(at) is some(axis) and has_choice_before(grid, cell, at, axis.tops.size)
}

spec fn may_have_choice(grid: Grid, cell: Int, at: Int) -> Bool {
  is_in_crowd(grid, cell, at) or has_choice(grid, cell, at)
}

// Some method applies in the cell, and it's no method's signature.
spec fn is_open_cell(grid: Grid, cell: Int) -> Bool {
  0 <= cell < grid.cell_count
    and grid.count_in(cell) > 0
    and not bits.holds(grid.signature_cells, cell)
}

// Only a crowded group could keep the cell from having a topmost call.
spec fn is_candidate(grid: Grid, cell: Int) -> Bool {
  is_open_cell(grid, cell) and every at in 0..grid.axes.size { may_have_choice(grid, cell, at) }
}

spec fn are_candidates(grid: Grid, block: Int, end: Int, found: u64) -> Bool {
  (every lane in 0..64 {
    if has_bit(found, lane) { block + lane < end }
  }) and every cell in block..end { has_bit(found, cell - block) == is_candidate(grid, cell) }
}

spec fn is_proposal(grid: Grid, cell: Int, call: [u32]) -> Bool {
  is_open_cell(grid, cell)
    and call.size == grid.axes.size
    and every at, node in call { is_choice(grid, cell, at, node) }
}

spec fn are_different(calls: [List<u32>]) -> Bool {
  every later in 0..calls.size {
    every earlier in 0..later { calls[earlier] != calls[later] }
  }
}

spec fn are_proposals(grid: Grid, calls: [List<u32>], end: Int) -> Bool {
  are_different(calls) and every call in calls {
    any cell in 0..end { is_proposal(grid, cell, call) }
  }
}

spec fn are_all_proposals(grid: Grid, calls: [List<u32>], end: Int) -> Bool {
  are_proposals(grid, calls, end) and every cell in 0..end {
    every call: List<u32> {
      if is_proposal(grid, cell, call) { calls.has(call) }
    }
  }
}

// The round has added to `given` just the proposals of the cells before `end`.
spec fn Round.has_proposed(self, grid: Grid, end: Int, given: [u32], limit: Int) -> Bool {
  are_all_proposals(grid, @added, end)
    and @crowds.are_for(grid)
    and @room + @added.size == limit
    and given.is_prefix_of(@nodes)
    and @nodes.size == (grid.method_cells.size + @added.size) * grid.axes.size
    and every at, call in @added {
      row_of(@nodes, grid.axes.size, grid.method_cells.size + at) == call
    }
}

// There may be far more calls than a list could hold.
spec data Calls { all: List<List<u32>> }

spec fn is_too_many(grid: Grid, calls: Calls, limit: Int) -> Bool {
  calls.all.size > limit and are_proposals(grid, calls.all, grid.cell_count)
}

spec fn has_too_many(grid: Grid, limit: Int) -> Bool {
  any calls: Calls { is_too_many(grid, calls, limit) }
}

// A block's cell has a bit just if it may have a choice at each position from `start` on, apart
// from the last.
spec fn are_open(grid: Grid, block: Int, end: Int, open: u64, start: Int) -> Bool {
  (every lane in 0..64 {
    if has_bit(open, lane) { block + lane < end }
  })
    and every cell in block..end {
      has_bit(open, cell - block)
        == every at in start..grid.axes.size - 1 { may_have_choice(grid, cell, at) }
    }
}

// These are the choices among the tops before `end`, in order.
spec fn lists_choices(grid: Grid, cell: Int, at: Int, nodes: [u32], end: Int) -> Bool {
  grid.axes.get(at) is some(axis)
    and is_ascending(nodes)
    and (every node in nodes {
      is_choice(grid, cell, at, node)
        and any number, top in axis.tops { number < end and top.node == node }
    })
    and every number, top in axis.tops {
      if number < end and is_choice(grid, cell, at, top.node) { nodes.has(top.node) }
    }
}

spec fn lists_all_choices(grid: Grid, cell: Int, at: Int, nodes: [u32]) -> Bool {
  grid.axes.get(at) is some(axis) and lists_choices(grid, cell, at, nodes, axis.tops.size)
}

spec fn are_starts(choices: [u32], starts: [Size]) -> Bool {
  starts.size > 0
    and starts[0] == 0
    and starts[starts.size - 1] == choices.size
    and every at in 0..starts.size - 1 { starts[at] <= starts[at + 1] <= choices.size }
}

spec fn choices_at(choices: [u32], starts: [Size], at: Int) -> [u32] {
  if 0 <= at < starts.size - 1 and starts[at] <= starts[at + 1] <= choices.size {
    choices[starts[at]..starts[at + 1]]
  } else {
    []
  }
}

spec fn are_choices(grid: Grid, cell: Int, choices: [u32], starts: [Size]) -> Bool {
  are_starts(choices, starts)
    and starts.size <= grid.axes.size + 1
    and every at in 0..starts.size - 1 {
      lists_all_choices(grid, cell, at, choices_at(choices, starts, at))
    }
}

spec fn counts_of(starts: [Size]) -> [Int] {
  opaque

  claim result.size == max(starts.size - 1, 0)
    and every at, count in result { count == starts[at + 1] - starts[at] }

  range_list(0, max(starts.size - 1, 0)).map(at => starts[at + 1] - starts[at])
}

// The call whose choice at each position is one of this number's digits.
spec fn combination(choices: [u32], starts: [Size], number: Int) -> List<u32> {
  opaque

  claim result.size == max(starts.size - 1, 0)
  claim every at, node in result {
    node == (choices_at(choices, starts, at).get(digit(counts_of(starts), number, at)) else 0)
  }

  range_list(0, max(starts.size - 1, 0))
    .map(at => choices_at(choices, starts, at).get(digit(counts_of(starts), number, at)) else 0)
}

spec fn combinations(choices: [u32], starts: [Size]) -> [List<u32>] {
  opaque

  claim result.size == total(counts_of(starts), 0)
  claim every number, call in result { call == combination(choices, starts, number) }

  range_list(0, total(counts_of(starts), 0)).map(number => combination(choices, starts, number))
}

proof fn group_is_in_axis(grid: Grid, cell: Int, at: Int) {
  require grid.is_valid() and 0 <= at < grid.axes.size and 0 <= cell < grid.cell_count
  claim grid.group_in(cell, at) < grid.axes[at].groups.size
  claim grid.axes[at].has_groups() and grid.axes[at].has_tops() and grid.axes[at].has_chains()

  digits.total_is_positive(bases_of(grid.axes), 0)
}

proof fn top_has_node_parents(grid: Grid, cell: Int, at: Int, number: Int) {
  require grid.is_valid() and 0 <= at < grid.axes.size and 0 <= cell < grid.cell_count
  require grid.axes[at].group_of_top(number) == grid.group_in(cell, at)
  claim loses_methods(grid, cell, at, grid.axes[at].parents_of(grid.axes[at].tops[number]))
    == is_choice(grid, cell, at, grid.axes[at].tops[number].node)

  prove grid.axes[at].has_parents(grid.axes[at].tops[number])
}

// A parent in the same group would leave the count as it is, so only a top can be a choice.
proof fn choice_is_a_top(grid: Grid, cell: Int, at: Int, node: Int) {
  require grid.is_valid() and 0 <= cell < grid.cell_count and is_choice(grid, cell, at, node)
  claim any top in grid.axes[at].tops { top.node == node }

  prove not grid.axes[at].has_parent_in(node, grid.axes[at].group_at(node))
}

proof fn proposal_has_choices(grid: Grid, cell: Int, call: [u32]) {
  require grid.is_valid() and is_proposal(grid, cell, call)
  claim every at in 0..grid.axes.size { has_choice(grid, cell, at) } by {
    choice_is_a_top(grid, cell, at, call[at])
  }
}

proof fn closed_cells_are_skipped(
  grid: Grid,
  round: Round,
  block: Int,
  end: Int,
  open: u64,
  start: Int,
  next: Int,
  given: [u32],
  limit: Int,
) {
  require grid.is_valid()
    and are_candidates(grid, block, end, open)
    and 0 <= block <= start <= next <= end
  require round.has_proposed(grid, start, given, limit)
    and every cell in start..next { not has_bit(open, cell - block) }
  claim round.has_proposed(grid, next, given, limit)

  prove every cell in start..next {
    every call: List<u32> { not is_proposal(grid, cell, call) }
  } by {
    proposal_has_choices(grid, cell, call)
  }
}

proof fn picks_are_a_combination(choices: [u32], starts: [Size], call: List<u32>) {
  require are_starts(choices, starts)
    and call.size == starts.size - 1
    and digits.are_positive(counts_of(starts))
  require every at, node in call {
    choices_at(choices, starts, at).has(node) and choices_at(choices, starts, at).size <= 1 << 32
  }

  claim combinations(choices, starts).has(call)

  counts = counts_of(starts)
  picks =
    range_list(0, call.size).map(at => u32(choices_at(choices, starts, at).find(call[at]) else 0))
  digits.total_is_positive(counts, 0)
  prove every at, pick in picks {
    pick < counts[at] and choices_at(choices, starts, at)[pick] == call[at]
  }

  digits.number_has_digits(counts, picks, call.size)
  prove combinations(choices, starts)[digits.number_of(counts, picks, call.size)] == call
}

proof fn combinations_are_the_proposals(grid: Grid, cell: Int, choices: [u32], starts: [Size]) {
  spec calls = combinations(choices, starts)
  spec counts = counts_of(starts)

  require grid.is_valid()
    and is_open_cell(grid, cell)
    and every at in 0..grid.axes.size { has_choice(grid, cell, at) }
  require starts.size == grid.axes.size + 1 and are_choices(grid, cell, choices, starts)

  claim digits.are_positive(counts) and are_different(calls)
  claim every call in calls { is_proposal(grid, cell, call) }
  claim every call: List<u32> {
    if is_proposal(grid, cell, call) { calls.has(call) }
  }

  prove every at, count in counts {
    0 < count <= 1 << 32 and choices_at(choices, starts, at).size == count
  } by {
    pigeonhole_in_range(choices_at(choices, starts, at), node => Int(node), 0, 1 << 32)
  }

  prove every number, call in calls {
    every at, node in call { is_choice(grid, cell, at, node) }
  } by {
    prove node == choices_at(choices, starts, at)[digit(counts, number, at)]
  }

  prove every later in 0..calls.size {
    every earlier in 0..later { calls[earlier] != calls[later] }
  } by {
    digits.digits_decide(counts, earlier, later)
  }

  prove every call: List<u32> {
    if is_proposal(grid, cell, call) { calls.has(call) }
  } by {
    prove every at, node in call { choices_at(choices, starts, at).has(node) } by {
      choice_is_a_top(grid, cell, at, node)
    }

    picks_are_a_combination(choices, starts, call)
  }
}

proof fn only_call_has_all_choices(choices: [u32], starts: [Size]) {
  spec counts = counts_of(starts)

  require are_starts(choices, starts) and digits.are_positive(counts) and total(counts, 0) == 1

  claim choices.size == starts.size - 1 and combinations(choices, starts)[0] == choices

  prove every at, count in counts { count == 1 } by { digits.total_only_grows(counts, at) }

  prove every at in 0..starts.size { starts[at] == at }
}

proof fn cell_adds_its_proposals(grid: Grid, cell: Int, added: [List<u32>], calls: [List<u32>]) {
  require grid.is_valid() and 0 <= cell < grid.cell_count and are_all_proposals(grid, added, cell)
  require are_different(calls) and every call in calls { is_proposal(grid, cell, call) }
  require every call: List<u32> {
    if is_proposal(grid, cell, call) { calls.has(call) }
  }

  claim are_all_proposals(grid, added + calls, cell + 1)
  claim are_proposals(grid, added + calls, grid.cell_count)

  prove every call in calls {
    every other in 0..cell { not is_proposal(grid, other, call) }
  } by {
    digits.digits_decide(bases_of(grid.axes), cell, other)
  }
}
