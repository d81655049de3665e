// Reports the cells in which methods tie, and proposes the signatures that settle them.

part of tables

// A few signatures can need a vast number of proposals, so there's a limit even by default.
const default_max_proposals = 10_000

// Returns true if any call is ambiguous. It's much cheaper than listing the cells.
pub fn Table.has_ambiguities(self) -> Bool {
  claim result != is_settled(@hierarchy, @arity(), @signatures)

  proof ambiguous_calls_have_cells(self)
  proof ambiguous_cells_have_calls(self)

  @core.has_ties()
}

// Returns the number of ambiguous cells, without making their reports.
pub fn Table.ambiguity_count(self) -> Size { @core.tie_count() }

// Returns each ambiguous cell once, in ascending order of their groups. It stops after the first
// `max_reports`, and does no work for the rest.
pub fn Table.ambiguities(self, max_reports: Size = Size.largest()) -> List<Ambiguity> {
  claim result.size == min(max_reports, @ambiguity_count())

  // A report's place in the list doesn't depend on the limit.
  claim every number, ambiguity in result { @is_report_at(number, ambiguity) }

  // No other cell is reported.
  claim every ambiguity in result { @is_report_of(ambiguity.example, ambiguity) }

  // Unless the limit cuts the list short, every ambiguous call is in a cell that's reported.
  claim every call: List<Kind> {
    if max_reports >= @ambiguity_count()
        and is_call(@hierarchy, @arity(), call)
        and is_ambiguous(@hierarchy, @signatures, call) {
      any ambiguity in result { @is_report_of(call, ambiguity) }
    }
  }

  // The reports are in order, so no two are of the same cell.
  claim every later in 0..result.size {
    every earlier in 0..later {
      search.comes_before(result[earlier].groups, result[later].groups)
    }
  }

  found = @core.ambiguities(max_reports)
  proof reports_are_right(self, found)
  found
}

// Returns the fewest signatures that leave no call ambiguous once they've all been added. There's
// only one such set.
pub fn Table.proposals(self, max_proposals: Size = default_max_proposals) -> List<Proposal>
    fails ProposalError {
  // With the proposals, the signatures are still valid, the table still fits, and no call ties.
  claim if succeeds {
    all = @signatures + result.map(proposal => proposal.signature)
    are_signatures(@hierarchy, @arity(), all)
      and not needs_more_cells(@hierarchy, @arity(), all, @max_cells())
      and is_settled(@hierarchy, @arity(), all)
  }

  claim if succeeds {
    every proposal in result {
      is_needed(@hierarchy, @arity(), @signatures, proposal.signature)
    }
  }

  // It keeps within max_proposals, and only fails if nothing could settle the ties within a limit.
  claim if succeeds { result.size <= max_proposals }
  claim if fails :too_many(_) {
    needed.needs_more_signatures(@hierarchy, @arity(), @signatures, max_proposals)
  }

  claim if fails :too_large(_) {
    needed.outgrows(@hierarchy, @arity(), @signatures, @max_cells())
  }

  claim if succeeds {
    every proposal in result {
      search_finds(@hierarchy, @signatures, proposal.signature, proposal.replaces)
    }
  }

  @core.proposals(@lineage, @signatures, max_proposals)
}

// Returns a signature that settles this one call, or none if the call isn't ambiguous. It's always
// among the `proposals`, and is quick to find however many of those there are.
pub fn Table.proposal_for(self, arguments: [Kind]) -> List<Kind>? fails CallError {
  claim succeeds == is_call(@hierarchy, @arity(), arguments)
  claim if succeeds {
    (result is not none) == is_ambiguous(@hierarchy, @signatures, arguments)
  }

  claim if succeeds and result is some(proposed) {
    would_win(@hierarchy, @signatures, arguments, proposed)
  }

  // Every way to settle all the ties has this signature, so `proposals` does.
  claim if succeeds and result is some(proposed) {
    is_needed(@hierarchy, @arity(), @signatures, proposed)
  }

  var cell = @core.cell_of(arguments)
  proof bases.search_agrees(@core.basis, @core.grid, cell, arguments)
  :ambiguous(tied) = @core.answer_in(cell) else return none

  proof bases.same_methods_apply(@core.basis, @core.grid, cell, arguments)
  spec first_cell = cell
  var signature = copy arguments
  for position in 0..arguments.size {
    var ruled_out = Set<Size>()
    while @parent_with_tie(signature, cell, position, tied, edit ruled_out) is some(parent) {
      invariant @is_raised(signature, arguments, position) and @has_tie_in(signature, cell, tied)

      // The same methods apply at each step, so a group that was ruled out stays so.
      invariant @lose_methods(signature, position, ruled_out)
      decreases signature[position].index

      proof needed.parent_stands_for_call(
        @hierarchy, @signatures, signature, arguments, position, parent,
      )
      signature[position] = parent
      cell = @core.cell_of(signature)
      proof same_methods_have_same_tie(self, signature, cell, first_cell, tied)
    }
  }

  proof needed.every_top_is_needed(@hierarchy, @arity(), @signatures, signature)
  signature
}

// Returns the first parent that could replace one of a call's kinds and leave it the same tie. A
// long tie is slow to work out, so `ruled_out` remembers the groups that were found not to have it.
fn Table.parent_with_tie(
  self,
  call: [Kind],
  cell: Size,
  position: Size,
  tied: [Size],
  edit ruled_out: Set<Size>,
) -> Kind? {
  proved require position < call.size and @has_tie_in(call, cell, tied)
  proved require @lose_methods(call, position, ruled_out)
  claim @lose_methods(call, position, ruled_out)
  claim if result is some(parent) {
    @hierarchy.parents(call[position]).has(parent)
      and keeps_methods(@hierarchy, @signatures, call, position, parent)
  } else {
    every parent in @hierarchy.parents(call[position]) {
      not keeps_methods(@hierarchy, @signatures, call, position, parent)
    }
  }

  stride = @core.fields()[position].stride
  group = @group_of(position, call[position])
  spec parents = @hierarchy.parents(call[position])
  parent_count = @lineage.parent_count(call[position])
  for at in 0..parent_count {
    invariant @lose_methods(call, position, ruled_out)
    invariant every done in 0..at {
      not keeps_methods(@hierarchy, @signatures, call, position, parents[done])
    }

    parent = @lineage.parent(call[position], at)
    prove parent == parents[at]
    parent_group = @group_of(position, parent)
    if ruled_out.has(parent_group) { continue }
    above = cell + (parent_group - group) * stride
    prove above == @core.grid.with_group(cell, position, @group_at(position, parent))
    proof bases.raised_call_has_cell(@core.basis, @core.grid, cell, call, position, parent)
    if above == cell or @has_tie(above, tied, proof_only(cell)) { return parent }

    // Other answers are quick to read, and nothing follows the last parent.
    proof whole_group_loses_methods(self, call, position, parent)
    if at + 1 < parent_count and @core.outcome_in(above) is :ambiguous {
      ruled_out.add(parent_group)
    }
  }

  none
}

// Whether a cell has the same tie as the cell `below`.
fn Table.has_tie(self, cell: Size, tied: [Size], below: ProofOnly<Size>) -> Bool {
  spec grid = @core.grid
  proved require cell < grid.cell_count
    and below < grid.cell_count
    and grid.has_all_methods_of(below, cell)
  proved require grid.is_ambiguous(below) and grid.is_tie(below, tied)
  claim result == grid.has_all_methods_of(cell, below)

  answer = @core.answer_in(cell)
  proof bases.only_repeats_share_cells(@core.basis, grid)
  proof grids.same_tie_is_same_methods(grid, below, tied, cell, answer)
  answer is :ambiguous(own) and own == tied
}

// Whether the call is in the report's cell, and a direct search finds the tie that it lists.
pub spec fn Table.is_report_of(self, call: [Kind], ambiguity: Ambiguity) -> Bool {
  is_call(@hierarchy, @arity(), call)
    and ambiguity.groups.size == call.size
    and (every at in 0..call.size { ambiguity.groups[at] == @group_at(at, call[at]) })
    and search_finds(@hierarchy, @signatures, call, :ambiguous(ambiguity.tied))
}
