// Proposes the signatures that settle the ties.

part of tables

// A few signatures can need a vast number of proposals, so there's a limit even by default.
const default_max_proposals = 10_000

// Returns the fewest signatures that leave no call ambiguous once they've all been added. There's
// only one such set.
pub fn Table.proposals(self, max_proposals: Size = default_max_proposals) -> List<Proposal>
    fails ProposalError {
  // With the proposals, the signatures are still valid, the table still fits, and no call ties.
  claim if succeeds {
    all = @signatures + result.map(proposal => proposal.signature)
    are_signatures(@hierarchy, @arity(), all)
      and not needs_more_cells(@hierarchy, @arity(), all, @max_cells())
      and is_settled(@hierarchy, @arity(), all)
  }

  claim if succeeds {
    every proposal in result {
      is_needed(@hierarchy, @arity(), @signatures, proposal.signature)
    }
  }

  // It keeps within max_proposals, and only fails if nothing could settle the ties within a limit.
  claim if succeeds { result.size <= max_proposals }
  claim if fails :too_many(_) {
    needed.needs_more_signatures(@hierarchy, @arity(), @signatures, max_proposals)
  }

  claim if fails :too_large(_) {
    needed.outgrows(@hierarchy, @arity(), @signatures, @max_cells())
  }

  claim if succeeds {
    every proposal in result {
      search_finds(@hierarchy, @signatures, proposal.signature, proposal.replaces)
    }
  }

  ties = @core.kept_ties() else {
    proof ambiguous_calls_have_cells(self)
    proof bases.no_cell_is_spare(@core.basis, @core.grid.axes, @max_cells())
    return []
  }

  arity = @arity()
  var outline = ties.outline else Outline.whole(@lineage, arity, @signatures, @hierarchy).0
  settled = settling.settle(
    outline.skeleton,
    arity,
    take outline.nodes,
    @core.max_cells(),
    max_proposals,
    outline.basis,
  )
  spec all = settled.basis.signatures
  proof index_splits(all.size, 0, arity)
  count = settled.nodes.size / arity - @signatures.size
  var found = List<Proposal>()
  found.reserve_exact(count)
  for number in 0..count {
    invariant found.size == number
    invariant every at, proposal in found {
      proposal.signature == all[@signatures.size + at]
        and search_finds(@hierarchy, @signatures, proposal.signature, proposal.replaces)
    }

    nodes = settled.nodes.chunk(@signatures.size + number, arity)
    signature = per_position(arity, at => kind_at(outline.skeleton.kinds[nodes[at]]))
    prove settled.basis.is_reduced(all[@signatures.size + number], nodes)
    found.push(@proposal_of(signature))
  }

  prove @signatures + found.map(proposal => proposal.signature) == all
  found
}

inline fn Table.proposal_of(self, take signature: List<Kind>) -> Proposal {
  claim result.signature == signature
  claim search_finds(@hierarchy, @signatures, signature, result.replaces)

  cell = @core.cell_of(signature) catch _ { panic("a proposal is a valid call") }
  proof bases.search_agrees(@core.basis, @core.grid, cell, signature)
  Proposal { replaces: @core.answer_in(cell), signature }
}

// Returns a signature that settles this one call, or none if the call isn't ambiguous. It's always
// among the `proposals`, and is quick to find however many of those there are.
pub fn Table.proposal_for(self, arguments: [Kind]) -> List<Kind>? fails CallError {
  claim succeeds == is_call(@hierarchy, @arity(), arguments)
  claim if succeeds {
    (result is not none) == is_ambiguous(@hierarchy, @signatures, arguments)
  }

  claim if succeeds and result is some(proposed) {
    would_win(@hierarchy, @signatures, arguments, proposed)
  }

  // Every way to settle all the ties has this signature, so `proposals` does.
  claim if succeeds and result is some(proposed) {
    is_needed(@hierarchy, @arity(), @signatures, proposed)
  }

  var cell = @core.cell_of(arguments)
  proof bases.search_agrees(@core.basis, @core.grid, cell, arguments)
  :ambiguous(tied) = @core.answer_in(cell) else return none

  proof bases.same_methods_apply(@core.basis, @core.grid, cell, arguments)
  spec first_cell = cell
  var signature = copy arguments
  for position in 0..arguments.size {
    var ruled_out = Set<Size>()
    while @parent_with_tie(signature, cell, position, tied, edit ruled_out) is some(parent) {
      invariant @is_raised(signature, arguments, position) and @has_tie_in(signature, cell, tied)

      // The same methods apply at each step, so a group that was ruled out stays so.
      invariant @lose_methods(signature, position, ruled_out)
      decreases signature[position].index

      proof needed.parent_stands_for_call(
        @hierarchy, @signatures, signature, arguments, position, parent,
      )
      signature[position] = parent
      cell = @core.cell_of(signature)
      proof same_methods_have_same_tie(self, signature, cell, first_cell, tied)
    }
  }

  proof needed.every_top_is_needed(@hierarchy, @arity(), @signatures, signature)
  signature
}

// Returns the first parent that could replace one of a call's kinds and leave it the same tie. A
// long tie is slow to work out, so `ruled_out` remembers the groups that were found not to have it.
fn Table.parent_with_tie(
  self,
  call: [Kind],
  cell: Size,
  position: Size,
  tied: [Size],
  edit ruled_out: Set<Size>,
) -> Kind? {
  proved require position < call.size and @has_tie_in(call, cell, tied)
  proved require @lose_methods(call, position, ruled_out)
  claim @lose_methods(call, position, ruled_out)
  claim if result is some(parent) {
    @hierarchy.parents(call[position]).has(parent)
      and keeps_methods(@hierarchy, @signatures, call, position, parent)
  } else {
    every parent in @hierarchy.parents(call[position]) {
      not keeps_methods(@hierarchy, @signatures, call, position, parent)
    }
  }

  stride = @core.fields()[position].stride
  group = @group_of(position, call[position])
  spec parents = @hierarchy.parents(call[position])
  parent_count = @lineage.parent_count(call[position])
  for at in 0..parent_count {
    invariant @lose_methods(call, position, ruled_out)
    invariant every done in 0..at {
      not keeps_methods(@hierarchy, @signatures, call, position, parents[done])
    }

    parent = @lineage.parent(call[position], at)
    prove parent == parents[at]
    parent_group = @group_of(position, parent)
    if ruled_out.has(parent_group) { continue }
    above = cell + (parent_group - group) * stride
    prove above == @core.grid.with_group(cell, position, @group_at(position, parent))
    proof bases.raised_call_has_cell(@core.basis, @core.grid, cell, call, position, parent)
    if above == cell or @has_tie(above, tied, proof_only(cell)) { return parent }

    // Other answers are quick to read, and nothing follows the last parent.
    proof whole_group_loses_methods(self, call, position, parent)
    if at + 1 < parent_count and @core.outcome_in(above) is :ambiguous {
      ruled_out.add(parent_group)
    }
  }

  none
}

// Whether a cell has the same tie as the cell `below`.
fn Table.has_tie(self, cell: Size, tied: [Size], below: ProofOnly<Size>) -> Bool {
  spec grid = @core.grid
  proved require cell < grid.cell_count
    and below < grid.cell_count
    and grid.has_all_methods_of(below, cell)
  proved require grid.is_ambiguous(below) and grid.is_tie(below, tied)
  claim result == grid.has_all_methods_of(cell, below)

  answer = @core.answer_in(cell)
  proof bases.only_repeats_share_cells(@core.basis, grid)
  proof grids.same_tie_is_same_methods(grid, below, tied, cell, answer)
  answer is :ambiguous(own) and own == tied
}
