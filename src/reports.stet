// Reports the cells in which methods tie, and proposes the signatures that settle them.

part of tables

const default_max_proposals = 10_000

// Returns true if any call is ambiguous. It's much cheaper than listing the cells.
pub fn Table.has_ambiguities(self) -> Bool { @details.ties is not none }

// Returns each ambiguous cell once, in ascending order of their groups.
pub fn Table.ambiguities(self) -> List<Ambiguity> {
  ties = @details.ties else return []
  fields = @details.layout.fields
  last = fields.size - 1
  row_size = fields[last].group_count
  tied_cells = @tied_cells()

  var found = List<Ambiguity>(), groups = List.filled(fields.size, Size(0)), row: Size = 0
  found.reserve_exact(tied_cells.sum(word => word.count_ones()))
  bits.for_each(tied_cells, cell => {
    if cell >= row + row_size {
      for position, field in fields { groups[position] = cell / field.stride % field.group_count }
      row = cell - groups[last]
    }

    groups[last] = cell - row
    example = List.filled_by(fields.size, at => @hierarchy.at(ties.first_kinds[at][groups[at]]))
    found.push(Ambiguity { groups: copy groups, example, tied: @tied_in(cell) })
  })

  found
}

// Returns the set of the ambiguous cells.
simd fn Table.tied_cells(self) -> List<u64> {
  var tied = bits.empty(@cell_count())
  last_untied = @signatures.size + missing_cell
  var start: Size = 0
  if @details.high_entries.is_empty() {
    narrow = u16(last_untied)
    while start + 64 <= @cell_count() {
      block = @entries[start..start + 64]
      tied[start / 64] = masks.bitmask_x64(lane => block[lane] > narrow)
      start += 64
    }
  }

  for cell in start..@cell_count() {
    tied[cell / 64] |= u64(@entry(cell) > last_untied) << (cell % 64)
  }

  tied
}

// Returns the fewest signatures that leave no call ambiguous once they've all been added. There's
// only one such set.
pub fn Table.proposals(self, max_proposals: Size = default_max_proposals) -> List<Proposal>
    fails ProposalError {
  if not @has_ambiguities() { return [] }

  arity = @arity()
  (reduced, placement) = skeleton.reduce(@hierarchy, @signatures)
  nodes = placement.nodes_of(@signatures, arity)
  proposed = settling.settle(reduced, arity, nodes, @details.max_cells, max_proposals)
  List.filled_by(proposed.size / arity, number => {
    signature = proposed.chunk(number, arity).map(node => @hierarchy.at(reduced.kinds[node]))
    replaces = @answer_in(@cell_of(signature))
    Proposal { signature, replaces }
  })
}

// Returns a signature that settles this one call, or none if the call isn't ambiguous. It's always
// among the `proposals`, and is quick to find however many of those there are.
pub fn Table.proposal_for(self, arguments: [Kind]) -> List<Kind>? fails CallError {
  check_call(@hierarchy, @arity(), arguments)
  :ambiguous(tied) = @answer_in(@cell_of(arguments)) else return none

  var signature = copy arguments
  for position in 0..signature.size {
    while @parent_with_tie(signature, position, tied) is some(parent) {
      decreases signature[position].index

      signature[position] = parent
    }
  }

  signature
}

// Returns the first parent that could replace one of a call's kinds and leave it the same tie.
fn Table.parent_with_tie(self, call: [Kind], position: Size, tied: [Size]) -> Kind? {
  cell = @cell_of(call)
  stride = @details.layout.fields[position].stride
  group = @group_of(position, call[position])
  for parent in @hierarchy.parents(call[position]) {
    above = cell + (@group_of(position, parent) - group) * stride
    if above == cell or @has_tie(above, tied) { return parent }
  }

  none
}

fn Table.has_tie(self, cell: Size, tied: [Size]) -> Bool {
  @answer_in(cell) is :ambiguous(own) and own == tied
}
