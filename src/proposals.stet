// Proposes the signatures that leave no call ambiguous.
//
// Take an ambiguous call, and make it more general for as long as the same methods apply. Only a
// method with exactly the signature that you end on can settle it, since a more specific one
// wouldn't apply to it, and a more general one wouldn't beat all the others. With multiple parents,
// adding those signatures can make new ties further down, so this repeats until there are none.

part of tables

// Each round builds a table with all the proposals so far, which takes memory by the square of
// their number. This many take about 12 MB.
const default_max_proposals = 10_000

pub data Proposal {
  signature: List<Kind>,
  // What the calls that this signature would take over get today. That's usually a tie, for you to
  // decide. If it's a method, another proposal would tie with that method here, and giving this
  // signature that method's body keeps those calls as they are.
  replaces: Answer,
}

pub type ProposalError =
  // There would be more than this many proposals.
  | too_many(Size)
  // With the proposals, the table would need at least this many cells, and more than its limit.
  | too_large(TooLarge)

ProposalError is Shown {
  fn text(self) -> Text {
    match self {
      :too_many(limit) => "settling every tie takes more signatures than max_proposals, {limit}"
      :too_large(size) => "with the proposed signatures, {size}"
    }
  }
}

// Returns the fewest signatures that leave no call ambiguous once they've all been added. There's
// only one such set.
pub fn Table.proposals(self, max_proposals: Size = default_max_proposals) -> List<Proposal>
    fails ProposalError {
  var signatures = copy @signatures
  var needed = @needed_signatures(max_proposals) else fail :too_many(max_proposals)
  while not needed.is_empty() {
    signatures.append(needed)
    extended = Table.build(@hierarchy, @arity(), signatures, @max_cells) catch problem {
      :too_large(size) = problem else panic("a proposal is a valid signature, and a new one")
      fail :too_large(size)
    }

    room = max_proposals - (signatures.size - @signatures.size)
    needed = extended.needed_signatures(room) else fail :too_many(max_proposals)
  }

  proposed = signatures[@signatures.size..]
  proposed.map(signature => Proposal { signature, replaces: @answer_in(cell_of(@axes, signature)) })
}

// Returns a signature that settles this one call, or none if the call isn't ambiguous. It's always
// among the `proposals`, and is quick to find however many of those there are.
pub fn Table.proposal_for(self, arguments: [Kind]) -> List<Kind>? fails CallError {
  check_call(@hierarchy, @arity(), arguments)
  cell = cell_of(@axes, arguments)
  if @cells[cell] != ambiguous_cell { return none }

  applicable = applicable_in(@axes, @signatures.size, cell)
  var signature = copy arguments
  for position, axis in @axes {
    while axis.parent_accepted_by(applicable, @hierarchy, signature[position]) is some(parent) {
      signature[position] = parent
    }
  }

  signature
}

// Returns the ambiguous calls that lose a method if any of their kinds is replaced by a parent, or
// none if there are more than `room`.
fn Table.needed_signatures(self, room: Size) -> List<List<Kind>>? {
  tops = @axes.map(axis => axis.tops(@hierarchy))
  var needed = List<List<Kind>>()
  for cell, stored in @cells {
    if stored != ambiguous_cell { continue }
    applicable = applicable_in(@axes, @signatures.size, cell)
    groups = groups_in(@axes, cell)
    choices = List.filled_by(@arity(), position => {
      axis = @axes[position]
      candidates = tops[position][groups[position]]
      candidates.filter(kind => axis.parent_accepted_by(applicable, @hierarchy, kind) is none)
    })

    needed.append(try combinations(choices, room - needed.size))
  }

  needed
}

// Returns each way to pick one kind from every list, or none if there are more than `room`.
fn combinations(choices: [List<Kind>], room: Size) -> List<List<Kind>>? {
  if choices.any(kinds => kinds.is_empty()) { return [] }
  if room == 0 { return none }

  var picks: List<List<Kind>> = [[]]
  for kinds in choices {
    if kinds.size > room / picks.size { return none }
    picks = picks.flat_map(pick => kinds.map(kind => pick + [kind]))
  }

  picks
}
