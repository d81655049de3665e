// Proposes the signatures that leave no call ambiguous.
//
// Take an ambiguous call, and make it more general for as long as the same methods apply. Only a
// method with exactly the signature that you end on can settle it, since a more specific one
// wouldn't apply to it, and a more general one wouldn't beat all the others. With multiple parents,
// adding those signatures can make new ties further down, so this repeats until there are none.

part of tables

// Each round builds a table with all the proposals so far, which takes memory by the square of
// their number. This many take about 30 MB.
const default_max_proposals = 10_000

// Returns the fewest signatures that leave no call ambiguous once they've all been added. There's
// only one such set.
pub fn Table.proposals(self, max_proposals: Size = default_max_proposals) -> List<Proposal>
    fails ProposalError {
  claim if succeeds {
    is_settled(@hierarchy, @arity(), @signatures + result.map(proposal => proposal.signature))
  }

  claim if succeeds {
    every proposal in result {
      is_needed(@hierarchy, @arity(), @signatures, proposal.signature)
    }
  }

  claim if succeeds {
    every proposal in result {
      search_finds(@hierarchy, @signatures, proposal.signature, proposal.replaces)
    }
  }

  var signatures = copy @signatures
  var needed = @needed_signatures(max_proposals) else fail :too_many(max_proposals)
  while not needed.is_empty() {
    // Nothing needless has been added so far, and `needed` has the topmost ties that are left.
    invariant is_progress(self, signatures, needed)

    proof round_is_needed(self, signatures, needed)
    signatures.append(needed)
    extended = Table.build(@hierarchy, @arity(), signatures, @max_cells) catch problem {
      :too_large(size) = problem else panic("a proposal is a valid signature, and a new one")
      fail :too_large(size)
    }

    room = max_proposals - (signatures.size - @signatures.size)
    needed = extended.needed_signatures(room) else fail :too_many(max_proposals)
  }

  prove every call: List<Kind> {
    if is_call(@hierarchy, @arity(), call) { not is_ambiguous(@hierarchy, signatures, call) }
  } by {
    needs.tie_has_a_top(@hierarchy, @arity(), signatures, call)
  }

  proposed = signatures[@signatures.size..]
  proposals = proposed.map(signature => @proposal_of(signature))
  prove @signatures + proposals.map(proposal => proposal.signature) == signatures
  proposals
}

fn Table.proposal_of(self, signature: [Kind]) -> Proposal {
  claim result.signature == signature
  claim if is_call(@hierarchy, @arity(), signature) {
    search_finds(@hierarchy, @signatures, signature, result.replaces)
  }

  Proposal { signature, replaces: @answer_in(cell_of(@axes, signature)) }
}

// Returns a signature that settles this one call, or none if the call isn't ambiguous. It's always
// among the `proposals`, and is quick to find however many of those there are.
pub fn Table.proposal_for(self, arguments: [Kind]) -> List<Kind>? fails CallError {
  claim succeeds == is_call(@hierarchy, @arity(), arguments)
  claim if succeeds {
    (result is not none) == is_ambiguous(@hierarchy, @signatures, arguments)
  }

  claim if succeeds and result is some(proposed) {
    would_win(@hierarchy, @signatures, arguments, proposed)
  }

  check_call(@hierarchy, @arity(), arguments)
  cell = cell_of(@axes, arguments)
  if @cells[cell] != ambiguous_cell { return none }

  applicable = applicable_in(@axes, @signatures.size, cell)
  proof cell_has_applicable(@hierarchy, @signatures, @axes, cell, arguments, applicable)
  var signature = List<Kind>()
  for position, kind in arguments {
    invariant signature.size == position
    invariant every at in 0..position {
      @hierarchy.is_a(arguments[at], signature[at])
        and keeps_methods(@hierarchy, @signatures, arguments, at, signature[at])
    }

    var top = kind
    while @axes[position].parent_accepted_by(applicable, @hierarchy, top) is some(parent) {
      invariant @hierarchy.is_a(kind, top)
        and keeps_methods(@hierarchy, @signatures, arguments, position, top)
      decreases top.index

      proof kinds.is_a_is_transitive(@hierarchy, kind, top, parent)
      proof accepted_kind_keeps_methods(self, arguments, applicable, position, parent)
      top = parent
    }

    signature.push(top)
  }

  signature
}

// Returns the ambiguous calls that lose a method if any of their kinds is replaced by a parent, or
// none if there are more than `room`.
fn Table.needed_signatures(self, room: Size) -> List<List<Kind>>? {
  claim if result is some(needed) {
    every call: List<Kind> {
      needed.has(call) == is_topmost(@hierarchy, @arity(), @signatures, call)
    }
  }

  tops = @axes.map(axis => axis.tops(@hierarchy))
  var needed = List<List<Kind>>()
  for cell, stored in @cells {
    invariant every call in needed { is_topmost(@hierarchy, @arity(), @signatures, call) }
    invariant every done in 0..cell {
      every call: List<Kind> {
        if is_in(@axes, done, call) and is_topmost(@hierarchy, @arity(), @signatures, call) {
          needed.has(call)
        }
      }
    }

    if stored != ambiguous_cell { continue }
    needed.append(try combinations(@topmost_kinds(cell, tops), room - needed.size))
  }

  proof ambiguous_calls_have_cells(self)
  needed
}

// Returns the kinds that one of those calls can have at each position of an ambiguous cell.
fn Table.topmost_kinds(self, cell: Size, tops: [List<List<Kind>>]) -> List<List<Kind>> {
  proved require cell < @cells.size and @cells[cell] == ambiguous_cell and are_tops(self, tops)
  claim every call: List<Kind> {
    is_picked(call, result)
      == (is_in(@axes, cell, call) and is_topmost(@hierarchy, @arity(), @signatures, call))
  }

  applicable = applicable_in(@axes, @signatures.size, cell)
  groups = groups_in(@axes, cell)
  var choices = List<List<Kind>>()
  for position, axis in @axes {
    invariant choices.size == position
    invariant every at in 0..position {
      every kind: Kind {
        choices[at].has(kind) == is_choice(@hierarchy, @axes[at], groups[at], applicable, kind)
      }
    }

    candidates = tops[position][groups[position]]
    choices.push(
      candidates.filter(kind => axis.parent_accepted_by(applicable, @hierarchy, kind) is none)
    )
  }

  prove every call: List<Kind> {
    is_picked(call, choices)
      == (is_in(@axes, cell, call) and is_topmost(@hierarchy, @arity(), @signatures, call))
  } by {
    choices_are_topmost(self, cell, applicable, groups, call)
  }

  choices
}

// Returns each way to pick one kind from every list, or none if there are more than `room`.
fn combinations(choices: [List<Kind>], room: Size) -> List<List<Kind>>? {
  claim if result is some(picks) {
    every call: List<Kind> { picks.has(call) == is_picked(call, choices) }
  }

  if choices.any(kinds => kinds.is_empty()) { return [] }
  if room == 0 { return none }

  var picks: List<List<Kind>> = [[]]
  for position, kinds in choices {
    invariant every call: List<Kind> { picks.has(call) == is_picked(call, choices[..position]) }

    if kinds.size > room / picks.size { return none }
    picks = lengthened(picks, kinds)
  }

  picks
}

// Returns each of the calls with each of the kinds added to its end.
fn lengthened(calls: [List<Kind>], kinds: [Kind]) -> List<List<Kind>> {
  claim every call: List<Kind> { result.has(call) == is_lengthened(call, calls, kinds) }

  var longer = List<List<Kind>>()
  for done, start in calls {
    for at, kind in kinds {
      invariant every call: List<Kind> {
        longer.has(call)
          == (is_lengthened(call, calls[..done], kinds)
            or (call.size > 0
              and call[..call.size - 1] == start
              and kinds[..at].has(call[call.size - 1])))
      }

      longer.push(start + [kind])
    }
  }

  longer
}
