// Says what the calls that can really happen will do. A call is possible if its kinds are concrete.

part of tables

// Surveys the possible calls in which each kind is its position's bound, or descends from that.
// With no bounds, it surveys them all. Each list of reports stops after the first `max_reports`.
pub fn Table.survey(self, bounds: [Kind]? = none, max_reports: Size = Size.largest()) -> Survey
    fails CallError {
  claim succeeds == if bounds is some(kinds) { is_call(@hierarchy, @arity(), kinds) } else { true }
  claim if succeeds { @is_survey(bounds, max_reports, result) }

  if bounds is some(kinds) { _ = @core.cell_of(kinds) }
  @survey_within(bounds, max_reports)
}

fn Table.survey_within(self, bounds: [Kind]?, max_reports: Size) -> Survey {
  proved require if bounds is some(kinds) { is_call(@hierarchy, @arity(), kinds) }
  claim @is_survey(bounds, max_reports, result)

  var survey = Survey { winners: [], tie_count: 0, miss_count: 0, ties: [], misses: [] }
  var has_won = List.filled(@signatures.size, false), walk = @walk_within(bounds)
  spec var tied_calls = List<List<Kind>>()
  spec var missed_calls = List<List<Kind>>()
  proof nothing_is_listed_at_first(self, bounds, walk.end())
  while walk.cell is some(cell) {
    invariant identical(walk.region, @region(bounds)) and has_won.size == @signatures.size
    invariant walk.region.has_winners(has_won, walk.end())
    invariant @lists_before(bounds, :tie, tied_calls, walk.end())
    invariant @lists_before(bounds, :miss, missed_calls, walk.end())
    invariant @has_ties(survey, tied_calls, max_reports)
    invariant @has_misses(survey, missed_calls, max_reports)

    spec call = walk.first_call()
    spec earlier = (has_won, tied_calls, missed_calls)
    proof walks.first_call_is_in_cell(walk)
    proof bases.search_agrees(@core.basis, @core.grid, cell, call)
    proof cell_has_faults(self, cell, call)
    match @core.outcome_in(cell) {
      :method(method) => {
        proof walks.winner_is_unique(@core.basis, @core.grid, cell, method)
        has_won[method] = true
      }
      :ambiguous => {
        survey.tie_count += 1
        spec tied_calls = tied_calls + [call]
        if survey.ties.size < max_reports {
          :ambiguous(tied) = @core.answer_in(cell) else panic("the cell has a tie")
          survey.ties.push(Ambiguity { groups: walk.groups(), example: walk.example(), tied })
        }
      }
      :missing => {
        survey.miss_count += 1
        spec missed_calls = missed_calls + [call]
        if survey.misses.size < max_reports {
          survey.misses.push(Miss { groups: walk.groups(), example: walk.example() })
        }
      }
    }

    walk.advance()
    proof walks.winner_is_marked(walk.region, earlier.0, has_won, call, walk.end())
    proof cell_is_listed(self, bounds, :tie, earlier.1, tied_calls, call, walk.end())
    proof cell_is_listed(self, bounds, :miss, earlier.2, missed_calls, call, walk.end())
  }

  survey.winners = bits.marked(has_won)
  prove walk.end() == @core.grid.cell_count <= 1 << 48
  prove every call in tied_calls { call.size == @arity() }
  prove every call in missed_calls { call.size == @arity() }
  proof survey_is_right(self, bounds, max_reports, survey, has_won, tied_calls, missed_calls)
  survey
}

// Returns some of the `proposals`, in their order, that leave no possible call ambiguous. None of
// them could be left out, though another such list may be shorter. Unless it's empty, it fails just
// as `proposals` does.
pub fn Table.short_proposals(self, max_proposals: Size = default_max_proposals) -> List<Proposal>
    fails ProposalError {
  spec is_tied = has_possible_tie(@hierarchy, @arity(), @signatures)

  // With the list, the signatures are still valid, the table still fits, and no possible call ties.
  claim if succeeds {
    all = @signatures + result.map(proposal => proposal.signature)
    are_signatures(@hierarchy, @arity(), all)
      and not needs_more_cells(@hierarchy, @arity(), all, @max_cells())
      and not has_possible_tie(@hierarchy, @arity(), all)
  }

  // Without any one of them, some possible call does.
  claim if succeeds {
    added = result.map(proposal => proposal.signature)
    every left_out in 0..added.size {
      has_possible_tie(@hierarchy, @arity(), @signatures + added.without(left_out))
    }
  }

  claim if succeeds {
    every proposal in result {
      search_finds(@hierarchy, @signatures, proposal.signature, proposal.replaces)
    }
  }

  claim if not is_tied { succeeds and result.is_empty() }
  claim if is_tied {
    if @proposals(max_proposals) returns full {
      succeeds and is_drawn_from(result, full)
    } else {
      fails
    }
  }

  if not @has_possible_ties() {
    prove not needs_more_cells(@hierarchy, @arity(), @signatures, @max_cells()) by {
      bases.no_cell_is_spare(@core.basis, @core.grid.axes, @max_cells())
    }

    return []
  }

  full = @proposals(max_proposals)
  proposed = full.map(proposal => proposal.signature)
  numbers =
    shortlist.choose(@lineage, @arity(), @signatures, proposed, @core.max_cells(), @hierarchy)
  short = numbers.map(number => full[number])
  prove short.map(proposal => proposal.signature) == shortlist.picked(proposed, numbers)
  short
}

// Whether `short` is `full` with some of its proposals left out.
pub spec fn is_drawn_from(short: [Proposal], full: [Proposal]) -> Bool {
  any numbers: List<Size> {
    search.is_ascending(numbers)
      and numbers.size == short.size
      and every at, number in numbers { number < full.size and short[at] == full[number] }
  }
}

fn Table.has_possible_ties(self) -> Bool {
  claim result == has_possible_tie(@hierarchy, @arity(), @signatures)

  if not @has_ambiguities() { return false }
  survey = @survey_within(none, 0)
  proof ties_are_counted(self, survey)
  survey.tie_count > 0
}

// Starts a walk through the cells that have a possible call within the bounds.
fn Table.walk_within(self, bounds: [Kind]?) -> Walk {
  spec region = @region(bounds)
  proved require if bounds is some(kinds) { is_call(@hierarchy, @arity(), kinds) }
  claim identical(result.region, region) and region.skips_nothing(0, result.end())

  var stops = List<List<Stop>>()
  for position, field in @core.fields() {
    invariant stops.size == position and every at, own in stops { region.are_stops(at, own) }

    kinds = @lineage.concrete_kinds(bounds.map(own => own[position]), @hierarchy)
    stops.push(stops_of(kinds, field.group_count, kind => @core.group_of(position, kind)))
    prove region.are_stops(position, stops[position])
  }

  Walk.new(stops, @core.fields().map(field => field.stride), proof_only(region))
}

// Whether this is what looking up every possible call within the bounds would find.
pub spec fn Table.is_survey(self, bounds: [Kind]?, max_reports: Int, survey: Survey) -> Bool {
  search.is_ascending(survey.winners)
    and (every method: Size {
      survey.winners.has(method)
        == wins_possible_call(@hierarchy, @arity(), @signatures, bounds, method)
    })
    and (any examples: List<List<Kind>> {
      @lists_cells(bounds, :tie, examples) and @has_ties(survey, examples, max_reports)
    })
    and any examples: List<List<Kind>> {
      @lists_cells(bounds, :miss, examples) and @has_misses(survey, examples, max_reports)
    }
}

spec type Fault = tie | miss

spec fn Table.has_fault(self, call: [Kind], fault: Fault) -> Bool {
  match fault {
    :tie => is_ambiguous(@hierarchy, @signatures, call)
    :miss => not search.is_covered(@hierarchy, @signatures, call)
  }
}

// Whether this has the example of each cell in which a possible call within the bounds has this
// fault, in ascending order of their groups. Only one list does.
spec fn Table.lists_cells(self, bounds: [Kind]?, fault: Fault, examples: [List<Kind>]) -> Bool {
  opaque

  @are_examples(bounds, fault, examples) and every call: List<Kind> {
    if is_possible(@hierarchy, @arity(), bounds, call) and @has_fault(call, fault) {
      any example in examples { @groups_at(example) == @groups_at(call) }
    }
  }
}

spec fn Table.are_examples(self, bounds: [Kind]?, fault: Fault, examples: [List<Kind>]) -> Bool {
  (every example in examples { @is_example(bounds, example) and @has_fault(example, fault) })
    and every later in 0..examples.size {
      every earlier in 0..later {
        search.comes_before(@groups_at(examples[earlier]), @groups_at(examples[later]))
      }
    }
}

// Each of the call's kinds is the first in its group that's concrete and within the bound.
spec fn Table.is_example(self, bounds: [Kind]?, call: [Kind]) -> Bool {
  is_possible(@hierarchy, @arity(), bounds, call) and every at, own in call {
    every kind: Kind {
      if is_allowed(@hierarchy, bound_at(bounds, at), kind)
          and @group_at(at, kind) == @group_at(at, own) {
        own.index <= kind.index
      }
    }
  }
}

spec fn Table.groups_at(self, call: [Kind]) -> [Size] {
  opaque

  claim result.size == call.size and every at, kind in call { result[at] == @group_at(at, kind) }

  range_list(0, call.size).map(at => Size(@group_at(at, call[at])))
}

// The survey counts these ties, and reports the first of them.
spec fn Table.has_ties(self, survey: Survey, examples: [List<Kind>], max_reports: Int) -> Bool {
  survey.tie_count == examples.size
    and survey.ties.size == min(max_reports, examples.size)
    and every at, tie in survey.ties {
      tie.example == examples[at] and @is_report_of(tie.example, tie)
    }
}

spec fn Table.has_misses(self, survey: Survey, examples: [List<Kind>], max_reports: Int) -> Bool {
  survey.miss_count == examples.size
    and survey.misses.size == min(max_reports, examples.size)
    and every at, miss in survey.misses {
      miss.example == examples[at] and miss.groups == @groups_at(miss.example)
    }
}
