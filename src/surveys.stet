// Says what the calls that can really happen will do. A call is possible if its kinds are concrete.

part of tables

// Surveys the possible calls in which each kind is its position's bound, or descends from that.
// With no bounds, it surveys them all. Each list of reports stops after the first `max_reports`.
pub fn Table.survey(self, bounds: [Kind]? = none, max_reports: Size = Size.largest()) -> Survey
    fails CallError {
  if bounds is some(kinds) { _ = @core.cell_of(kinds) }
  @survey_within(bounds, max_reports)
}

fn Table.survey_within(self, bounds: [Kind]?, max_reports: Size) -> Survey {
  var survey = Survey { winners: [], tie_count: 0, miss_count: 0, ties: [], misses: [] }
  var has_won = List.filled(@signatures.size, false), walk = @walk_within(bounds)
  while walk.cell is some(cell) {
    match @core.outcome_in(cell) {
      :method(method) => has_won[method] = true
      :ambiguous => {
        survey.tie_count += 1
        if survey.ties.size < max_reports {
          :ambiguous(tied) = @core.answer_in(cell) else panic("the cell has a tie")
          survey.ties.push(Ambiguity { groups: walk.groups(), example: walk.example(), tied })
        }
      }
      :missing => {
        survey.miss_count += 1
        if survey.misses.size < max_reports {
          survey.misses.push(Miss { groups: walk.groups(), example: walk.example() })
        }
      }
    }

    walk.advance()
  }

  for method, is_winner in has_won {
    if is_winner { survey.winners.push(method) }
  }

  survey
}

// Returns some of the `proposals`, in their order, that leave no possible call ambiguous. None of
// them could be left out, though another such list may be shorter. Unless it's empty, it fails just
// as `proposals` does.
pub fn Table.short_proposals(self, max_proposals: Size = default_max_proposals) -> List<Proposal>
    fails ProposalError {
  if not @has_possible_ties() { return [] }

  full = @proposals(max_proposals)
  all = @signatures + full.map(proposal => proposal.signature)
  is_kept = shortlist.choose(@lineage, @arity(), all, @signatures.size, @core.max_cells())
  var short = List<Proposal>()
  for number, proposal in take full {
    if is_kept[@signatures.size + number] { short.push(proposal) }
  }

  short
}

fn Table.has_possible_ties(self) -> Bool {
  @has_ambiguities() and @survey_within(none, 0).tie_count > 0
}

// Starts a walk through the cells that have a possible call within the bounds.
fn Table.walk_within(self, bounds: [Kind]?) -> Walk {
  var choices = List<List<Choice>>()
  for position, field in @core.fields() {
    kinds = @lineage.concrete_kinds(bounds.map(own => own[position]))
    choices.push(choices_of(kinds, field.group_count, kind => @core.group_of(position, kind)))
  }

  Walk.new(choices, @core.fields().map(field => field.stride))
}
