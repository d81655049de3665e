// Says what the calls that can really happen will do. A call is possible if its kinds are concrete.

part of tables

// Surveys the possible calls in which each kind is its position's bound, or descends from that.
// With no bounds, it surveys them all. Each list of reports stops after the first `max_reports`.
pub fn Table.survey(self, bounds: [Kind]? = none, max_reports: Size = Size.largest()) -> Survey
    fails CallError {
  if bounds is some(kinds) { _ = @core.cell_of(kinds) }

  var survey = Survey { winners: [], tie_count: 0, miss_count: 0, ties: [], misses: [] }
  var has_won = List.filled(@signatures.size, false), walk = @walk_within(bounds)
  while walk.cell is some(cell) {
    match @core.outcome_in(cell) {
      :method(method) => has_won[method] = true
      :ambiguous => {
        survey.tie_count += 1
        if survey.ties.size < max_reports {
          :ambiguous(tied) = @core.answer_in(cell) else panic("the cell has a tie")
          survey.ties.push(Ambiguity { groups: walk.groups(), example: walk.example(), tied })
        }
      }
      :missing => {
        survey.miss_count += 1
        if survey.misses.size < max_reports {
          survey.misses.push(Miss { groups: walk.groups(), example: walk.example() })
        }
      }
    }

    walk.advance()
  }

  for method, is_winner in has_won {
    if is_winner { survey.winners.push(method) }
  }

  survey
}

// Starts a walk through the cells that have a possible call within the bounds.
fn Table.walk_within(self, bounds: [Kind]?) -> Walk {
  var choices = List<List<Choice>>()
  for position, field in @core.fields() {
    kinds = @lineage.concrete_kinds(bounds.map(own => own[position]))
    choices.push(choices_of(kinds, field.group_count, kind => @core.group_of(position, kind)))
  }

  Walk.new(choices, @core.fields().map(field => field.stride))
}
