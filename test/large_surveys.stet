// Surveys tables that have far more calls, cells or reports than a survey may spend time on.

import dispatch { Ambiguity, Hierarchy, Kind, Miss, Survey, Table }
import /tests/helpers { add, check }
import /tests/peak { check_peak }
import /tests/timing { check_time }

const empty = Survey { winners: [], tie_count: 0, miss_count: 0, ties: [], misses: [] }

// There are a million cells, and the reports of their ties would take over a gigabyte.
fn survey_chain() {
  var kinds = Hierarchy.new()
  var chain: List<Kind> = [add(edit kinds, [], is_abstract: true)]
  for _ in 1..1000 { chain.push(add(edit kinds, chain.last_items(1))) }
  built = Table.build(kinds, 2, List.filled_by(1000, k => [chain[k], chain[999 - k]]))

  whole = Survey {
    winners: List.filled_by(998, at => Size(at + 1)),
    tie_count: 499_500,
    miss_count: 497_503,
    ties: [Ambiguity { groups: [1, 999], example: [chain[1], chain[999]], tied: [0, 1] }],
    misses: [Miss { groups: [1, 1], example: [chain[1], chain[1]] }],
  }

  check(built.survey(max_reports: 1) == whole, "survey of the whole chain")
  one_tie = Survey { ..empty, tie_count: 1 }
  for _ in 0..10_000 {
    survey = built.survey([chain[999], chain[999]], max_reports: 0)
    check(survey == one_tie, "survey of the last cell")
  }
}

// There are over 10^22 possible calls, and they're all in one cell.
fn survey_wide() {
  var kinds = Hierarchy.new()
  root = add(edit kinds, [], is_abstract: true)
  for _ in 0..5000 { _ = add(edit kinds, [root]) }
  built = Table.build(kinds, 6, [List.filled(6, root)])
  check(built.survey() == Survey { ..empty, winners: [0] }, "survey of six positions")
}

// The first 18 positions have 2^18 cells between them, but the last has no concrete kind.
fn survey_nothing() {
  var kinds = Hierarchy.new()
  root = add(edit kinds, [])
  child = add(edit kinds, [root])
  childless = add(edit kinds, [root], is_abstract: true)
  built = Table.build(kinds, 19, [List.filled(19, child)])
  bounds = List.filled(18, root) + [childless]
  for _ in 0..10_000 { check(built.survey(bounds) == empty, "survey of no calls") }
}

fn main() {
  check_time(2s, "the chain", survey_chain)
  check_time(500ms, "the wide hierarchy", survey_wide)
  check_time(2s, "the bounds that cover no call", survey_nothing)
  check_peak(50_000_000, "the surveys")
}
