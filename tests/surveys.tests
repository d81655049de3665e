import ../dispatch { Ambiguity, Hierarchy, Miss, Survey, Table }
import ./model { World, kinds_at, random_world, tangled_world }
import ./numeric { named, numeric_kinds, numeric_table }

fn only_winners(winners: [Size]) -> Survey {
  Survey { winners, tie_count: 0, miss_count: 0, ties: [], misses: [] }
}

test "a tie among abstract kinds is reported, but isn't in a survey" {
  kinds = numeric_kinds()
  built = numeric_table(kinds)
  floats = named(kinds, "Float Float")
  expect built.cell_count() == 15 and built.lookup(floats) == :ambiguous([1, 2])
  expect built.ambiguities() == [Ambiguity { groups: [2, 2], example: floats, tied: [1, 2] }]
  expect built.proposals().map(proposal => proposal.signature) == [floats]

  expect built.survey() == only_winners([0, 2, 3, 4, 5])
  expect built.survey(named(kinds, "Number Number")) == built.survey()
  expect built.survey(named(kinds, "Integer I64")) == only_winners([0])
}

test "a new kind's misses are in a new table's survey, and not in a kept one's" {
  var kinds = numeric_kinds()
  kept = numeric_table(kinds)
  ratio = kinds.add("Ratio", named(kinds, "Number"))
  built = numeric_table(kinds)

  misses = [
    Miss { groups: [0, 0], example: named(kinds, "Ratio Ratio") },
    Miss { groups: [0, 1], example: named(kinds, "Ratio I32") },
    Miss { groups: [1, 0], example: named(kinds, "I32 Ratio") },
  ]

  whole = Survey { ..only_winners([0, 1, 2, 3, 4, 5]), miss_count: 3, misses }
  expect built.survey() == whole
  expect built.survey(max_reports: 1) == Survey { ..whole, misses: [misses[0]] }

  miss = Miss { groups: [1, 0], example: named(kinds, "I64 Ratio") }
  expect built.survey(named(kinds, "I64 Number"))
    == Survey { ..only_winners([0, 2]), miss_count: 1, misses: [miss] }

  expect kept.survey() == only_winners([0, 2, 3, 4, 5])
  expect kept.survey(named(kinds, "Number Number")) == kept.survey()
  expect kept.survey(named(kinds, "Integer I64")) == only_winners([0])
  expect kept.survey(named(kinds, "Ratio Number")) fails :unknown_kind(ratio)
  for own in [kept, built] {
    expect own.survey(named(kinds, "Number")) fails :wrong_arity(2)
    expect own.survey([]) fails :wrong_arity(2)
  }
}

test "a tie's example is made of the first concrete kinds within the bounds" {
  var kinds = numeric_kinds()
  _ = kinds.add("F16", named(kinds, "Float"))
  built = numeric_table(kinds)

  tie = Ambiguity { groups: [2, 2], example: named(kinds, "F16 F32"), tied: [1, 2] }
  expect built.survey().tie_count == 1 and built.survey().ties == [tie]

  bounded = Ambiguity { ..tie, example: named(kinds, "F16 F64") }
  expect built.survey(named(kinds, "Float F64"))
    == Survey { ..only_winners([3, 4]), tie_count: 1, ties: [bounded] }
}

test "a table with an arity of 0 has one possible call, whatever its kinds" {
  var kinds = Hierarchy.new()
  if each(false, true) { _ = kinds.add("Any", is_abstract: true) }
  missed = Survey { ..only_winners([]), miss_count: 1, misses: [Miss { groups: [], example: [] }] }

  expect Table.build(kinds, 0, []).survey() == missed
  expect Table.build(kinds, 0, []).survey([]) == missed
  expect Table.build(kinds, 0, [[]]).survey() == only_winners([0])
}

test "a survey is empty if no call is possible" {
  built = each(
    World { parents: [[], [0], []], arity: 1, signatures: [[1]], abstract_kinds: [0, 1, 2] },
    World { parents: [], arity: 2, signatures: [] },
  ).build()

  expect built.survey() == only_winners([])
}

test "a survey says what a direct search finds for each possible call in its bounds" (seed: u64) {
  world = each(
    random_world(seed, 12, 1, Int(seed % 6)),
    random_world(seed, 6, 2, Int(seed % 9)),
    random_world(seed, 3, 3, Int(seed % 7)),
    tangled_world(seed, 6, 2, 4),
  ).with_abstract_kinds(seed)

  hierarchy = world.hierarchy()
  built = world.build()
  expect built.survey() == world.survey(none)
  for bounds in world.calls() {
    expect built.survey(kinds_at(hierarchy, bounds)) == world.survey(bounds)
  }
}

test "a limit only shortens the lists of reports" (seed: u64) {
  built = random_world(seed, 12, 2, 6).with_abstract_kinds(seed).build()
  whole = built.survey()
  for limit in 0..=max(whole.tie_count, whole.miss_count) + 1 {
    ties = whole.ties.first_items(limit)
    misses = whole.misses.first_items(limit)
    expect built.survey(max_reports: limit) == Survey { ..whole, ties, misses }
  }
}

test "with no abstract kinds, a survey has the ties that are reported" (seed: u64) {
  built = random_world(seed, 12, 1 + Int(seed % 5), 6).build()
  expect built.survey(max_reports: 50).ties == built.ambiguities(50)
  expect built.survey(max_reports: 0).tie_count == built.ambiguity_count()
}
