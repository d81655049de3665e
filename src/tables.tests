import ../tests/model { kinds_at, random_world, tangled_world }

test "the reports, the groups and the lookups agree with each other" (seed: u64) {
  world = each(random_world(seed, 5, 2, Int(seed % 6)), tangled_world(seed, 8, 1, 4))
  hierarchy = world.hierarchy()
  built = world.build()
  expect built.has_ambiguities() == not built.ambiguities().is_empty()
  expect built.has_ambiguities() == not built.proposals().is_empty()
  expect built.groups(0).flatten().size == world.parents.size
  for call in world.calls() {
    kinds = kinds_at(hierarchy, call)
    expect (built.lookup(kinds) is :ambiguous(_)) == (built.proposal_for(kinds) is not none)
  }
}
