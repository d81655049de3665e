import ../tests/model { kinds_at, random_world, tangled_world }

// The claims are checked at each of these calls, and the tables are small enough for that.
test "the tested claims hold on small tables" (seed: u64) {
  world = each(random_world(seed, 5, 2, Int(seed % 6)), tangled_world(seed, 8, 1, 4))
  built = world.build()
  expect built.has_ambiguities() == not built.ambiguities().is_empty()
  expect built.has_ambiguities() == not built.proposals().is_empty()
  expect built.groups(0).flatten().size == world.parents.size
  for call in world.calls() {
    kinds = kinds_at(built.hierarchy, call)
    expect (built.lookup(kinds) is :ambiguous(_)) == (built.proposal_for(kinds) is not none)
  }
}
