import ./model { kinds_at, random_world, tangled_world }

test "making kinds abstract changes no lookup, group, report or proposal" (seed: u64) {
  world = each(random_world(seed, 8, 2, 5), tangled_world(seed, 12, 1, 5))
  hierarchy = world.hierarchy()
  concrete = world.build()
  mixed = world.with_abstract_kinds(seed).build()

  expect mixed.cell_count() == concrete.cell_count()
  expect mixed.ambiguities() == concrete.ambiguities() and mixed.proposals() == concrete.proposals()
  for position in 0..world.arity { expect mixed.groups(position) == concrete.groups(position) }
  for indexes in world.calls() {
    call = kinds_at(hierarchy, indexes)
    expect mixed.lookup(call) == concrete.lookup(call)
    expect mixed.proposal_for(call) == concrete.proposal_for(call)
  }
}
