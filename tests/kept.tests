// Tables that are kept while more kinds are added.

import random
import ../dispatch { Hierarchy, Table }
import ./model { World, kinds_at, random_world, tangled_world }

test "a hierarchy and its copy go their own ways, and an earlier table has neither's new kind" {
  var original = Hierarchy.new()
  root = original.add("Any")
  a = original.add("A", [root])
  first = Table.build(original, 1, [[root], [a]])
  var copied = copy original
  original_b = original.add("B", [a])
  copied_b = copied.add("B", [root])

  expect Table.build(original, 1, first.signatures).lookup([original_b]) == :method(1)
  expect Table.build(copied, 1, first.signatures).lookup([copied_b]) == :method(0)
  expect first.lookup([original_b]) fails :unknown_kind(original_b)
  expect first.lookup([copied_b]) fails :unknown_kind(copied_b)
}

// Compares a kept table with one that's built from a new hierarchy of just its own kinds.
fn expect_unchanged(kept: Table, world: World, later: Hierarchy) {
  fresh = world.build()
  expect kept.ambiguities() == fresh.ambiguities() and kept.proposals() == fresh.proposals()
  expect kept.survey() == fresh.survey() and kept.short_proposals() == fresh.short_proposals()
  for position in 0..world.arity { expect kept.groups(position) == fresh.groups(position) }
  for indexes in world.calls() {
    call = kinds_at(later, indexes)
    expect kept.lookup(call) == world.search(indexes)
    expect kept.proposal_for(call) == fresh.proposal_for(call)
    expect kept.survey(call) == fresh.survey(call)
  }

  for index in 0..later.size() {
    kind = later.at(index)
    expect kept.has(kind) == (index < world.parents.size)
    if index >= world.parents.size {
      expect kept.lookup([kind, kind]) fails :unknown_kind(kind)
      expect kept.proposal_for([kind, kind]) fails :unknown_kind(kind)
      expect kept.survey([kind, kind]) fails :unknown_kind(kind)
    }
  }
}

test "a kept table goes by the kinds as they were, whatever is added afterwards" (seed: u64) {
  whole = each(random_world(seed, 8, 2, 6), tangled_world(seed, 8, 2, 5)).with_abstract_kinds(seed)
  var rng = random.new(seed), kinds = Hierarchy.new(), kept = List<(Table, World)>()
  for index, parents in whole.parents {
    signatures = whole.signatures.filter(signature => signature.all(kind => kind < index))
    built = Table.build(kinds, 2, signatures.map(signature => kinds_at(kinds, signature)))
    kept.push((built, World { ..whole, parents: whole.parents[..index], signatures }))

    var copied = copy kinds
    _ = copied.add("Other", List.filled_by(min(index, 2), _ => kinds.at(rng.below(index))))
    _ = kinds.add("K{index}", kinds_at(kinds, parents), whole.abstract_kinds.has(index))
  }

  for (built, world) in kept { expect_unchanged(built, world, kinds) }
}
