import ../dispatch { Proposal, Table }
import ./helpers { Proposed }
import ./model { World, random_world, tangled_world }
import ./numeric { named, numeric_kinds, numeric_table }

fn indexes_of(proposals: [Proposal]) -> List<List<Size>> {
  proposals.map(proposal => proposal.signature.map(kind => kind.index))
}

fn worlds(seed: u64) -> List<World> {
  [
    random_world(seed, 16, 1, 5),
    random_world(seed, 7, 2, 4),
    random_world(seed, 4, 3, 5),
    tangled_world(seed, 14, 1, 4),
    tangled_world(seed, 7, 2, 4),
  ].map(world => world.with_abstract_kinds(seed))
}

fn has_possible_tie(world: World, added: [List<Size>]) -> Bool {
  extended = World { ..world, signatures: world.signatures + added }
  extended.possible_calls().any(call => extended.search(call) is :ambiguous(_))
}

test "a tie needs no proposal until a concrete kind has it" {
  var kinds = numeric_kinds()
  kept = numeric_table(kinds)
  _ = kinds.add("F16", named(kinds, "Float"))
  built = numeric_table(kinds)

  expect kept.short_proposals().is_empty() and kept.short_proposals(0).is_empty()
  expect built.short_proposals()
    == [Proposal { signature: named(kinds, "Float Float"), replaces: :ambiguous([1, 2]) }]
  expect built.short_proposals(0) fails :too_many(0)
}

// In the next three, 0 and 1 have methods, and 2 and 3 are each below both.
fn diamonds(later_parents: [List<Size>]) -> World {
  parents: List<List<Size>> = [[], [], [0, 1], [0, 1]]
  World {
    parents: parents + later_parents,
    arity: 1,
    signatures: [[0], [1]],
    abstract_kinds: [0, 1, 2, 3],
  }
}

test "one signature is enough where any of three would do" {
  built = diamonds([[2, 3]]).build()
  expect indexes_of(built.proposals()) == [[2], [3], [4]]
  expect built.short_proposals().size == 1 and built.proposals().has(built.short_proposals()[0])
}

test "an abstract kind with nothing concrete below it needs no signature" {
  world = diamonds([[2]])
  built = world.build()
  expect indexes_of(built.short_proposals()) == [[2]]

  survey = built.survey([world.hierarchy().at(3)])
  expect survey.winners.is_empty() and survey.ties.is_empty() and survey.misses.is_empty()
  expect survey.tie_count == 0 and survey.miss_count == 0
}

test "a call that has a method only needs a proposal if another would make it tie" {
  var world = World { ..diamonds([[2, 3]]), signatures: [[0], [1], [3]], abstract_kinds: [0, 1, 2] }
  full = world.build().proposals()
  expect indexes_of(full) == [[2], [4]]
  expect full.map(proposal => proposal.replaces) == [:ambiguous([0, 1]), :method(2)]
  expect world.build().short_proposals().is_empty()

  world.parents.push([2])
  expect world.build().short_proposals() == full

  // A tie somewhere else doesn't bring them back.
  world.parents[5] = [0, 1]
  expect indexes_of(world.build().short_proposals()) == [[5]]
}

test "the short list settles every possible call, and none of it can be left out" (seed: u64) {
  world = worlds(seed)[each(0..5)]
  built = world.build()
  short = built.short_proposals()
  expect short == built.proposals().filter(proposal => short.has(proposal))

  added = indexes_of(short)
  expect not has_possible_tie(world, added)
  for left_out in added {
    expect has_possible_tie(world, added.filter(signature => signature != left_out))
  }
}

test "with no abstract kinds, the short list is the full one" (seed: u64) {
  built = World { ..worlds(seed)[each(0..5)], abstract_kinds: [] }.build()
  expect built.short_proposals() == built.proposals()
}

test "the short list fails as the full one does, unless no possible call ties" (seed: u64) {
  world = worlds(seed)[each(0..5)]
  hierarchy = world.hierarchy()
  roomy = world.build()
  is_tied = has_possible_tie(world, [])
  count = roomy.proposals().size
  for max_cells in [roomy.cell_count(), roomy.cell_count() + 1, 2 * roomy.cell_count()] {
    built = Table.build(hierarchy, world.arity, roomy.signatures, max_cells)
    for limit in [0, max(count - 1, 0), count] {
      short = Proposed.by(() => built.short_proposals(limit))
      full = Proposed.by(() => built.proposals(limit))
      if not is_tied {
        expect short == :listed([])
      } else if full is :refused(_) {
        expect short == full
      } else {
        expect short == :listed(roomy.short_proposals())
        signatures = built.signatures + roomy.short_proposals().map(proposal => proposal.signature)
        expect Table.build(hierarchy, world.arity, signatures, max_cells).cell_count() <= max_cells
      }
    }
  }
}

test "the generated worlds often need only part of the full list" {
  tables = List.filled_by(100, seed => worlds(u64(seed))).flatten().map(world => world.build())
  expect tables.count(built => 0 < built.short_proposals().size < built.proposals().size) >= 30
}
