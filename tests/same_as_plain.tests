// Compares the tables with their plain version, whose answers are proved.

import random
import ../dispatch { BuildError, Table }
import ./helpers { Proposed }
import ./model { World, kinds_at, numbers, random_world, tangled_world }
import ./plain/tables as plain

fn expect_same_reports(fast: Table, slow: plain.Table) {
  expect fast.has_ambiguities() == slow.has_ambiguities()
  reports = slow.ambiguities()
  expect fast.ambiguities() == reports and fast.ambiguity_count() == reports.size
  expect fast.ambiguities(reports.size / 2) == reports[..reports.size / 2]
  expect Proposed.by(() => fast.proposals(200)) == Proposed.by(() => slow.proposals(200))
}

fn expect_same_in(world: World) {
  hierarchy = world.hierarchy()
  signatures = world.signatures.map(signature => kinds_at(hierarchy, signature))
  fast = Table.build(hierarchy, world.arity, signatures)
  slow = plain.Table.build(hierarchy, world.arity, signatures)
  expect fast.cell_count() == slow.cell_count()
  for position in 0..world.arity { expect fast.groups(position) == slow.groups(position) }
  expect_same_reports(fast, slow)
  for call in world.calls() {
    kinds = kinds_at(hierarchy, call)
    expect fast.lookup(kinds) == slow.lookup(kinds)
    expect fast.proposal_for(kinds) == slow.proposal_for(kinds)
  }
}

test "small tables are the same at each arity" (seed: u64) {
  arity = each(0..7)
  kind_count = [3, 30, 12, 6, 4, 3, 2][arity]
  expect_same_in(random_world(seed, kind_count, arity, Int(seed % 14)))
  expect_same_in(tangled_world(seed, kind_count, arity, Int(seed % 7)))
}

test "tables are the same when groups and methods spill out of a word of bits" {
  seed = u64(each(0..3))
  expect_same_in(random_world(seed, 300, 1, 150))
  expect_same_in(random_world(seed, 100, 2, 200))
  expect_same_in(tangled_world(seed, 90, 2, 140))
}

test "proposals are refused for the same limit" (seed: u64, spare_cells: u8, max_proposals: u8) {
  world = each(tangled_world(seed, 14, 1, 4), tangled_world(seed, 9, 2, 4))
  hierarchy = world.hierarchy()
  built = world.build()
  max_cells = built.cell_count() + Int(spare_cells % 12)
  limit = Int(max_proposals % 16)
  fast = Table.build(hierarchy, world.arity, built.signatures, max_cells)
  slow = plain.Table.build(hierarchy, world.arity, built.signatures, max_cells)
  expect Proposed.by(() => fast.proposals(limit)) == Proposed.by(() => slow.proposals(limit))
}

type Built = cells(Size) | refused(BuildError)

test "a build with several problems fails with the same one" (picks: List<u8>, max_cells: u8) {
  // The signatures may repeat, be too short, or have a kind that's only in the larger hierarchy.
  larger = random_world(1, 5, 0, 0).hierarchy()
  hierarchy = random_world(1, 4, 0, 0).hierarchy()
  signatures = picks.first_items(5).map(pick => {
    kinds_at(larger, [pick % 4, pick / 4 % 5].first_items(2 - Int(pick > 240)).map(n => Size(n)))
  })

  limit = Int(max_cells % 12)
  fast = Built.cells(Table.build(hierarchy, 2, signatures, limit).cell_count()) catch e {
    :refused(e)
  }

  slow = Built.cells(plain.Table.build(hierarchy, 2, signatures, limit).cell_count()) catch e {
    :refused(e)
  }

  expect fast == slow
}

test "tables are the same when a kind has many parents" (seed: u64) {
  var world = random_world(seed, 14, 2, 6)
  for kind in 6..14 by 2 {
    world.parents[kind] = numbers(kind).filter(parent => (seed >> (kind * 3 + parent)) & 1 == 0)
  }

  expect_same_in(world)
}

// The methods only declare the first eight kinds. The others are below three of those each, so a
// group has many kinds with no parent in it, and a tie may need some of them and not others.
test "proposals are the same when many unrelated kinds share a group" (seed: u64) {
  arity = each(1, 2, 3)
  var world = random_world(seed, 8, arity, 5), rng = random.new(seed)
  for kind in 1..4 { world.parents[kind] = [0] }
  for _ in 0..[120, 60, 36][arity - 1] {
    world.parents.push(List.filled_by(3, _ => Size(1 + rng.below(7))))
  }

  fast = world.build()
  slow = plain.Table.build(world.hierarchy(), arity, fast.signatures)
  expect Proposed.by(() => fast.proposals(400)) == Proposed.by(() => slow.proposals(400))
}
