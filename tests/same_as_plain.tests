// Compares the tables with their plain version, whose answers are proved.

import ../dispatch { Proposal, ProposalError, Table }
import ./plain/tables as plain

import ./model { World, kinds_at, random_world, tangled_world }

type Proposed = listed(List<Proposal>) | refused(ProposalError)

fn expect_same_reports(fast: Table, slow: plain.Table) {
  expect fast.has_ambiguities() == slow.has_ambiguities()
  expect fast.ambiguities() == slow.ambiguities()
  expect (Proposed.listed(fast.proposals(200)) catch e { :refused(e) })
    == (Proposed.listed(slow.proposals(200)) catch e { :refused(e) })
}

fn expect_same_in(world: World) {
  hierarchy = world.hierarchy()
  signatures = world.signatures.map(signature => kinds_at(hierarchy, signature))
  fast = Table.build(hierarchy, world.arity, signatures)
  slow = plain.Table.build(hierarchy, world.arity, signatures)
  expect fast.cell_count() == slow.cell_count()
  for position in 0..world.arity { expect fast.groups(position) == slow.groups(position) }
  expect_same_reports(fast, slow)
  for call in world.calls() {
    kinds = kinds_at(hierarchy, call)
    expect fast.lookup(kinds) == slow.lookup(kinds)
    expect fast.proposal_for(kinds) == slow.proposal_for(kinds)
  }
}

test "small tables are the same at each arity" (seed: u64) {
  arity = each(0..7)
  kind_count = [3, 30, 12, 6, 4, 3, 2][arity]
  expect_same_in(random_world(seed, kind_count, arity, Int(seed % 14)))
  expect_same_in(tangled_world(seed, kind_count, arity, Int(seed % 7)))
}

test "tables are the same when groups and methods spill out of a word of bits" {
  seed = u64(each(0..3))
  expect_same_in(random_world(seed, 300, 1, 150))
  expect_same_in(random_world(seed, 100, 2, 200))
  expect_same_in(tangled_world(seed, 90, 2, 140))
}
