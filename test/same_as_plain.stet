// Compares the tables with their plain version, on the benchmark's workload and on shapes that are
// too large for a test.

import dispatch { Hierarchy, Kind, Table }
import /bench/workload { Runtime }
import /tests/helpers { Proposed, check }
import /tests/plain/tables as plain

// Checks a call in every cell, and all that the table reports.
fn compare(kinds: Hierarchy, arity: Size, signatures: [List<Kind>]) {
  fast = Table.build(kinds, arity, signatures)
  slow = plain.Table.build(kinds, arity, signatures)
  groups = List.filled_by(arity, position => slow.groups(position))
  check(groups == List.filled_by(arity, position => fast.groups(position)), "groups")
  check(fast.cell_count() == slow.cell_count(), "cells")
  reports = slow.ambiguities()
  check(fast.ambiguities() == reports and fast.ambiguity_count() == reports.size, "ambiguities")
  check(fast.ambiguities(reports.size / 2) == reports[..reports.size / 2], "first ambiguities")
  check(Proposed.by(() => fast.proposals()) == Proposed.by(() => slow.proposals()), "proposals")

  var call = List.filled(arity, kinds.at(0))
  for cell in 0..slow.cell_count() {
    var rest = cell
    for position, members in groups {
      group = members[rest % members.size]
      call[position] = group[cell % group.size]
      rest /= members.size
    }

    check(fast.lookup(call) == slow.lookup(call), "answers")
    if cell % 16 == 0 {
      check(fast.proposal_for(call) == slow.proposal_for(call), "signatures")
    }
  }
}

// Each set of 17 roots has a kind below it. That's too many groups for a quick lookup, and too many
// ties to list.
fn compare_subsets() {
  var kinds = Hierarchy.new(), signatures = List<List<Kind>>()
  for number in 0..17 {
    earlier = kinds.size()
    root = kinds.add("R{number}")
    signatures.push([root])
    for index in 0..earlier { _ = kinds.add("R{number}+{index}", [kinds.at(index), root]) }
  }

  compare(kinds, 1, signatures)
}

// Each method is more specific than the last at one position, and less at the other. So nearly half
// of the cells have a long tie of their own, and most of those aren't listed.
fn compare_opposed_chains() {
  var kinds = Hierarchy.new()
  var last = kinds.add("K0")
  for index in 1..250 { last = kinds.add("K{index}", [last]) }

  compare(kinds, 2, List.filled_by(250, index => [kinds.at(index), kinds.at(249 - index)]))
}

fn main() {
  runtime = Runtime.new(5000, 2000)
  for operation in runtime.operations {
    compare(runtime.kinds, operation.arity, operation.signatures)
  }

  compare_subsets()
  compare_opposed_chains()
}
