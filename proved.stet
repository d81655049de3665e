// The rules that compare several calls. This file is only here for its proofs.

import ./dispatch { Ambiguity, Answer, Hierarchy, Kind, Table }
import ./src/needed
import ./src/search
import ./src/tables

// Two kinds share a group exactly when the same methods accept them at that position.
pub proof fn groups_are_exact(built: Table, position: Size, a: Kind, b: Kind) {
  require position < built.arity() and built.hierarchy.has(a) and built.hierarchy.has(b)
  claim (built.group_of(position, a) == built.group_of(position, b))
    == every signature in built.signatures {
      built.hierarchy.is_a(a, signature[position]) == built.hierarchy.is_a(b, signature[position])
    }

  tables.groups_differ_by_methods(built, position, a, b)
}

pub data NewKind { name: Text, parents: List<Kind> }

// Adding kinds never changes the answers for existing ones. If the kinds can be added and the table
// still fits, it gives the same answer as before to every call that it covered.
pub fn add_kinds_and_compare(
  kinds: Hierarchy,
  before: Table,
  added: [NewKind],
  max_cells: Size,
  call: [Kind],
) -> Bool? {
  require call.size == before.arity() and call.all(kind => kinds.has(kind))
  proved require identical(kinds, before.hierarchy)
  claim succeeds and result != false

  var hierarchy = copy kinds
  for kind in added {
    // The kinds that were there keep their parents.
    invariant hierarchy.extends(before.hierarchy)

    _ = hierarchy.add(kind.name, kind.parents) catch _ { return none }
  }

  after = Table.build(hierarchy, before.arity(), before.signatures, max_cells) catch :too_large(_) {
    return none
  }

  earlier = before.lookup(call)
  later = after.lookup(call)
  proof search.new_kinds_change_nothing(
    before.hierarchy, hierarchy, before.signatures, call, earlier,
  )
  proof search.answer_is_unique(hierarchy, before.signatures, call, earlier, later)
  later == earlier
}

// For the kinds that a table has, the two forms of lookup agree.
pub fn look_up_both_ways(kinds: Hierarchy, built: Table, call: [Kind]) -> Bool {
  require call.size == built.arity() and call.all(kind => built.has(kind))
  proved require kinds.extends(built.hierarchy)
  claim succeeds and result

  plain = built.lookup(call)
  passed = built.lookup_in(kinds, call)
  proof search.new_kinds_change_nothing(built.hierarchy, kinds, built.signatures, call, plain)
  proof search.answer_is_unique(kinds, built.signatures, call, plain, passed)
  passed == plain
}

// A kind can be called on as soon as it's added, at any position, with no new build. The hierarchy
// then still suits the table, so this holds for the next kind too.
pub fn add_kind_and_call(
  edit kinds: Hierarchy,
  built: Table,
  added: NewKind,
  is_abstract: Bool,
  take call: List<Kind>,
  position: Size,
) -> Answer? {
  require position < call.size == built.arity() and call.all(kind => kinds.has(kind))
  proved require kinds.extends(built.hierarchy)
  claim kinds.extends(built.hierarchy)
  claim succeeds and (result is not none) == (kinds.size() > (old kinds).size())

  call[position] = kinds.add(added.name, added.parents, is_abstract) catch _ { return none }
  built.lookup_in(kinds, call)
}

// Putting off a build changes no call. If the table fits with the newer kinds, it gives what the
// earlier one does by `lookup_in`.
pub fn skip_build_and_compare(
  kinds: Hierarchy,
  before: Table,
  max_cells: Size,
  call: [Kind],
) -> Bool? {
  require call.size == before.arity() and call.all(kind => kinds.has(kind))
  proved require kinds.extends(before.hierarchy)
  claim succeeds and result != false

  after = Table.build(kinds, before.arity(), before.signatures, max_cells) catch :too_large(_) {
    return none
  }

  earlier = before.lookup_in(kinds, call)
  later = after.lookup(call)
  proof search.answer_is_unique(kinds, before.signatures, call, earlier, later)
  later == earlier
}

// No method is ever lost: a call with just its signature gets it, whatever the other methods are.
pub fn call_own_signature(built: Table, method: Size) -> Answer {
  require method < built.signatures.size
  claim succeeds and result == :method(method)

  signature = built.signatures[method]
  answer = built.lookup(signature)
  proof search.answer_is_unique(
    built.hierarchy,
    built.signatures,
    signature,
    answer,
    :method(method),
  )
  answer
}

// Lookups and reports mean the same by a tie. A lookup's claim says which methods are unbeaten, and
// the claims of the reports and the proposals say that none wins. No other proof needs this, but
// without it those could be about different calls.
pub proof fn tie_is_ambiguous(
  hierarchy: Hierarchy,
  signatures: [List<Kind>],
  call: [Kind],
  tied: [Size],
) {
  require tied.size >= 2 and search.lists_unbeaten(hierarchy, signatures, call, tied)
  claim search.is_ambiguous(hierarchy, signatures, call)
}

// The reports with a limit are exactly the start of the full list, and the count is its length.
pub fn limit_reports_and_compare(built: Table, max_reports: Size) -> Bool {
  claim result

  all = built.ambiguities()
  first = built.ambiguities(max_reports)
  prove every number, report in first { report == all[number] } by {
    tables.report_is_unique(built, number, report, all[number])
  }

  first == all.first_items(max_reports) and built.ambiguity_count() == all.size
}

// With no limit, every ambiguous call is in a cell that's reported.
pub fn report_every_tie(built: Table) -> List<Ambiguity> {
  claim every call: List<Kind> {
    if search.is_call(built.hierarchy, built.arity(), call)
        and search.is_ambiguous(built.hierarchy, built.signatures, call) {
      any report in result { built.is_report_of(call, report) }
    }
  }

  built.ambiguities()
}

// Taking the table's advice works. If there are proposals, the table can be built with them under
// the same limit, and then no call ties.
pub fn add_proposals_and_build(
  kinds: Hierarchy,
  before: Table,
  max_cells: Size,
  max_proposals: Size,
) -> Table? {
  proved require identical(kinds, before.hierarchy) and max_cells == before.max_cells()
  claim succeeds and if result is some(after) { not after.has_ambiguities() }

  proposals = before.proposals(max_proposals) catch _ { return none }
  signatures = before.signatures + proposals.map(proposal => proposal.signature)
  Table.build(kinds, before.arity(), signatures, max_cells)
}

// Taking the proposals changes no call by surprise. One that goes to a proposal had the answer that
// its `replaces` names, and any other keeps its method or its miss.
pub fn add_proposals_and_compare(
  kinds: Hierarchy,
  before: Table,
  max_cells: Size,
  max_proposals: Size,
  call: [Kind],
) -> Bool? {
  require call.size == before.arity() and call.all(kind => kinds.has(kind))
  proved require identical(kinds, before.hierarchy) and max_cells == before.max_cells()
  claim succeeds and result != false

  given = before.signatures
  proposals = before.proposals(max_proposals) catch _ { return none }
  all = given + proposals.map(proposal => proposal.signature)
  earlier = before.lookup(call)
  later = Table.build(kinds, before.arity(), all, max_cells).lookup(call)
  if later is :method(method) and method >= given.size {
    replaces = proposals[method - given.size].replaces
    proof search.winner_stands_for_call(before.hierarchy, given, all, call, method, replaces)
    proof search.answer_is_unique(before.hierarchy, given, call, earlier, replaces)
    return earlier == replaces
  }

  proof search.unchanged_without_additions(before.hierarchy, given, all, call, later)
  proof search.answer_is_unique(before.hierarchy, given, call, earlier, later)
  later == earlier
}

// Whether the two have the same kinds with the same parents, whichever of them are abstract.
spec fn have_same_parents(a: Hierarchy, b: Hierarchy) -> Bool { a.extends(b) and b.extends(a) }

// Making kinds abstract, or concrete, changes no lookup. The table still fits, too.
pub fn rebuild_and_compare(kinds: Hierarchy, before: Table, max_cells: Size, call: [Kind]) -> Bool {
  require call.size == before.arity() and call.all(kind => kinds.has(kind))
  proved require have_same_parents(kinds, before.hierarchy) and before.cell_count() <= max_cells
  claim succeeds and result

  proof search.same_kinds_need_same_cells(
    before.hierarchy,
    kinds,
    before.arity(),
    before.signatures,
    max_cells,
  )
  earlier = before.lookup(call)
  later = Table.build(kinds, before.arity(), before.signatures, max_cells).lookup(call)
  proof search.new_kinds_change_nothing(before.hierarchy, kinds, before.signatures, call, earlier)
  proof search.answer_is_unique(kinds, before.signatures, call, earlier, later)
  later == earlier
}

// Nor does it change which kinds share a group.
pub proof fn abstract_kinds_change_no_group(
  one: Table,
  other: Table,
  position: Size,
  a: Kind,
  b: Kind,
) {
  require have_same_parents(one.hierarchy, other.hierarchy) and one.signatures == other.signatures
  require position < one.arity() == other.arity() and one.hierarchy.has(a) and one.hierarchy.has(b)
  claim (one.group_of(position, a) == one.group_of(position, b))
    == (other.group_of(position, a) == other.group_of(position, b))

  tables.groups_differ_by_methods(one, position, a, b)
  tables.groups_differ_by_methods(other, position, a, b)
  search.alike_kinds_stay_alike(one.hierarchy, other.hierarchy, one.signatures, position, a, b)
}

// With no abstract kinds, the short list leaves out none of the proposals.
pub fn shorten_and_compare(built: Table, max_proposals: Size) -> Bool? {
  proved require every kind: Kind {
    built.hierarchy.has(kind) == built.hierarchy.is_concrete(kind)
  }

  claim result != false

  full = built.proposals(max_proposals) catch _ { return none }
  short = built.short_proposals(max_proposals) catch _ { return none }
  added = short.map(proposal => proposal.signature)
  all = built.signatures + added
  prove needed.settles(built.hierarchy, built.arity(), built.signatures, all)
  prove every proposal in full { needed.has_signature(all, proposal.signature) }

  full.all(proposal => added.has(proposal.signature))
}
