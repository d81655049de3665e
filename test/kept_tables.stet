// Loads 2,000 modules as a runtime would. Each adds two kinds, and builds a table that's kept.

import dispatch { Ambiguity, Hierarchy, Kind, Miss, Survey, Table }
import /tests/helpers { check }
import /tests/peak { check_peak }

data Loaded { root: Kind, a: List<Kind>, b: List<Kind>, tables: List<Table> }

// A module's kinds are A, which is below the root, and B, which is below A.
fn load(
  only_b_is_concrete: Bool,
  signatures_for: fn(Kind, Kind, Kind) -> List<List<Kind>>,
) -> Loaded {
  var kinds = Hierarchy.new()
  var loaded = Loaded { root: kinds.add("Any", [], only_b_is_concrete), a: [], b: [], tables: [] }
  for module in 0..2000 {
    a = kinds.add("A{module}", [loaded.root], only_b_is_concrete)
    b = kinds.add("B{module}", [a])
    loaded.a.push(a)
    loaded.b.push(b)
    loaded.tables.push(Table.build(kinds, 2, signatures_for(loaded.root, a, b)))
  }

  loaded
}

fn check_untied() {
  Loaded { root, a, b, tables } =
    load(only_b_is_concrete: false, (top, a, b) => [[top, top], [a, top], [b, a]])
  first = tables[0]
  check(tables.all(built => built.cell_count() == 6), "number of cells")
  check(first.lookup([b[0], b[0]]) == :method(2), "answer for (B0, B0)")
  check(first.lookup([b[0], root]) == :method(1), "answer for (B0, Any)")
  check(first.groups(1) == [[root], [a[0], b[0]]], "groups")
  check(tables[1999].lookup([b[0], b[0]]) == :method(0), "answer in the last table")

  answer = first.lookup([a[1], root]) catch problem {
    check(problem == :unknown_kind(a[1]), "refusal of a later kind")
    return
  }

  panic("a later kind got {answer}")
}

fn check_tied() {
  Loaded { a, b, tables, .. } = load(only_b_is_concrete: false, (top, a, _) => [[a, top], [top, a]])
  for module, built in tables {
    top: List<Kind> = [a[module], a[module]]
    check(built.ambiguities() == [Ambiguity { groups: [1, 1], example: top, tied: [0, 1] }], "tie")
    check(built.proposals().map(proposal => proposal.signature) == [top], "proposals")
    check(built.proposal_for([b[module], b[module]]) == top, "proposal for (B, B)")
  }
}

fn check_surveys() {
  Loaded { b, tables, .. } = load(only_b_is_concrete: true, (top, a, _) => [[a, top], [top, a]])
  tie = Ambiguity { groups: [1, 1], example: [b[0], b[0]], tied: [0, 1] }
  first = Survey { winners: [], tie_count: 1, miss_count: 0, ties: [tie], misses: [] }
  check(tables[0].survey() == first, "survey of the first table")

  second = Survey {
    winners: [0, 1],
    tie_count: 1,
    miss_count: 1,
    ties: [Ambiguity { ..tie, example: [b[1], b[1]] }],
    misses: [Miss { groups: [0, 0], example: [b[0], b[0]] }],
  }

  check(tables[1].survey() == second, "survey of the second table")
}

// Every kind has the same 30 parents, which no method declares.
fn check_many_parents() {
  var kinds = Hierarchy.new(), tables = List<Table>()
  root = kinds.add("Any")
  traits = List.filled_by(30, number => kinds.add("Trait{number}", [root]))
  for module in 0..2000 {
    a = kinds.add("A{module}", traits)
    _ = kinds.add("B{module}", [a] + traits[..])
    tables.push(Table.build(kinds, 2, [[a, root], [root, a]]))
  }

  check(tables.all(built => built.proposals().size == 1), "proposals with many parents")
}

// The methods declare seventy kinds, and every later kind has the same parents, below the last.
fn check_many_declared(parent_count: Size) {
  var kinds = Hierarchy.new(), tables = List<Table>()
  root = kinds.add("Any")
  d = List.filled_by(70, number => kinds.add("D{number}", [root]))
  e = List.filled_by(parent_count, number => kinds.add("E{number}", [d[69]]))
  var signatures: List<List<Kind>> = d.map(own => [own, root])
  signatures.extend([[e[0], root], [root, d[0]]])
  for number in 0..4000 {
    _ = kinds.add("N{number}", e)
    if number % 2 == 1 { tables.push(Table.build(kinds, 2, signatures)) }
  }

  proposed: List<List<Kind>> = (d + [e[0]]).map(own => [own, d[0]])
  for built in [tables[0], tables[1999]] {
    check(built.cell_count() == 144, "number of cells with many declared kinds")
    check(built.proposals().map(proposal => proposal.signature) == proposed, "71 proposals")
  }

  last = kinds.at(kinds.size() - 1)
  check(tables[1999].lookup([last, root]) == :method(70), "answer for (N3999, Any)")
  check(tables[1999].lookup([last, d[0]]) == :ambiguous([70, 71]), "answer for (N3999, D0)")
}

fn main() {
  check_untied()
  check_peak(50_000_000, "the tables with no ties")
  check_tied()
  check_peak(50_000_000, "the tables with ties")
  check_surveys()
  check_peak(50_000_000, "the tables with abstract kinds")
  check_many_parents()
  check_peak(50_000_000, "the tables whose kinds have many parents")
  check_many_declared(parent_count: 2)
  check_peak(50_000_000, "the tables that declare many kinds")
  check_many_declared(parent_count: 30)
  check_peak(50_000_000, "the tables that declare many kinds, above kinds with many parents")
}
