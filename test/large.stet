// Checks every answer in a table of exactly the default size limit, in a very deep hierarchy, and
// in a table with very many methods. It also times a table that has one long tie in most cells.

import dispatch { Answer, Hierarchy, Kind, Table }
import /tests/helpers { check }
import /tests/timing { check_time }

// Each of 1,023 siblings has a method as the first argument, and another as the second.
fn check_full_table() {
  var kinds = Hierarchy.new(), signatures = List<List<Kind>>()
  root = kinds.add("Any")
  for index in 1..1024 {
    kind = kinds.add("K{index}", [root])
    signatures.extend([[kind, root], [root, kind]])
  }

  built = Table.build(kinds, 2, signatures)
  check(built.cell_count() == 1 << 20, "number of cells")
  for a in 0..1024 {
    for b in 0..1024 {
      expected: Answer = match (a, b) {
        (0, 0) => :missing
        (_, 0) => :method(2 * a - 2)
        (0, _) => :method(2 * b - 1)
        else => :ambiguous([min(2 * a - 2, 2 * b - 1), max(2 * a - 2, 2 * b - 1)])
      }

      check(built.lookup([kinds.at(a), kinds.at(b)]) == expected, "answer in the full table")
    }
  }

  check(built.ambiguities().size == 1023 * 1023, "number of ambiguous cells")
}

// Every thousandth kind in a chain has a method.
fn check_deep_chain() {
  var kinds = Hierarchy.new()
  var last = kinds.add("K0")
  for index in 1..1_000_000 { last = kinds.add("K{index}", [last]) }

  built = Table.build(kinds, 1, List.filled_by(1000, method => [kinds.at(method * 1000)]))
  check(built.cell_count() == 1000 and built.proposals().is_empty(), "table for the chain")
  for index in 0..kinds.size() {
    check(built.lookup([kinds.at(index)]) == :method(index / 1000), "answer in the chain")
  }
}

// Every pair of 260 kinds has a method, unless it's one sibling twice. That's more methods than fit
// in 16 bits.
fn check_many_methods() {
  var kinds = Hierarchy.new(), signatures = Set<List<Kind>>()
  root = kinds.add("Any")
  for index in 1..260 { _ = kinds.add("K{index}", [root]) }
  for a in 0..260 {
    for b in 0..260 {
      if a != b or a == 0 { signatures.put([kinds.at(a), kinds.at(b)]) }
    }
  }

  // This kind's cells are copied from its parent's, whose methods have high numbers.
  last = kinds.at(259)
  extra = kinds.add("Extra", [last])
  signatures.put([extra, extra])

  built = Table.build(kinds, 2, signatures.keys())
  number_of = Map.of(List.filled_by(signatures.size, n => n), n => (signatures.key_at(n), Size(n)))
  for a in 0..=260 {
    for b in 0..=260 {
      call: List<Kind> = [kinds.at(a), kinds.at(b)]
      above = call.map(kind => if kind == extra { last } else { kind })
      expected: Answer = if (number_of.get(call) else number_of.get(above)) is some(method) {
        :method(method)
      } else {
        :ambiguous([number_of[[root, above[1]]], number_of[[above[0], root]]])
      }

      check(built.lookup(call) == expected, "answer among many methods")
    }
  }

  check(built.ambiguities().size == 261 and built.proposals().size == 259, "ties of many methods")
}

// Every pair of 30 roots has a method, and 900 kinds are below all the roots. Each of those has a
// method with itself, so any two that differ have a cell of their own where the first 900 tie.
fn check_repeated_tie() {
  var kinds = Hierarchy.new()
  roots = List.filled_by(30, index => kinds.add("Root{index}"))
  leaves = List.filled_by(900, index => kinds.add("Leaf{index}", roots))
  var signatures: List<List<Kind>> = List.filled_by(900, at => [roots[at / 30], roots[at % 30]])
  for leaf in leaves { signatures.push([leaf, leaf]) }

  // This should take about 50 ms.
  built = check_time(3s, "the repeated tie", () => Table.build(kinds, 2, signatures))

  tie = Answer.ambiguous(List.filled_by(900, method => Size(method)))
  for at, leaf in leaves {
    check(built.lookup([leaf, leaf]) == :method(900 + at), "answer beside the repeated tie")
    check(built.lookup([leaf, leaves[899 - at]]) == tie, "repeated tie")
  }
}

fn main() {
  check_full_table()
  check_deep_chain()
  check_many_methods()
  check_repeated_tie()
}
