// Checks every answer in a table of exactly the default size limit, and in a very deep hierarchy.

import dispatch { Answer, Hierarchy, Kind, Table }

fn check(is_right: Bool, what: Str) {
  if not is_right { panic("wrong {what}") }
}

// Each of 1,023 siblings has a method as the first argument, and another as the second.
fn check_full_table() {
  var kinds = Hierarchy.new(), signatures = List<List<Kind>>()
  root = kinds.add("Any")
  for index in 1..1024 {
    kind = kinds.add("K{index}", [root])
    signatures.extend([[kind, root], [root, kind]])
  }

  built = Table.build(kinds, 2, signatures)
  check(built.cell_count() == 1 << 20, "number of cells")
  for a in 0..1024 {
    for b in 0..1024 {
      expected: Answer = match (a, b) {
        (0, 0) => :missing
        (_, 0) => :method(2 * a - 2)
        (0, _) => :method(2 * b - 1)
        else => :ambiguous([min(2 * a - 2, 2 * b - 1), max(2 * a - 2, 2 * b - 1)])
      }

      check(built.lookup([kinds.at(a), kinds.at(b)]) == expected, "answer in the full table")
    }
  }

  check(built.ambiguities().size == 1023 * 1023, "number of ambiguous cells")
}

// Every thousandth kind in a chain has a method.
fn check_deep_chain() {
  var kinds = Hierarchy.new()
  var last = kinds.add("K0")
  for index in 1..1_000_000 { last = kinds.add("K{index}", [last]) }

  built = Table.build(kinds, 1, List.filled_by(1000, method => [kinds.at(method * 1000)]))
  check(built.cell_count() == 1000 and built.proposals().is_empty(), "table for the chain")
  for index in 0..kinds.size() {
    check(built.lookup([kinds.at(index)]) == :method(index / 1000), "answer in the chain")
  }
}

fn main() {
  check_full_table()
  check_deep_chain()
}
