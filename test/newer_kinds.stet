// Calls on newer kinds, in hierarchies and tables that are too large for a lookup to go through.

import dispatch { Answer, Hierarchy, Kind, Table }
import random
import /tests/helpers { add, check }
import /tests/shapes
import /tests/timing { check_time }

// The newer kinds are 100,000 deep. In the ladder, each is below the two before it.
fn call_deep_kinds() {
  var kinds = Hierarchy.new()
  shape = add(edit kinds, [])
  circle = add(edit kinds, [shape])
  square = add(edit kinds, [shape])
  built = Table.build(kinds, 2, [[shape, shape], [circle, shape], [shape, circle]], max_cells: 4)
  for (parent_count, what) in [(1, "chain"), (2, "ladder")] {
    var added: List<Kind> = [circle]
    for _ in 0..100_000 { added.push(add(edit kinds, added.last_items(parent_count))) }
    check_time(500ms, "the deep {what}", () => {
      answer = built.lookup_in(kinds, [added[100_000], square])
      check(answer == :method(1), "answer below the {what}")
    })
  }
}

// Returns a table of 2^20 cells over 1,024 kinds. Method i declares kind i first, and method
// 1,023 + i declares it second.
fn build_crossed(edit kinds: Hierarchy, is_chain: Bool) -> (Table, List<Kind>) {
  var all: List<Kind> = [add(edit kinds, [])]
  for _ in 1..1024 {
    all.push(add(edit kinds, if is_chain { all.last_items(1) } else { all[..1] }))
  }

  firsts: List<List<Kind>> = all.map(kind => [kind, all[0]])
  seconds: List<List<Kind>> = all[1..].map(kind => [all[0], kind])
  built = Table.build(kinds, 2, firsts + seconds)
  check(built.cell_count() == 1 << 20, "number of cells")
  (built, all)
}

fn call_with_one_parent() {
  var kinds = Hierarchy.new(), added = List<Kind>()
  (built, chain) = build_crossed(edit kinds, is_chain: true)
  for number, kind in chain {
    added.push(add(edit kinds, [kind]))
    check(built.lookup_in(kinds, [added[number], chain[0]]) == :method(number), "first answer")
  }

  check(built.lookup_in(kinds, [added[0], added[7]]) == :method(1030), "answer for (N0, N7)")
  check(built.lookup_in(kinds, [added[5], added[7]]) == :ambiguous([5, 1030]), "tie for (N5, N7)")
  check_time(1s, "a million lookups", () => {
    for count in 0..1_000_000 {
      number = count % 1024
      check(built.lookup_in(kinds, [added[number], chain[0]]) == :method(number), "later answer")
    }
  })
}

// Neither the table's 100,000 methods nor the 100,000 kinds above one parent bear on this call.
fn call_with_two_parents() {
  var kinds = Hierarchy.new()
  declared = List.filled_by(100_000, _ => add(edit kinds, []))
  var deep = declared[7]
  for _ in 0..100_000 { deep = add(edit kinds, [deep]) }
  built = Table.build(kinds, 1, declared.map(kind => [kind]))
  both = add(edit kinds, [deep, declared[5]])
  check_time(1s, "100,000 lookups below two kinds", () => {
    for _ in 0..100_000 {
      check(built.lookup_in(kinds, [both]) == :ambiguous([5, 7]), "tie below two kinds")
    }
  })
}

// The newer kind is below every group, so all of the cells bear on its call.
fn call_with_every_parent(is_chain: Bool) {
  var kinds = Hierarchy.new()
  (built, all) = build_crossed(edit kinds, is_chain)
  bottom = add(edit kinds, all)
  tied: List<Size> = if is_chain { [1023, 2046] } else { List.filled_by(2046, at => Size(at + 1)) }
  tie = Answer.ambiguous(tied)
  check_time(2s, "500 lookups below every kind", () => {
    for _ in 0..500 {
      check(built.lookup_in(kinds, [bottom, bottom]) == tie, "tie below every kind")
    }
  })
}

// Adds kinds below a few or many of a drawn shape's, and compares their calls with a new table's.
// Returns false if that doesn't fit.
fn compare_with_new_table(seed: u64, arity: Size, band_size: Size) -> Bool {
  shape = shapes.draw(seed, arity, band_size)
  var rng = random.new(seed), kinds = copy shape.kinds
  added = [1, 2, 2, 3, 9, 70, 200].map(parent_count => {
    parents = List.filled_by(parent_count, _ => kinds.at(rng.below(kinds.size())))
    add(edit kinds, parents)
  })

  rebuilt = Table.build(kinds, arity, shape.signatures) catch :too_large(_) { return false }
  built = Table.build(shape.kinds, arity, shape.signatures)
  for _ in 0..20 {
    call = List.filled_by(arity, _ => added[rng.below(added.size)])
    check(built.lookup_in(kinds, call) == rebuilt.lookup(call), "answer with seed {seed}")
  }

  true
}

fn main() {
  call_deep_kinds()
  call_with_one_parent()
  call_with_two_parents()
  call_with_every_parent(is_chain: true)
  call_with_every_parent(is_chain: false)
  for (arity, band_size) in [(1, 3000), (2, 450)] {
    var compared = 0
    for seed in 0..100 {
      compared += Int(compare_with_new_table(u64(seed), arity, band_size))
    }

    if compared < 50 { panic("too few of the shapes fit") }
  }
}
