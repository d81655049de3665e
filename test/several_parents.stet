// Builds tables of a million cells over 100,000 kinds, of which some have several parents. Each
// build, list of proposals and proposal for one call has two seconds, in any order of the
// arguments.

import dispatch { Hierarchy, Kind, Proposal, Table }
import /tests/helpers { Proposed, check }
import /tests/timing { check_time }

const time_limit = 2s

// Says which of the original positions comes at each place.
data Order { positions: List<Size> }

fn Order.of(self, kinds: [Kind]) -> List<Kind> { @positions.map(position => kinds[position]) }

fn orders_of_four() -> List<Order> {
  var orders: List<List<Size>> = [[]]
  for position in 0..4 {
    orders = orders.flat_map(order => {
      List.filled_by(position + 1, at => order[..at] + [Size(position)] + order[at..])
    })
  }

  orders.map(positions => Order { positions })
}

fn build(kinds: Hierarchy, signatures: [List<Kind>]) -> Table {
  check_time(time_limit, "a build", () => Table.build(kinds, signatures[0].size, signatures))
}

// No kind is abstract, so the short list has to be the full one.
fn propose(built: Table) -> Proposed {
  full = check_time(time_limit, "the full list", () => Proposed.by(() => built.proposals()))
  short = check_time(time_limit, "the short list", () => Proposed.by(() => built.short_proposals()))
  check(short == full, "short list")
  full
}

fn propose_for(built: Table, call: [Kind]) -> List<Kind>? {
  check_time(time_limit, "one proposal", () => built.proposal_for(call))
}

// Null is below all the classes.
data Classes { kinds: Hierarchy, top: Kind, c: List<Kind>, null: Kind }

fn add_classes() -> Classes {
  var kinds = Hierarchy.new()
  top = kinds.add("Any")
  c = List.filled_by(100_000, number => kinds.add("C{number}", [top]))
  null = kinds.add("Null", c)
  Classes { kinds, top, c, null }
}

fn check_crossed_classes(classes: Classes, order: Order) {
  Classes { kinds, top, c, null } = classes
  var signatures: List<List<Kind>> = [[c[0], top, top, top], [c[1], top, top, top]]
  for own in c[..500] {
    signatures.extend([[top, own, top, top], [top, top, own, top]])
  }

  built = build(kinds, signatures.map(signature => order.of(signature)))
  check(built.cell_count() == 1_008_016, "number of cells")
  check(built.lookup(order.of([c[600], c[600], c[7], null])) == :method(17), "method")
  check(built.lookup(order.of([null, c[600], c[600], top])) == :ambiguous([0, 1]), "tie")
  check(built.lookup(order.of([c[600], top, top, top])) == :missing, "miss")
  check(propose(built) == :refused(:too_many(10_000)), "proposals")

  call = order.of([null, null, null, top])
  check(propose_for(built, call) == call, "proposal for a call")
}

// The first method takes anything, and each of the others has one class at one position.
fn build_wide(classes: Classes, arity: Size, class_count: Size) -> Table {
  var signatures: List<List<Kind>> = [List.filled(arity, classes.top)]
  for position in 0..arity {
    for own in classes.c[..class_count] {
      signatures.push(List.filled_by(arity, at => if at == position { own } else { classes.top }))
    }
  }

  built = build(classes.kinds, signatures)
  check(propose(built) == :refused(:too_many(10_000)), "proposals")
  call = List.filled(arity, classes.null)
  check(propose_for(built, call) == call, "proposal for a call")
  built
}

fn check_wide_tables(classes: Classes) {
  tops = List.filled(5, classes.top)
  six = build_wide(classes, 6, 8)
  check(six.cell_count() == 1_000_000 and six.ambiguity_count() == 999_951, "cells of six")
  check(six.lookup(tops + [classes.c[7]]) == :method(48), "method")
  check(six.lookup([classes.null] + tops[..]) == :ambiguous([1, 2, 3, 4, 5, 6, 7, 8]), "tie")

  ten = build_wide(classes, 10, 2)
  check(ten.cell_count() == 1_048_576 and ten.ambiguity_count() == 1_048_555, "cells of ten")
}

fn check_paired_classes(classes: Classes, order: Order) {
  Classes { kinds, top, c, null } = classes
  var signatures: List<List<Kind>> = c[..500].map(own => [own, own, top, top])
  signatures.extend([[c[0], c[0], c[0], top], [c[1], c[1], c[1], top]])
  built = build(kinds, signatures.map(signature => order.of(signature)))
  check(built.cell_count() == 1_008_016 and built.ambiguity_count() == 4, "cells")

  expected = [top, c[0], c[1], null].map(third => {
    signature = order.of([null, null, third, top])
    Proposal { signature, replaces: built.lookup(signature) }
  })

  check(propose(built) == :listed(expected), "proposals")
  call = order.of([null, null, null, null])
  check(propose_for(built, call) == expected[3].signature, "proposal for a call")
}

// Many kinds are below both A and B.
data Twins { kinds: Hierarchy, top: Kind, a: Kind, b: Kind, k: List<Kind>, last: Kind }

fn add_twins() -> Twins {
  var kinds = Hierarchy.new()
  top = kinds.add("Any")
  a = kinds.add("A", [top])
  b = kinds.add("B", [top])
  k = List.filled_by(500, number => kinds.add("K{number}", [top]))
  twins = List.filled_by(100_000, number => kinds.add("T{number}", [a, b]))
  Twins { kinds, top, a, b, k, last: twins[twins.size - 1] }
}

fn check_twins(twins: Twins, order: Order) {
  Twins { kinds, top, a, b, k, last } = twins
  var signatures: List<List<Kind>> = k.map(own => [own, own, top, top])
  signatures.extend([[k[0], k[0], a, top], [k[1], k[1], b, top]])
  signatures.extend([[k[2], top, top, top], [top, k[3], top, top]])
  built = build(kinds, signatures.map(signature => order.of(signature)))
  check(built.cell_count() == 1_004_004, "number of cells")

  signature = order.of([k[2], k[3], top, top])
  expected = Proposal { signature, replaces: :ambiguous([502, 503]) }
  check(propose(built) == :listed([expected]), "proposals")
  call = order.of([k[2], k[3], last, last])
  check(propose_for(built, call) == signature, "proposal for a call")
}

fn main() {
  classes = add_classes()
  twins = add_twins()
  check_wide_tables(classes)
  for order in orders_of_four() {
    check_crossed_classes(classes, order)
    check_paired_classes(classes, order)
    check_twins(twins, order)
  }
}
