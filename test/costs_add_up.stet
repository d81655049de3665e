// Checks that the time for the kinds and the time for the cells add up, and don't multiply.
//
// It draws a large table, and builds it twice: over a few extra kinds that no method declares, and
// over very many. Those make no more cells, so they should only cost the time to go through them.

import dispatch { Hierarchy, Kind, Table }
import random
import /tests/helpers { add }
import /tests/timing { timed }

const few = 500
const many = 100_000

// Going through that many kinds takes a small part of this, however large the table is.
const time_for_kinds = 500ms

// How the extra kinds get their parents.
type Bulk =
  // One kind is below all the classes, and below many that no method declares.
  | below_strangers
  // One kind is below many subclasses of the classes.
  | below_subclasses
  // One kind lists each class many times.
  | repeats
  // Each kind of a chain is also below a kind that has all the classes but one.
  | long_climb
  // Each kind is below the last two interfaces.
  | twins
  // Each kind reaches those two through parents of its own, and also lists another interface.
  | cousins
  // Each kind is below all the classes, by way of two halves, and also lists any two classes. So
  // they're all in one group, but few of them have their parents in the same groups.
  | mixed

// The kinds that methods may declare. The interfaces are a chain, and then two that are below it.
data Declarable { kinds: Hierarchy, top: Kind, classes: List<Kind>, interfaces: List<Kind> }

fn Declarable.new(class_count: Size) -> Declarable {
  var kinds = Hierarchy.new()
  top = add(edit kinds, [])
  classes = List.filled_by(class_count, _ => add(edit kinds, [top]))
  var chain: List<Kind> = [add(edit kinds, [top])]
  for _ in 0..2 { chain.push(add(edit kinds, chain.last_items(1))) }
  ends = List.filled_by(2, _ => add(edit kinds, chain.last_items(1)))
  Declarable { kinds, top, classes, interfaces: chain + ends }
}

fn Declarable.with_bulk(self, bulk: Bulk, size: Size) -> Hierarchy {
  var kinds = copy @kinds, rng = random.new(1)
  ends = @interfaces.last_items(2)
  class_at = List.filled_by(size, number => @classes[number % @classes.size])
  match bulk {
    :below_strangers => {
      strangers = List.filled_by(size, _ => add(edit kinds, [@top]))
      _ = add(edit kinds, @classes + strangers)
    }
    :below_subclasses => {
      subclasses = class_at.map(class => add(edit kinds, [class]))
      _ = add(edit kinds, subclasses)
    }
    :repeats => _ = add(edit kinds, class_at)
    :long_climb => {
      most = add(edit kinds, @classes[1..])
      var last = add(edit kinds, @classes)
      for _ in 0..size { last = add(edit kinds, [most, last]) }
    }
    :twins => for _ in 0..size { _ = add(edit kinds, ends) }
    :cousins => for _ in 0..size {
      own = ends.map(end => add(edit kinds, [end]))
      _ = add(edit kinds, own + [@interfaces[rng.below(@interfaces.size)]])
    }
    :mixed => {
      halves = @classes.chunks(@classes.size / 2).map(half => add(edit kinds, half))
      for class in class_at {
        _ = add(edit kinds, [class, @classes[rng.below(@classes.size)]] + halves[..])
      }
    }
  }

  kinds
}

// Some positions declare the classes, one or two declare interfaces, and the others take anything.
// The classes are either crossed, so that most cells tie, or paired, so that few do.
fn Declarable.draw_signatures(
  self,
  seed: u64,
  class_positions: Size,
  is_crossed: Bool,
) -> List<List<Kind>> {
  var rng = random.new(seed)
  interface_positions = 1 + rng.below(2)
  anything = List.filled(class_positions + interface_positions + rng.below(3), @top)
  var signatures = List<List<Kind>>()
  for class in @classes {
    var signature = copy anything
    for position in 0..class_positions {
      if is_crossed { signature = anything }
      signature[position] = class
      if is_crossed or position == class_positions - 1 { signatures.push(signature) }
    }
  }

  for number, interface in @interfaces {
    var signature = copy anything
    signature[..class_positions].fill(@classes[number])
    signature[class_positions + rng.below(interface_positions)] = interface
    signatures.push(signature)
  }

  // These two tie, so that there's always something to propose.
  for position in 0..2 {
    var signature = copy anything
    signature[position] = @classes[@classes.size - 1 - position]
    signatures.push_unique(signature)
  }

  var order = List.filled_by(anything.size, position => position)
  rng.shuffle(edit order)
  signatures.map(signature => order.map(position => signature[position]))
}

// The times are those of the build, the two lists and the proposal for one call.
data Run { cell_count: Size, tie_count: Size, times: [Duration; 4] }

const steps = ["the build", "the full list", "the short list", "one proposal"]

fn run(kinds: Hierarchy, signatures: [List<Kind>]) -> Run {
  arity = signatures[0].size
  (built, building) = timed(() => Table.build(kinds, arity, signatures, 1 << 22))
  (_, full) = timed(() => built.proposals() catch :too_many(_) { [] })
  (_, short) = timed(() => built.short_proposals() catch :too_many(_) { [] })
  (_, one) = timed(() => built.proposal_for(List.filled(arity, kinds.at(kinds.size() - 1))))
  Run {
    cell_count: built.cell_count(),
    tie_count: built.ambiguity_count(),
    times: [building, full, short, one],
  }
}

fn compare(bulk: Bulk, seed: u64) {
  class_positions = 2 + Int(seed % 3)
  declarable = Declarable.new([400, 38, 14][class_positions - 2])
  signatures = declarable.draw_signatures(seed, class_positions, is_crossed: seed % 2 == 0)
  small = run(declarable.with_bulk(bulk, few), signatures)
  large = run(declarable.with_bulk(bulk, many), signatures)
  if large.cell_count != small.cell_count or large.tie_count != small.tie_count {
    panic("{bulk.name} with seed {seed} has other cells")
  }

  for step, took in large.times {
    if took >= small.times[step] * 3 + time_for_kinds {
      Log.line("for {bulk.name} with seed {seed}, {steps[step]} took {took}")
      panic("the extra kinds cost time in each cell")
    }
  }
}

fn main() {
  for number, bulk in Bulk.all {
    for seed in 0..12 { compare(bulk, u64(100 * number + seed)) }
  }
}
