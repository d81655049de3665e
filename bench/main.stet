// Times building, looking up and reporting, on tables of up to the default size limit.

import dispatch { Hierarchy, Kind, Table }
import random

const call_count = 10_000_000

fn timed<T: Owned, E>(label: Str, work: fn() -> T fails E) -> T fails E {
  start = Clock.monotonic()
  outcome = work()
  Console.print("  {label}: {(Clock.monotonic() - start).ms()} ms")
  outcome
}

fn measure(title: Str, kinds: Hierarchy, arity: Size, signatures: [List<Kind>]) {
  Console.print("{title}: {kinds.size()} kinds, {signatures.size} methods")
  built = timed("build", () => Table.build(kinds, arity, signatures))
  ambiguities = timed("ambiguities", () => built.ambiguities().size)
  proposals = timed("proposals", () => "{built.proposals().size} proposals" catch e { "{e}" })
  Console.print("  {built.cell_count()} cells, {ambiguities} ambiguous, {proposals}")
  time_lookups(kinds, built)
}

// Only calls that aren't ambiguous are timed here. A tie costs what it does in the report.
fn time_lookups(kinds: Hierarchy, built: Table) {
  var rng = random.new(2), arguments = List<Kind>()
  arity = built.arity()
  for _ in 0..100_000 {
    call = List.filled_by(arity, _ => kinds.at(rng.below(kinds.size())))
    if built.lookup(call) is not :ambiguous(_) { arguments.extend(call) }
  }

  var total = 0, at = 0
  start = Clock.monotonic()
  for _ in 0..call_count {
    if built.lookup(arguments[at..at + arity]) is :method(method) { total += method }
    at = if at + arity == arguments.size { 0 } else { at + arity }
  }

  nanos = (Clock.monotonic() - start).float_seconds() * 1e9 / F64(call_count)
  Console.print("  lookup: {nanos.to_fixed(1)} ns (checksum {total})")
}

// One kind in ten has a second parent, and methods favor the more general kinds.
fn measure_classes(kind_count: Size, arity: Size, method_count: Size, declared_count: Size) {
  var rng = random.new(1), kinds = Hierarchy.new(), signatures = Set<List<Kind>>()
  _ = kinds.add("Any")
  for index in 1..kind_count {
    parent_count = if rng.below(10) == 0 { 2 } else { 1 }
    _ = kinds.add("K{index}", List.filled_by(parent_count, _ => kinds.at(rng.below(index))))
  }

  while signatures.size < method_count {
    signatures.put(List.filled_by(arity, _ => kinds.at(rng.below(declared_count))))
  }

  measure("classes, arity {arity}", kinds, arity, signatures.into_list())
}

// Every kind has a method as the first argument and another as the second, so nearly all calls tie.
fn measure_crossed(title: Str, kind_count: Size, is_chain: Bool) {
  var kinds = Hierarchy.new(), signatures = List<List<Kind>>()
  root = kinds.add("Any")
  for index in 1..kind_count {
    kind = kinds.add("K{index}", [if is_chain { kinds.at(index - 1) } else { root }])
    signatures.extend([[kind, root], [root, kind]])
  }

  measure(title, kinds, 2, signatures)
}

// Each level has two kinds, which are below both on the level above, so each takes another round.
fn measure_ladder(level_count: Size) {
  var kinds = Hierarchy.new()
  var level: List<Kind> = [kinds.add("L0"), kinds.add("R0")]
  signatures: List<List<Kind>> = [[level[0]], [level[1]]]
  for depth in 1..level_count {
    level = [kinds.add("L{depth}", level), kinds.add("R{depth}", level)]
  }

  measure("a ladder", kinds, 1, signatures)
}

// Two chains have a method on every kind, and each of the other kinds is below a link of each.
fn measure_bridged(link_count: Size) {
  var rng = random.new(3), kinds = Hierarchy.new(), signatures = List<List<Kind>>()
  root = kinds.add("Any")
  var chains: List<List<Kind>> = [[root], [root]]
  for link in 1..link_count {
    for side, edit chain in chains {
      kind = kinds.add("K{side}_{link}", [chain[link - 1]])
      chain.push(kind)
      signatures.push([kind, kind])
    }
  }

  for bridge in 0..2 * link_count {
    _ = kinds.add("B{bridge}", chains.map(chain => chain[rng.below(link_count)]))
  }

  measure("bridged chains", kinds, 2, signatures)
}

// Each position only has two groups, so a row of the table is as short as it can be.
fn measure_wide(arity: Size) {
  var kinds = Hierarchy.new()
  general = kinds.add("General")
  special = kinds.add("Special", [general])
  signatures = List.filled_by(arity + 1, count => {
    List.filled_by(arity, position => if position < count { special } else { general })
  })

  measure("many positions", kinds, arity, signatures)
}

fn measure_tiny() {
  var kinds = Hierarchy.new()
  shape = kinds.add("Shape")
  circle = kinds.add("Circle", [shape])
  signatures: List<List<Kind>> = [[shape, shape], [circle, shape], [shape, circle]]
  Console.print("100,000 tiny tables")
  _ = timed("build", () => {
    List.filled(100_000, 0).sum(_ => Table.build(kinds, 2, signatures).cell_count())
  })

  built = Table.build(kinds, 2, signatures)
  _ = timed("ambiguities", () => List.filled(100_000, 0).sum(_ => built.ambiguities().size))
  _ = timed("proposals", () => List.filled(100_000, 0).sum(_ => built.proposals().size))
  time_lookups(kinds, built)
}

fn main() {
  measure_tiny()
  measure_classes(200, 2, 40, 30)
  measure_classes(100_000, 2, 140, 21)
  measure_classes(1200, 2, 2000, 500)
  measure_classes(1000, 3, 60, 15)
  measure_classes(1_000_000, 1, 5000, 1_000_000)
  measure_crossed("crossed siblings", 1024, false)
  measure_crossed("a crossed chain", 1024, true)
  measure_ladder(1000)
  measure_bridged(250)
  measure_wide(6)
  measure_wide(20)
}
