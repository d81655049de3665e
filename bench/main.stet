// Times building, looking up and reporting, on tables of up to the default size limit.

import dispatch { Hierarchy, Kind, Table }
import random

const call_count = 10_000_000

fn timed<T: Owned, E>(label: Str, work: fn() -> T fails E) -> T fails E {
  start = Clock.monotonic()
  outcome = work()
  Console.print("  {label}: {(Clock.monotonic() - start).ms()} ms")
  outcome
}

fn measure(title: Str, kinds: Hierarchy, arity: Size, signatures: [List<Kind>]) {
  Console.print("{title}: {kinds.size()} kinds, {signatures.size} methods")
  built = timed("build", () => Table.build(kinds, arity, signatures))
  ambiguities = timed("ambiguities", () => built.ambiguities().size)
  proposals = timed("proposals", () => "{built.proposals().size} proposals" catch e { "{e}" })
  Console.print("  {built.cell_count()} cells, {ambiguities} ambiguous, {proposals}")
  time_lookups(built)
}

// Only calls that aren't ambiguous are timed here. A tie costs what it does in the report.
fn time_lookups(built: Table) {
  var rng = random.new(2), arguments = List<Kind>()
  arity = built.arity()
  for _ in 0..100_000 {
    call = List.filled_by(arity, _ => built.hierarchy.at(rng.below(built.hierarchy.size())))
    if built.lookup(call) is not :ambiguous(_) { arguments.extend(call) }
  }

  var total = 0, at = 0
  start = Clock.monotonic()
  for _ in 0..call_count {
    if built.lookup(arguments[at..at + arity]) is :method(method) { total += method }
    at = if at + arity == arguments.size { 0 } else { at + arity }
  }

  nanos = (Clock.monotonic() - start).float_seconds() * 1e9 / F64(call_count)
  Console.print("  lookup: {nanos.to_fixed(1)} ns (checksum {total})")
}

// One kind in ten has a second parent, and methods favor the more general kinds.
fn measure_classes(kind_count: Size, arity: Size, method_count: Size, declared_count: Size) {
  var rng = random.new(1), kinds = Hierarchy.new(), signatures = Set<List<Kind>>()
  _ = kinds.add("Any")
  for index in 1..kind_count {
    parent_count = if rng.below(10) == 0 { 2 } else { 1 }
    _ = kinds.add("K{index}", List.filled_by(parent_count, _ => kinds.at(rng.below(index))))
  }

  while signatures.size < method_count {
    signatures.put(List.filled_by(arity, _ => kinds.at(rng.below(declared_count))))
  }

  measure("classes, arity {arity}", kinds, arity, signatures.into_list())
}

// Every kind has a method as the first argument and another as the second, so nearly all calls tie.
fn measure_crossed(title: Str, kind_count: Size, is_chain: Bool) {
  var kinds = Hierarchy.new(), signatures = List<List<Kind>>()
  root = kinds.add("Any")
  for index in 1..kind_count {
    kind = kinds.add("K{index}", [if is_chain { kinds.at(index - 1) } else { root }])
    signatures.extend([[kind, root], [root, kind]])
  }

  measure(title, kinds, 2, signatures)
}

// Each level has two kinds, which are below both on the level above, so each takes another round.
fn measure_ladder(level_count: Size) {
  var kinds = Hierarchy.new()
  var level: List<Kind> = [kinds.add("L0"), kinds.add("R0")]
  signatures: List<List<Kind>> = [[level[0]], [level[1]]]
  for depth in 1..level_count {
    level = [kinds.add("L{depth}", level), kinds.add("R{depth}", level)]
  }

  measure("a ladder", kinds, 1, signatures)
}

fn main() {
  measure_classes(200, 2, 40, 30)
  measure_classes(100_000, 2, 140, 21)
  measure_classes(1200, 2, 2000, 500)
  measure_classes(1000, 3, 60, 15)
  measure_classes(1_000_000, 1, 5000, 1_000_000)
  measure_crossed("crossed siblings", 1024, false)
  measure_crossed("a crossed chain", 1024, true)
  measure_ladder(1000)
}
