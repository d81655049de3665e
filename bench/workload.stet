// Makes up what a language's runtime would give the package: a hierarchy of classes, operations
// over it, and calls of those operations. The same sizes always give the same workload.

import dispatch { Answer, Hierarchy, Kind, Table }
import random { Rng }

const level_count = 12
const busy_count = 50

pub data Operation { arity: Size, signatures: List<List<Kind>> }

// The calls' arguments are in one list, in order, as they'd be on an interpreter's stack.
pub data Call { operation: u32, argument_count: u32 }
pub data Calls { calls: List<Call>, arguments: List<Kind> }

pub type Runtime {
  pub readonly kinds: Hierarchy,
  pub readonly operations: List<Operation>,
  rng: Rng,
  levels: List<Size>,
  children: List<List<Kind>>,
  // Each kind is among its own descendants.
  descendants: List<List<Kind>>,
}

// Every two hundredth operation is a large one, with 300 to 2,000 methods.
pub fn Runtime.new(kind_count: Size, operation_count: Size) -> Runtime {
  var runtime = Runtime {
    kinds: Hierarchy.new(),
    operations: [],
    rng: random.new(1),
    levels: [],
    children: [],
    descendants: [],
  }

  runtime.add_kinds(kind_count)
  for number in 0..operation_count {
    operation = if number % 200 == 0 {
      runtime.large_operation(number / 200 % 10)
    } else {
      runtime.small_operation()
    }

    runtime.operations.push(operation)
  }

  runtime
}

// One kind in ten has two or three parents.
pub fn Runtime.add_kinds(edit self, count: Size) {
  for _ in 0..count {
    parent_count = if @rng.below(10) == 0 { 2 + Int(@rng.below(4) == 0) } else { 1 }
    var parents = List<Kind>()
    while parents.size < min(parent_count, @kinds.size()) {
      parent = @any_kind()
      if @levels[parent.index] + 1 < level_count { parents.push_unique(parent) }
    }

    kind = @kinds.add("Class{@kinds.size()}", parents) catch e { panic("{e}") }
    @levels.push(parents.map(parent => @levels[parent.index] + 1).max() else 0)
    @children.push([])
    @descendants.push([])
    for parent in parents { @children[parent.index].push(kind) }
    @list_as_descendant(kind)
  }
}

fn Runtime.list_as_descendant(edit self, kind: Kind) {
  var waiting: List<Kind> = [kind]
  while waiting.pop() is some(ancestor) {
    if @descendants[ancestor.index].last() == kind { continue }
    @descendants[ancestor.index].push(kind)
    waiting.extend(@kinds.parents(ancestor))
  }
}

fn Runtime.any_kind(edit self) -> Kind { @kinds.at(@rng.below(@kinds.size())) }

fn Runtime.small_operation(edit self) -> Operation {
  arity = [1, 1, 1, 2, 2, 2, 2, 2, 2, 2, 2, 2, 2, 2, 2, 2, 2, 3, 3, 4][@rng.below(20)]
  method_count = 2 + min(@rng.below(29), @rng.below(29))
  general = List.filled_by(arity, _ => @kinds.at(@rng.below(min(30, @kinds.size()))))
  @operation(general, method_count, if arity == 4 { 8 } else { method_count })
}

// These get as many different kinds as will fit in a table of the default size.
fn Runtime.large_operation(edit self, number: Size) -> Operation {
  arity = [2, 2, 2, 1, 2, 2, 3, 2, 2, 2][number]
  method_count = [2000, 300, 1200, 1000, 500, 800, 300, 1500, 400, 600][number]
  general = List.filled(arity, @kinds.at(0))
  var max_declared = method_count
  loop {
    operation = @operation(general, method_count, max_declared)
    _ = Table.build(@kinds, arity, operation.signatures, 1_000_000) catch _ {
      max_declared = max_declared * 9 / 10
      continue
    }

    return operation
  }
}

// The first method is the general one. Each of the others narrows an earlier one, at most of its
// positions. No position has more than `max_declared` different kinds.
fn Runtime.operation(
  edit self,
  general: [Kind],
  method_count: Size,
  max_declared: Size,
) -> Operation {
  var signatures: List<List<Kind>> = [copy general]
  var declared = general.map(kind => Set.of([kind]))
  for _ in 0..method_count * 50 {
    if signatures.size == method_count { break }
    var signature = copy signatures[@rng.below(signatures.size)]
    for position in 0..signature.size {
      children = @children[signature[position].index]
      if children.is_empty() or @rng.below(5) == 0 { continue }
      child = children[@rng.below(children.size)]
      if declared[position].size < max_declared { declared[position].put(child) }
      if declared[position].has(child) { signature[position] = child }
    }

    signatures.push_unique(signature)
  }

  Operation { arity: general.size, signatures }
}

// Nine calls in ten are of the busiest operations, which include half of the large ones. One in
// fifty is a tie, and one in fifty is a miss.
pub fn Runtime.calls(edit self, tables: [Table], count: Size) -> Calls {
  var made = Calls { calls: [], arguments: [] }
  for _ in 0..count {
    wanted = @rng.below(50)
    loop {
      busy = @rng.below(busy_count)
      operation = if @rng.below(10) == 0 {
        @rng.below(tables.size)
      } else if busy < 5 {
        busy * 400 % tables.size
      } else {
        busy * 37 % tables.size
      }

      arguments = @arguments_for(tables[operation], is_stray: wanted == 0)
      if outcome_number(tables[operation].lookup(arguments)) != min(wanted, 2) { continue }
      made.calls.push(Call { operation: u32(operation), argument_count: u32(arguments.size) })
      made.arguments.extend(arguments)
      break
    }
  }

  made
}

// Returns kinds that one of the table's methods accepts, or any kinds at all for a stray call.
fn Runtime.arguments_for(edit self, built: Table, is_stray: Bool) -> List<Kind> {
  if is_stray { return List.filled_by(built.arity(), _ => @any_kind()) }

  method = if @rng.below(4) == 0 { 0 } else { @rng.below(built.signatures.size) }
  built.signatures[method].map(declared => {
    below = @descendants[declared.index]
    below[@rng.below(below.size)]
  })
}

fn outcome_number(answer: Answer) -> Int {
  match answer {
    :missing => 0
    :ambiguous(_) => 1
    :method(_) => 2
  }
}
