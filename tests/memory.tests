// Counts the bytes that a build asks for. That includes those it frees, so it's more than its peak.

import random
import sim
import ../dispatch { Hierarchy, Kind, Table }
import ./shapes { Shape }

fn add_chain(edit kinds: Hierarchy, prefix: Str, size: Size) -> List<Kind> {
  var chain = List<Kind>()
  for number in 0..size {
    chain.push(kinds.add("{prefix}{number}", chain.last_items(1)))
  }

  chain
}

test "kinds that join two long chains take a few bits for each method" {
  var kinds = Hierarchy.new()
  left = add_chain(edit kinds, "Left", 1000)
  right = add_chain(edit kinds, "Right", 1000)
  for first in left[990..] {
    for second in right { _ = kinds.add("Both{kinds.size()}", [first, second]) }
  }

  // A bit for each of the 2,000 methods in each of the 12,000 groups is 3 MB.
  signatures: List<List<Kind>> = (left + right).map(kind => [kind])
  expect sim.bytes_allocated(() => { _ = Table.build(kinds, 1, signatures) }) < 16_000_000
}

test "a method for each of many kinds takes little memory, whether or not the table fits" {
  var kinds = Hierarchy.new()
  root = kinds.add("Any")
  signatures: List<List<Kind>> = List.filled_by(30_000, number => [kinds.add("K{number}", [root])])
  max_cells = each(100, 1 << 20)
  bytes = sim.bytes_allocated(() => {
    _ = Table.build(kinds, 1, signatures, max_cells) catch :too_large(_) { return }
  })

  expect bytes < 300 * signatures.size
}

// Counts the kinds that a signature declares, and that are above a kind with several parents.
fn count_above_merges(shape: Shape) -> Size {
  var above = Set<Kind>()
  for index in reverse 0..shape.kinds.size() {
    kind = shape.kinds.at(index)
    parents = shape.kinds.parents(kind)
    if parents.size > 1 or above.has(kind) { above.extend(parents) }
  }

  Set.of(shape.signatures.flatten()).count(kind => above.has(kind))
}

// With no cells allowed, a build only groups the kinds. That's the part that max_cells can't limit.
test "grouping only takes bits for the declared kinds that are above one with several parents" {
  arity = each(1, 2)
  shape = shapes.draw(u64(each(0..300)), arity, 2000)
  var group_count = 0
  bytes = sim.bytes_allocated(() => {
    _ = Table.build(shape.kinds, arity, shape.signatures, 0) catch :too_large(size) {
      group_count = size.group_counts.sum()
      return
    }
  })

  kinds = List.filled_by(shape.kinds.size(), index => shape.kinds.at(index))
  input_size = kinds.sum(kind => 1 + shape.kinds.parents(kind).size) + shape.signatures.size
  bit_count = min(count_above_merges(shape), shape.signatures.size) * group_count
  expect bytes <= 4096 + 150 * arity * input_size + 6 * bit_count / 8
}

// Loads a drawn hierarchy one kind at a time, and perhaps keeps a table after every fiftieth.
// Returns the bytes that `add` asked for.
fn bytes_to_add(shape: Shape, keeps_tables: Bool) -> Int {
  var kinds = Hierarchy.new(), tables = List<Table>(), bytes = 0
  for index in 0..shape.kinds.size() {
    kind = shape.kinds.at(index)
    name = shape.kinds.name(kind)
    bytes += sim.bytes_allocated(() => { _ = kinds.add(name, shape.kinds.parents(kind)) })
    if keeps_tables and index % 50 == 0 {
      signatures = shape.signatures.filter(signature => signature.all(own => kinds.has(own)))
      tables.push(Table.build(kinds, 2, signatures.first_items(4)))
    }
  }

  expect tables.all(built => built.cell_count() > 0)
  bytes
}

test "keeping a table doesn't make a later kind cost a copy of the hierarchy" {
  shape = shapes.draw(u64(each(0..40)), 2, 500)
  table_count = shape.kinds.size().ceil_div(50)
  extra = bytes_to_add(shape, keeps_tables: true) - bytes_to_add(shape, keeps_tables: false)
  expect extra <= table_count * (4096 + shape.kinds.size())
}

// The two declared kinds are related, so there's no other kind where a tie could need settling.
test "a small table with a tie keeps a few bytes for each kind, whatever their parents" {
  hierarchy = shapes.draw(u64(each(0..60)), 2, 500).kinds
  for index in 0..hierarchy.size() by 29 {
    kind = hierarchy.at(index)
    parent = hierarchy.parents(kind).first() else continue
    built = Table.build(hierarchy, 2, [[kind, parent], [parent, kind]])
    var copies = List<Table>()
    bytes = sim.bytes_allocated(() => copies.push(built))
    expect built.has_ambiguities() and copies.size == 1
    expect bytes <= 4096 + 2 * hierarchy.size()
  }
}

// Besides its cells, its methods and its ties, a table only has a few bytes for each kind.
test "a kept table costs no copy of the hierarchy, however many kinds its methods declare" {
  seed = u64(each(0..40))
  hierarchy = shapes.draw(seed, 2, 500).kinds
  var rng = random.new(seed)
  first = hierarchy.at(0)
  last = hierarchy.at(hierarchy.size() - 1)
  var signatures: List<List<Kind>> = [[first, last], [last, first]]
  for number in 0..min(each(3, 70, 120), hierarchy.size()) {
    index = if seed % 2 == 0 { number } else { rng.below(hierarchy.size()) }
    signatures.push_unique([hierarchy.at(index), first])
  }

  built = Table.build(hierarchy, 2, signatures)
  ties = Set.of(built.ambiguities().map(ambiguity => ambiguity.tied)).into_list()
  own_bytes = 4 * built.cell_count() + 80 * signatures.size + ties.sum(tied => 8 + 2 * tied.size)
  var copies = List<Table>()
  bytes = sim.bytes_allocated(() => copies.push(built))
  expect built.signatures == copies[0].signatures
  expect bytes <= 4096 + own_bytes + 4 * hierarchy.size()
}

test "the count takes no memory, and the first reports take none for the others" {
  var kinds = Hierarchy.new()
  chain = add_chain(edit kinds, "K", 300)
  built = Table.build(kinds, 2, List.filled_by(300, at => [chain[at], chain[299 - at]]))
  limit = each(0, 1, 20)
  expect sim.bytes_allocated(() => { _ = built.ambiguity_count() }) == 0
  expect sim.bytes_allocated(() => { _ = built.ambiguities(limit) }) <= 64 + 256 * limit
}

test "a survey takes memory for the kinds and its reports, and none for the other cells" {
  var kinds = Hierarchy.new()
  chain = add_chain(edit kinds, "K", 300)
  built = Table.build(kinds, 2, List.filled_by(300, at => [chain[at], chain[299 - at]]))
  limit = each(0, 1, 20)
  bytes = sim.bytes_allocated(() => { _ = built.survey(max_reports: limit) })
  expect bytes <= 256 * kinds.size() + 1024 * limit
}
