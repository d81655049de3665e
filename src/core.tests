// Tables that sit right on the limits where the core changes how it stores its answers.

import ./building { build_core }
import ./kinds { Hierarchy }
import ./tables { Table }

// What a direct search would find if each kind had no ancestors but its parents.
fn search_parents(hierarchy: Hierarchy, numbers: Map<List<Kind>, Size>, call: [Kind]) -> Answer {
  if numbers.get(call) is some(method) { return :method(method) }

  var found = List<Size>()
  for first in [call[0]] + hierarchy.parents(call[0]) {
    for second in [call[1]] + hierarchy.parents(call[1]) {
      if numbers.get([first, second]) is some(method) { found.push(method) }
    }
  }

  match found {
    [] => :missing
    [method] => :method(method)
    else => :ambiguous(found.sorted())
  }
}

// Looks up every call both ways, and returns the core. No method may be more specific than another
// in a call that isn't a signature.
fn build_and_compare(hierarchy: Hierarchy, signatures: [List<Kind>]) -> Core {
  require signatures.all(
    signature => signature.size == 2 and signature.all(kind => hierarchy.has(kind))
  )

  core = build_core(hierarchy, 2, signatures, 1 << 20)
  var numbers = Map<List<Kind>, Size>()
  for method, signature in signatures { numbers[signature] = method }

  for first in 0..hierarchy.size() {
    for second in 0..hierarchy.size() {
      call = [hierarchy.at(first), hierarchy.at(second)]
      expected = search_parents(hierarchy, numbers, call)
      expect core.answer_in(core.cell_of(call)) == expected
      if core.is_quick_for(call) {
        expect core.quick_cell(call).map(cell => core.quick_answer(cell)) == expected
      }
    }
  }

  core
}

fn add_kinds(edit hierarchy: Hierarchy, prefix: Str, count: Size, parents: [Kind]) -> List<Kind> {
  List.filled_by(count, number => hierarchy.add("{prefix}{number}", parents))
}

test "answers are right on both sides of the last entry that fits in 16 bits" {
  set_time_limit(120s)
  method_count = each(65_533..=65_536)
  tie_count = each(0..=2)

  // The last methods tie in pairs. The others each have a pair of unrelated kinds to themselves.
  var hierarchy = Hierarchy.new()
  roots = add_kinds(edit hierarchy, "Root", 256, [])
  var signatures: List<List<Kind>> = List.filled_by(method_count - 2 * tie_count, method => [
    roots[method / 256],
    roots[method % 256],
  ])

  for number in 0..tie_count {
    sides = add_kinds(edit hierarchy, "Side{number}.", 2, [])
    _ = hierarchy.add("Both{number}", sides)
    for side in sides { signatures.push([side, roots[255]]) }
  }

  core = build_and_compare(hierarchy, signatures)
  built = Table.build(hierarchy, 2, signatures)
  expect built.ambiguities(1 << 20).map(ambiguity => ambiguity.tied)
    == signatures[method_count - 2 * tie_count..].chunks(2).map(pair => {
      pair.map(signature => Size(signatures.find(signature) else 0))
    })

  expect core.tie_count() == tie_count
  expect built.proposals(2).size == tie_count

  // A miss is stored as the number of methods, and the first tie as two more than that. With 65,536
  // methods and no ties there's no miss, so the entries fit though the count doesn't.
  is_narrow = tie_count == 0 or method_count + 1 + tie_count <= 65_535
  expect core.details.high_entries.is_empty() == is_narrow
  expect core.is_quick_for([roots[0], roots[0]]) == (is_narrow and method_count < 65_536)
}

test "answers are right on both sides of the last tie that fits in the list" {
  set_time_limit(120s)
  slot_count = 48 * 1024
  free_slots = each(0..=2)
  last_size = each(2..=4)

  // Each row's method ties with each column's, and that takes a slot. The last row and column have
  // more parents, whose methods only add to the last cell's tie.
  var hierarchy = Hierarchy.new()
  root = hierarchy.add("Any")
  extras = add_kinds(edit hierarchy, "Extra", last_size - 2, [])
  partners = add_kinds(edit hierarchy, "Partner", extras.size, [])
  var rows = add_kinds(edit hierarchy, "Row", 192, [root])
  rows.push(hierarchy.add("LastRow", extras + [root]))
  var columns = add_kinds(edit hierarchy, "Column", 255, [root])
  columns.push(hierarchy.add("LastColumn", partners + [root]))

  var signatures = List<List<Kind>>()
  for row in rows { signatures.push([row, root]) }
  for column in columns { signatures.push([root, column]) }
  for at, extra in extras { signatures.push([extra, partners[at]]) }

  // Settling the first few cells leaves just so many slots free for the last.
  settled_count = rows.size * columns.size - 1 - (slot_count - free_slots)
  for cell in 0..settled_count { signatures.push([rows[cell / 256], columns[cell % 256]]) }

  core = build_and_compare(hierarchy, signatures)
  reports = Table.build(hierarchy, 2, signatures).ambiguities(1 << 20)
  expect reports.size == slot_count - free_slots + 1 and core.tie_count() == reports.size
  expect reports[reports.size - 1].tied
    == [192, 448] + List.filled_by(extras.size, at => Size(449 + at))

  // A tie is listed after its size, so one of four methods takes two slots.
  is_listed = free_slots >= if last_size < 4 { 1 } else { 2 }
  expect (core.details.ties?.finder is none) == is_listed
}
