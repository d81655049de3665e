// Answers a call from the hierarchy and the signatures, for when no one cell has its answer.

import ./ancestry { Ancestry }
import ./answers { Answer }
import ./kinds { Hierarchy, Kind }

// This many methods are compared with all the others at once, with a bit for each.
const batch_size = 64

// Returns the methods that accept a call.
pub fn accepting(hierarchy: Hierarchy, signatures: [List<Kind>], call: [Kind]) -> List<Size> {
  var methods = List.filled_by(signatures.size, method => Size(method))
  for at, kind in call {
    above = Ancestry.new(hierarchy, [kind], 0)
    methods.retain(method => above.kinds.has(signatures[method][at]))
  }

  methods
}

// Returns a call's answer, given some methods that accept it, among which are all the unbeaten
// ones.
pub fn decide(hierarchy: Hierarchy, signatures: [List<Kind>], take methods: List<Size>) -> Answer {
  if methods.size > 1 { methods = unbeaten(hierarchy, signatures, methods) }
  match methods {
    [] => :missing
    [method] => :method(method)
    else => :ambiguous(methods)
  }
}

// Returns those of the methods that none of the others beats, in ascending order.
fn unbeaten(
  hierarchy: Hierarchy,
  signatures: [List<Kind>],
  take methods: List<Size>,
) -> List<Size> {
  // A method now comes before those that it beats, so that most batches can be skipped.
  arity = signatures[methods[0]].size
  for at in 0..arity { methods.sort_by_int(method => -signatures[method][at].index) }
  columns = List.filled_by(arity, at => {
    Column.new(hierarchy, methods.map(method => signatures[method][at]))
  })

  var is_beaten = List.filled(methods.size, false)
  for start in 0..methods.size by batch_size {
    end = min(start + batch_size, methods.size)
    if not is_beaten[start..end].has(false) { continue }
    for number, word in find_beaters(columns, methods.size, start, end) {
      if word != 0 { is_beaten[number] = true }
    }
  }

  var found = List<Size>()
  for number, method in methods {
    if not is_beaten[number] { found.push(method) }
  }

  found.sort()
  found
}

// The kinds that the methods declare at one position, by their places.
type Column { ancestry: Ancestry, places: List<Size> }

fn Column.new(hierarchy: Hierarchy, declared: [Kind]) -> Column {
  // None of them is above the earliest.
  floor = declared.map(kind => kind.index + 1).min() else 0
  ancestry = Ancestry.new(hierarchy, declared, floor)
  places = declared.map(kind => ancestry.place_of(kind))
  Column { ancestry, places }
}

// Returns a word for each method, with a bit for each of those from `start` to `end` that beats it.
fn find_beaters(columns: [Column], count: Size, start: Size, end: Size) -> List<u64> {
  var words = List.filled(count, u64.max_value())
  for number in start..end { words[number] = ~(u64(1) << (number - start)) }
  for column in columns {
    marks = column.ancestry.mark_above(column.places[start..end])
    for number, edit word in words { word &= marks[column.places[number]] }
  }

  words
}
