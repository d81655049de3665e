// Answers a call from the hierarchy and the signatures, for when no one cell has its answer.

part proofs/contest

import ./ancestry as ancestries { Ancestry }
import ./answers { Answer }
import ./kinds { Hierarchy, Kind }
import ./search { applies, are_signatures, fits, is_ascending, is_call, is_unbeaten, search_finds }

// This many methods are compared with all the others at once, with a bit for each.
const batch_size = 64

// Returns the methods that accept a call.
pub fn accepting(hierarchy: Hierarchy, signatures: [List<Kind>], call: [Kind]) -> List<Size> {
  proved require is_call(hierarchy, call.size, call)
    and are_signatures(hierarchy, call.size, signatures)
  claim are_methods(signatures, result)
  claim every method: Size {
    result.has(method) == applies(hierarchy, signatures, call, method)
  }

  claim never panics
  claim terminates

  var methods = List.filled_by(signatures.size, method => Size(method))
  for at, kind in call {
    invariant are_methods(signatures, methods)
    invariant every method in 0..signatures.size {
      methods.has(method)
        == every done in 0..at { hierarchy.is_a(call[done], signatures[method][done]) }
    }

    above = Ancestry.new(hierarchy, [kind], 0)
    prove every other: Kind {
      if hierarchy.is_a(kind, other) { above.kinds.has(other) }
    } by {
      ancestries.ancestor_is_reached(above, hierarchy, 0, kind, other)
    }

    prove every other: Kind {
      if above.kinds.has(other) { hierarchy.is_a(kind, other) }
    }

    methods.retain(method => above.kinds.has(signatures[method][at]))
  }

  methods
}

// Returns a call's answer, given some of the methods that accept it, including the unbeaten ones.
pub fn decide(
  hierarchy: Hierarchy,
  arity: Size,
  signatures: [List<Kind>],
  methods: [Size],
) -> Answer {
  proved require are_signatures(hierarchy, arity, signatures) and are_methods(signatures, methods)
  claim every call: List<Kind> {
    if are_contenders(hierarchy, signatures, call, methods) {
      search_finds(hierarchy, signatures, call, result)
    }
  }

  claim if result is :method(number) { number < signatures.size }

  best = if methods.size > 1 {
    unbeaten(hierarchy, arity, signatures, methods)
  } else {
    copy methods
  }

  prove every call: List<Kind> {
    if are_contenders(hierarchy, signatures, call, methods) {
      search.lists_unbeaten(hierarchy, signatures, call, best)
        and (best.size != 0 or not search.is_covered(hierarchy, signatures, call))
        and (best.size != 1 or search.wins(hierarchy, signatures, call, best[0]))
    }
  } by {
    best_are_unbeaten(hierarchy, signatures, call, methods, best)
    search.unbeaten_make_the_answer(hierarchy, signatures, call, best)
  }

  match best {
    [] => :missing
    [method] => {
      // It's proved never to panic. The test lets a caller's `stet check` see the number's range.
      if method >= signatures.size { panic("the winner is one of the methods") }
      :method(method)
    }
    else => :ambiguous(best)
  }
}

// Returns those of the methods that none of the others beats, in ascending order.
fn unbeaten(
  hierarchy: Hierarchy,
  arity: Size,
  signatures: [List<Kind>],
  methods: [Size],
) -> List<Size> {
  proved require are_signatures(hierarchy, arity, signatures) and are_methods(signatures, methods)
  proved require methods.size > 1
  claim lists_best(hierarchy, signatures, methods, result)
  claim never panics
  claim terminates

  // This puts a method before those that it beats, so that most batches can be skipped.
  var ordered = copy methods
  for at in 0..arity {
    invariant is_permutation(ordered, methods) and are_methods(signatures, ordered)

    ordered.sort_by_int(method => -signatures[method][at].index)
  }

  is_beaten = find_beaten(hierarchy, arity, signatures, ordered)
  var found = List<Size>()
  for number, method in ordered {
    invariant are_methods(signatures, found)
    invariant every other: Size {
      found.has(other) == any done in 0..number { ordered[done] == other and not is_beaten[done] }
    }

    if not is_beaten[number] { found.push(method) }
  }

  found.sort()
  found
}

// Says whether each of the methods is beaten by another of them.
fn find_beaten(
  hierarchy: Hierarchy,
  arity: Size,
  signatures: [List<Kind>],
  methods: [Size],
) -> List<Bool> {
  proved require are_signatures(hierarchy, arity, signatures) and are_methods(signatures, methods)
  proved require arity > 0
  claim are_beaten(hierarchy, signatures, methods, methods.size, result)
  claim never panics
  claim terminates

  var columns = List<Column>()
  for at in 0..arity {
    invariant columns.size == at and are_columns(hierarchy, signatures, methods, columns)

    columns.push(Column.new(hierarchy, methods.map(method => signatures[method][at])))
  }

  var is_beaten = List.filled(methods.size, false), start: Size = 0
  while start < methods.size {
    // The flags say which methods are beaten by one in an earlier batch.
    invariant start <= methods.size and are_beaten(hierarchy, signatures, methods, start, is_beaten)

    end = min(start + batch_size, methods.size)
    if is_beaten[start..end].has(false) {
      spec earlier = is_beaten
      words = find_beaters(columns, methods.size, start, end, proof_only(hierarchy))
      for number, edit flag in is_beaten { flag = flag or words[number] != 0 }
      proof batch_is_compared(
        hierarchy, signatures, methods, columns, start, end, words, earlier, is_beaten,
      )
    } else {
      proof beaten_methods_add_nothing(hierarchy, signatures, methods, start, end, is_beaten)
    }

    start = end
  }

  is_beaten
}

// The kinds that the methods declare at one position, by their places.
type Column { ancestry: Ancestry, places: List<Size>, floor: ProofOnly<Size> }

fn Column.new(hierarchy: Hierarchy, declared: [Kind]) -> Column {
  proved require every kind in declared { hierarchy.has(kind) }
  claim result.is_for(hierarchy, declared.size)
  claim every number, kind in declared { result.kind_of(number) == kind }
  claim never panics

  // None of them is above the earliest, so there's no need for its parents.
  floor = declared.map(kind => kind.index + 1).min() else 0
  ancestry = Ancestry.new(hierarchy, declared, floor)
  places = declared.map(kind => ancestry.place_of(kind))
  Column { ancestry, places, floor: proof_only(floor) }
}

// Returns a word for each method, with a bit for each of those from `start` to `end` that beats it.
fn find_beaters(
  columns: [Column],
  count: Size,
  start: Size,
  end: Size,
  hierarchy: ProofOnly<Hierarchy>,
) -> List<u64> {
  proved require every column in columns { column.is_for(hierarchy, count) }
  proved require start <= end <= min(start + batch_size, count)
  claim are_beaters(hierarchy, columns, columns.size, start, end, result) and result.size == count
  claim never panics

  var words = List.filled_by(count, number => {
    if start <= number < end { ~(u64(1) << (number - start)) } else { u64.max_value() }
  })

  for column in columns {
    marks = column.ancestry.mark_above(column.places[start..end], hierarchy, column.floor)
    for number, edit word in words { word &= marks[column.places[number]] }
  }

  words
}
