// Looks up calls whose kinds may be newer than the table.
//
// No signature declares a newer kind, so the methods that accept it are just those that accept one
// of its parents. With one parent, it behaves like that. With several, it may be like no group.

part of tables

// A newer kind may be below every group, so reading all the cells that bear on a call could take as
// long as a build. Past this many, it goes through the methods instead.
const max_cells_read = 64

// This is `lookup` for any kinds in `hierarchy`, which has to be the one that the table was built
// from, or a copy, with any kinds added since. With another, it may answer wrongly or fail.
pub inline fn Table.lookup_in(self, hierarchy: Hierarchy, arguments: [Kind]) -> Answer
    fails CallError {
  claim succeeds == is_call(hierarchy, @arity(), arguments)
  claim if succeeds and hierarchy.extends(@hierarchy) {
    search_finds(hierarchy, @signatures, arguments, result)
  }

  // These hold whatever the hierarchy is.
  claim if succeeds and result is :method(number) { number < @signatures.size }
  claim never panics
  claim terminates

  check_call(hierarchy, @arity(), arguments)
  answer = @lookup(arguments) catch _ { return @newer_lookup(hierarchy, arguments) }
  proof older_call_keeps_answer(self, hierarchy, arguments, answer)
  answer
}

fn Table.newer_lookup(self, hierarchy: Hierarchy, arguments: [Kind]) -> Answer fails CallError {
  proved require is_call(hierarchy, @arity(), arguments) and hierarchy.size() > @hierarchy.size()
  claim succeeds
    and if hierarchy.extends(@hierarchy) { search_finds(hierarchy, @signatures, arguments, result) }
  claim if succeeds and result is :method(number) { number < @signatures.size }
  claim never panics
  claim terminates

  call = arguments.map(kind => @stand_in(hierarchy, kind))
  proof stand_ins_have_same_methods(self, hierarchy, arguments, call)
  if call.all(kind => @has(kind)) {
    answer = @lookup(call)
    proof older_call_keeps_answer(self, hierarchy, call, answer)
    return answer
  }

  methods = if @older_calls(hierarchy, call) is some(calls) {
    found = @unbeaten_in_any(calls, proof_only(hierarchy))
    proof unbeaten_are_among_older(self, hierarchy, call, calls, found)
    found
  } else {
    contest.accepting(hierarchy, @signatures, call)
  }

  prove if hierarchy.extends(@hierarchy) {
    contest.are_contenders(hierarchy, @signatures, call, methods)
  }

  contest.decide(hierarchy, @arity(), @signatures, methods)
}

// Goes up from a kind until it comes to one that the table has, or that hasn't just one parent.
fn Table.stand_in(self, hierarchy: Hierarchy, kind: Kind) -> Kind {
  proved require hierarchy.has(kind)
  claim hierarchy.has(result) and @have_same_older_above(hierarchy, kind, result)

  var current = kind
  while not @has(current) and hierarchy.parents(current) is [parent] {
    decreases current.index

    current = parent
  }

  current
}

// Returns some calls that the table has, whose methods together are those that accept this one.
// Returns none if there would be too many.
fn Table.older_calls(self, hierarchy: Hierarchy, call: [Kind]) -> List<List<Kind>>? {
  proved require is_call(hierarchy, @arity(), call)
  claim if result is some(calls) { @splits_into(hierarchy, call, calls, call.size) }
  claim never panics
  claim terminates

  var calls: List<List<Kind>> = [call]
  for at, kind in call {
    // The calls have only the table's kinds before this position, and still the same methods.
    invariant calls.size <= max_cells_read and @splits_into(hierarchy, call, calls, at)

    if @has(kind) { continue }
    substitutes = @older_kinds(hierarchy, at, kind)
    if calls.size * substitutes.size > max_cells_read { return none }
    spec earlier = calls
    calls = with_each_substitute(calls, at, substitutes)
    proof substitutes_split_calls(self, hierarchy, call, earlier, at, substitutes, calls)
  }

  calls
}

// Returns the table's kinds that a newer one reaches without passing another, one for each group.
fn Table.older_kinds(self, hierarchy: Hierarchy, at: Size, kind: Kind) -> List<Kind> {
  proved require hierarchy.has(kind) and at < @arity()
  claim @stand_for(hierarchy, at, kind, result)
  claim never panics

  above = Ancestry.new(hierarchy, [kind], @lineage.size())
  var groups = Set<Size>(), found = List<Kind>()
  for place in 0..above.kinds.size {
    invariant every group in groups {
      any own in found { @group_at(at, own) == group }
    }

    reached = above.kinds.key_at(place)
    if @has(reached) and groups.add(@group_of(at, reached)) { found.push(reached) }
  }

  proof reached_kinds_stand_for(self, hierarchy, at, kind, above, found)
  found
}

fn with_each_substitute(calls: [List<Kind>], at: Size, substitutes: [Kind]) -> List<List<Kind>> {
  proved require every call in calls { at < call.size }
  claim result.size == calls.size * substitutes.size
    and are_substitutes_of(calls, at, substitutes, result)

  var all = List<List<Kind>>()
  for number, call in calls {
    invariant all.size == number * substitutes.size
      and are_substitutes_of(calls[..number], at, substitutes, all)

    spec earlier = all
    for count, substitute in substitutes {
      invariant earlier.is_prefix_of(all) and all.size == earlier.size + count

      var chosen = copy call
      chosen[at] = substitute
      all.push(chosen)
    }
  }

  all
}

// Returns the methods that win one of the calls, or tie for it.
fn Table.unbeaten_in_any(self, calls: [List<Kind>], hierarchy: ProofOnly<Hierarchy>) -> List<Size>
    fails CallError {
  proved require every call in calls { is_call(@hierarchy, @arity(), call) }
  claim succeeds and contest.are_methods(@signatures, result)
  claim if succeeds and hierarchy.extends(@hierarchy) {
    every method: Size {
      result.has(method) == @is_unbeaten_in_any(hierarchy, calls, calls.size, method)
    }
  }

  var methods = Set<Size>()
  for number, call in calls {
    invariant every method in methods { method < @signatures.size }
    invariant if hierarchy.extends(@hierarchy) {
      every method: Size {
        methods.has(method) == @is_unbeaten_in_any(hierarchy, calls, number, method)
      }
    }

    answer = @lookup(call)
    proof older_call_keeps_answer(self, hierarchy, call, answer)
    proof search.answer_has_the_unbeaten(hierarchy, @signatures, call, answer)
    match answer {
      :method(method) => methods.add(method)
      :ambiguous(tied) => methods.extend(tied)
      :missing => {}
    }
  }

  methods.into_list()
}
