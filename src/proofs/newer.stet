// Why calls that a table has can answer for one that it hasn't. Nothing here is compiled.

part of tables

proof fn older_call_keeps_answer(built: Table, hierarchy: Hierarchy, call: [Kind], answer: Answer) {
  require is_call(built.hierarchy, built.arity(), call)
  require search_finds(built.hierarchy, built.signatures, call, answer)
  claim if hierarchy.extends(built.hierarchy) {
    search_finds(hierarchy, built.signatures, call, answer)
  } by {
    search.new_kinds_change_nothing(built.hierarchy, hierarchy, built.signatures, call, answer)
  }
}

// Whether the two kinds descend from the same ones of those that the table has.
spec fn Table.have_same_older_above(self, hierarchy: Hierarchy, a: Kind, b: Kind) -> Bool {
  every older: Kind {
    if @hierarchy.has(older) { hierarchy.is_a(a, older) == hierarchy.is_a(b, older) }
  }
}

proof fn stand_ins_have_same_methods(
  built: Table,
  hierarchy: Hierarchy,
  call: [Kind],
  stand_ins: [Kind],
) {
  require call.size == built.arity() and stand_ins.size == call.size
  require every at, kind in call { built.have_same_older_above(hierarchy, kind, stand_ins[at]) }
  claim every answer: Answer {
    if search_finds(hierarchy, built.signatures, stand_ins, answer) {
      search_finds(hierarchy, built.signatures, call, answer)
    }
  }

  prove every method: Int {
    search.applies(hierarchy, built.signatures, call, method)
      == search.applies(hierarchy, built.signatures, stand_ins, method)
  }
}

// The substitutes are kinds that the table has, and a method accepts `kind` if it accepts one of
// them.
spec fn Table.stand_for(
  self,
  hierarchy: Hierarchy,
  at: Int,
  kind: Kind,
  substitutes: [Kind],
) -> Bool {
  (every substitute in substitutes { @hierarchy.has(substitute) })
    and (not hierarchy.extends(@hierarchy) or every signature in @signatures {
      if signature.get(at) is some(declared) {
        hierarchy.is_a(kind, declared)
          == any substitute in substitutes { hierarchy.is_a(substitute, declared) }
      }
    })
}

// `found` is drawn from the ancestry, and has the group of each older kind before the place `end`.
spec fn Table.has_each_group(self, above: Ancestry, at: Int, end: Int, found: [Kind]) -> Bool {
  (every kind in found { @hierarchy.has(kind) and above.kinds.has(kind) })
    and every place in 0..end {
      if @hierarchy.has(above.kind_in(place)) {
        any kind in found { @group_at(at, kind) == @group_at(at, above.kind_in(place)) }
      }
    }
}

proof fn reached_kinds_stand_for(
  built: Table,
  hierarchy: Hierarchy,
  at: Size,
  kind: Kind,
  above: Ancestry,
  found: [Kind],
) {
  require at < built.arity() and built.has_each_group(above, at, above.kinds.size, found)
  require above.is_for(hierarchy, built.hierarchy.size()) and above.is_above(hierarchy, [kind])
  claim built.stand_for(hierarchy, at, kind, found)

  if hierarchy.extends(built.hierarchy) {
    prove every substitute in found { hierarchy.is_a(kind, substitute) }
    prove every signature in built.signatures {
      every substitute in found {
        if hierarchy.is_a(substitute, signature[at]) { hierarchy.is_a(kind, signature[at]) }
      }
    } by {
      kinds.is_a_is_transitive(hierarchy, kind, substitute, signature[at])
    }

    prove every place in 0..above.kinds.size {
      every substitute in found {
        if built.hierarchy.has(above.kind_in(place))
            and built.group_at(at, substitute) == built.group_at(at, above.kind_in(place)) {
          search.are_alike(hierarchy, built.signatures, at, substitute, above.kind_in(place))
        }
      }
    } by {
      groups_differ_by_methods(built, at, substitute, above.kind_in(place))
      search.alike_kinds_stay_alike(
        built.hierarchy,
        hierarchy,
        built.signatures,
        at,
        substitute,
        above.kind_in(place),
      )
    }

    prove every signature in built.signatures {
      if hierarchy.is_a(kind, signature[at]) {
        any substitute in found { hierarchy.is_a(substitute, signature[at]) }
      }
    } by {
      ancestries.ancestor_is_reached(above, hierarchy, built.hierarchy.size(), kind, signature[at])
      prove any place in 0..above.kinds.size {
        built.hierarchy.has(above.kind_in(place))
          and hierarchy.is_a(above.kind_in(place), signature[at])
      }
    }
  }
}

// `all` has each of the calls with each of the substitutes at one position, and nothing else.
spec fn are_substitutes_of(
  calls: [List<Kind>],
  at: Int,
  substitutes: [Kind],
  all: [List<Kind>],
) -> Bool {
  (every call in calls { 0 <= at < call.size })
    and (every call in calls {
      every substitute in substitutes {
        any chosen in all { chosen == call.with_item_at(at, substitute) }
      }
    })
    and every chosen in all {
      any call in calls {
        any substitute in substitutes { chosen == call.with_item_at(at, substitute) }
      }
    }
}

// The calls have the table's kinds before `end`, and this call's from there on. A method accepts
// it if it accepts one of them.
spec fn Table.splits_into(
  self,
  hierarchy: Hierarchy,
  call: [Kind],
  calls: [List<Kind>],
  end: Int,
) -> Bool {
  (every own in calls {
    own.size == call.size and every at, kind in own {
      if at < end { @hierarchy.has(kind) } else { kind == call[at] }
    }
  })
    and (not hierarchy.extends(@hierarchy) or every signature in @signatures {
      search.fits(hierarchy, call, signature)
        == any own in calls { search.fits(hierarchy, own, signature) }
    })
}

proof fn substitutes_split_calls(
  built: Table,
  hierarchy: Hierarchy,
  call: [Kind],
  earlier: [List<Kind>],
  at: Size,
  substitutes: [Kind],
  later: [List<Kind>],
) {
  require at < call.size == built.arity() and built.splits_into(hierarchy, call, earlier, at)
  require built.stand_for(hierarchy, at, call[at], substitutes)
    and are_substitutes_of(earlier, at, substitutes, later)
  claim built.splits_into(hierarchy, call, later, at + 1)

  if hierarchy.extends(built.hierarchy) {
    prove every signature in built.signatures {
      every own in earlier {
        search.fits(hierarchy, own, signature) == any substitute in substitutes {
          search.fits(hierarchy, own.with_item_at(at, substitute), signature)
        }
      }
    }
  }
}

spec fn Table.is_unbeaten_in_any(
  self,
  hierarchy: Hierarchy,
  calls: [List<Kind>],
  count: Int,
  method: Int,
) -> Bool {
  any number in 0..min(count, calls.size) {
    search.is_unbeaten(hierarchy, @signatures, calls[number], method)
  }
}

// A method that's unbeaten for a call is unbeaten for each part of it that it accepts.
proof fn unbeaten_are_among_older(
  built: Table,
  hierarchy: Hierarchy,
  call: [Kind],
  calls: [List<Kind>],
  methods: [Size],
) {
  require built.splits_into(hierarchy, call, calls, call.size)
  require if hierarchy.extends(built.hierarchy) {
    every method: Size {
      methods.has(method) == built.is_unbeaten_in_any(hierarchy, calls, calls.size, method)
    }
  }

  claim if hierarchy.extends(built.hierarchy) {
    contest.are_contenders(hierarchy, built.signatures, call, methods)
  }
}
