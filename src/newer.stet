// Looks up calls whose kinds may be newer than the table.
//
// No signature declares a newer kind, so the methods that accept it are just those that accept one
// of its parents. With one parent, it behaves like that. With several, it may be like no group.

part of tables

// A newer kind may be below every group, so reading all the cells that bear on a call could take as
// long as a build. Past this many, it goes through the methods instead.
const max_cells_read = 64

// This is `lookup` for any kinds in `hierarchy`, which has to be the one that the table was built
// from, or a copy, with any kinds added since. With another, it may answer wrongly or fail.
pub inline fn Table.lookup_in(self, hierarchy: Hierarchy, arguments: [Kind]) -> Answer
    fails CallError {
  check_call(hierarchy, @arity(), arguments)
  @lookup(arguments) catch _ { @newer_lookup(hierarchy, arguments) }
}

fn Table.newer_lookup(self, hierarchy: Hierarchy, arguments: [Kind]) -> Answer fails CallError {
  call = arguments.map(kind => @stand_in(hierarchy, kind))
  if call.all(kind => @has(kind)) { return @lookup(call) }

  methods = if @older_calls(hierarchy, call) is some(calls) {
    @unbeaten_in_any(calls)
  } else {
    contest.accepting(hierarchy, @signatures, call)
  }

  contest.decide(hierarchy, @signatures, methods)
}

// Goes up from a kind until it comes to one that the table has, or that hasn't just one parent.
fn Table.stand_in(self, hierarchy: Hierarchy, kind: Kind) -> Kind {
  var current = kind
  while not @has(current) and hierarchy.parents(current) is [parent] { current = parent }
  current
}

// Returns some calls that the table has, whose methods together are those that accept this one.
// Returns none if there would be too many.
fn Table.older_calls(self, hierarchy: Hierarchy, call: [Kind]) -> List<List<Kind>>? {
  var calls: List<List<Kind>> = [call]
  for at, kind in call {
    if @has(kind) { continue }
    choices = @older_kinds(hierarchy, at, kind)
    if calls.size * choices.size > max_cells_read { return none }
    calls = with_each_choice(calls, at, choices)
  }

  calls
}

// Returns the table's kinds that a newer one reaches without passing another, one for each group.
fn Table.older_kinds(self, hierarchy: Hierarchy, at: Size, kind: Kind) -> List<Kind> {
  var kind_of_group = Map<Size, Kind>()
  for above in Ancestry.new(hierarchy, [kind], @lineage.size()).kinds {
    if @has(above) { kind_of_group[@group_of(at, above)] = above }
  }

  kind_of_group.values()
}

fn with_each_choice(calls: [List<Kind>], at: Size, choices: [Kind]) -> List<List<Kind>> {
  var all = List<List<Kind>>()
  for call in calls {
    for choice in choices {
      var chosen = copy call
      chosen[at] = choice
      all.push(chosen)
    }
  }

  all
}

// Returns the methods that win one of the calls, or tie for it.
fn Table.unbeaten_in_any(self, calls: [List<Kind>]) -> List<Size> fails CallError {
  var methods = Set<Size>()
  for call in calls {
    match @lookup(call) {
      :method(method) => methods.add(method)
      :ambiguous(tied) => methods.extend(tied)
      :missing => {}
    }
  }

  methods.into_list()
}
