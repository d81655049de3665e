// Looks up calls whose kinds may be newer than the table.
//
// No signature declares a newer kind, so the methods that accept it are just those that accept one
// of its parents. With one parent, it behaves like that. With several, it may be like no group.

part of tables

// This is `lookup` for any kinds in `hierarchy`, which has to be the one that the table was built
// from, or a copy, with any kinds added since. With another, it may answer wrongly or fail.
pub inline fn Table.lookup_in(self, hierarchy: Hierarchy, arguments: [Kind]) -> Answer
    fails CallError {
  check_call(hierarchy, @arity(), arguments)
  @lookup(arguments) catch _ { @newer_lookup(hierarchy, arguments) }
}

fn Table.newer_lookup(self, hierarchy: Hierarchy, arguments: [Kind]) -> Answer fails CallError {
  call = arguments.map(kind => @stand_in(hierarchy, kind))
  if call.all(kind => @has(kind)) { return @lookup(call) }
  contest.decide(hierarchy, @signatures, contest.accepting(hierarchy, @signatures, call))
}

// Goes up from a kind until it comes to one that the table has, or that hasn't just one parent.
fn Table.stand_in(self, hierarchy: Hierarchy, kind: Kind) -> Kind {
  var current = kind
  while not @has(current) and hierarchy.parents(current) is [parent] { current = parent }
  current
}
