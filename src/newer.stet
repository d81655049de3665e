// Looks up calls whose kinds may be newer than the table.

part of tables

// This is `lookup` for any kinds in `hierarchy`, which has to be the one that the table was built
// from, or a copy, with any kinds added since. With another, it may answer wrongly or fail.
pub fn Table.lookup_in(self, hierarchy: Hierarchy, arguments: [Kind]) -> Answer fails CallError {
  check_call(hierarchy, @arity(), arguments)
  if arguments.all(kind => @has(kind)) { return @lookup(arguments) }
  contest.decide(hierarchy, @signatures, contest.accepting(hierarchy, @signatures, arguments))
}
