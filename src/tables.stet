// The calls that build a table and read it. They check their input, and core.stet does the work.

part reports

import ./answers { Ambiguity, Answer, BuildError, CallError, Proposal, ProposalError }
import ./core { Core }
import ./kinds { Hierarchy, Kind }
import ./search { are_signatures, is_ambiguous, is_call, is_settled, search_finds, would_win }

const default_max_cells = 1 << 20

pub type Table {
  core: Core,
  // The kinds as they were when the table was built.
  pub readonly hierarchy: Hierarchy,
  pub readonly signatures: List<List<Kind>>,
}
  tested claim are_signatures(@hierarchy, @arity(), @signatures)

// Builds the table for methods that each take `arity` arguments. It fails if that would take more
// than `max_cells` cells, and does so before it allocates any of them.
pub fn Table.build(
  hierarchy: Hierarchy,
  arity: Size,
  signatures: [List<Kind>],
  max_cells: Size = default_max_cells,
) -> Table fails BuildError {
  tested claim if succeeds {
    result.is_built_from(hierarchy, arity, signatures) and result.cell_count() <= max_cells
  }

  tested claim if are_signatures(hierarchy, arity, signatures) {
    succeeds or fails :too_large(_)
  } else {
    fails
  }

  // Looking for repeats isn't cheap, and Core.new notices them once it has its cells. So it waits
  // for some sign of a problem, unless there could be too many cells to allocate for nothing.
  are_calls = signatures.all(signature => is_valid_call(hierarchy, arity, signature))
  if not are_calls or max_cells > default_max_cells {
    check_signatures(hierarchy, arity, signatures)
  }

  core = Core.new(hierarchy, arity, signatures, max_cells) catch refusal {
    check_signatures(hierarchy, arity, signatures)
    :too_large(size) = refusal else panic("signatures that share a cell are the same")
    fail :too_large(size)
  }

  Table { core, hierarchy, signatures }
}

// Returns the most specific method for arguments of these kinds. It only allocates to list a tie.
pub inline fn Table.lookup(self, arguments: [Kind]) -> Answer fails CallError {
  tested claim succeeds == is_call(@hierarchy, @arity(), arguments)
  tested claim if succeeds { search_finds(@hierarchy, @signatures, arguments, result) }

  if not @core.is_quick_for(arguments) { return @slow_lookup(arguments) }
  cell = @core.quick_cell(arguments) else fail :unknown_kind(@first_unknown(arguments))
  @core.quick_answer(cell)
}

fn Table.slow_lookup(self, arguments: [Kind]) -> Answer fails CallError {
  @core.answer_in(@core.cell_of(arguments))
}

fn Table.first_unknown(self, kinds: [Kind]) -> Kind {
  kinds.first_where(kind => not @hierarchy.has(kind)) else panic("a kind with no label is unknown")
}

// Returns the number of arguments that each method takes.
pub fn Table.arity(self) -> Size { @core.fields().size }

pub fn Table.cell_count(self) -> Size { @core.cell_count() }

// Returns the number of a kind's group at one position. Two kinds have the same number exactly when
// the same methods accept them there.
pub fn Table.group_of(self, position: Size, kind: Kind) -> Size {
  require position < @arity() and @hierarchy.has(kind)

  @core.group_of(position, kind)
}

// Returns the kinds in each group at one position, by the group's number.
pub fn Table.groups(self, position: Size) -> List<List<Kind>> {
  require position < @arity()
  claim every kind: Kind {
    if @hierarchy.has(kind) { @group_of(position, kind) < result.size }
  }

  tested claim every group in 0..result.size {
    every kind: Kind {
      result[group].has(kind) == (@hierarchy.has(kind) and @group_of(position, kind) == group)
    }
  }

  var members = List.filled(@core.fields()[position].group_count, List<Kind>())
  for index in 0..@hierarchy.size() {
    kind = @hierarchy.at(index)
    members[@group_of(position, kind)].push(kind)
  }

  members
}

fn is_valid_call(hierarchy: Hierarchy, arity: Size, kinds: [Kind]) -> Bool {
  kinds.size == arity and kinds.all(kind => hierarchy.has(kind))
}

// Fails with the problem that the earliest method has, if any has one.
fn check_signatures(hierarchy: Hierarchy, arity: Size, signatures: [List<Kind>]) fails BuildError {
  claim succeeds == are_signatures(hierarchy, arity, signatures)
  claim never fails :too_large(_)

  var seen = Map<List<Kind>, Size>()
  for method, signature in signatures {
    invariant every other: List<Kind> { seen.has(other) == signatures[..method].has(other) }

    check_call(hierarchy, arity, signature) catch problem { fail :bad_signature(method, problem) }
    if seen.put(signature, method) is some(first) { fail :same_signature(first, method) }
  }
}

fn check_call(hierarchy: Hierarchy, arity: Size, kinds: [Kind]) fails CallError {
  claim succeeds == is_call(hierarchy, arity, kinds)

  if kinds.size != arity { fail :wrong_arity(arity) }
  for kind in kinds {
    if not hierarchy.has(kind) { fail :unknown_kind(kind) }
  }
}

pub spec fn Table.is_built_from(
  self,
  hierarchy: Hierarchy,
  arity: Int,
  signatures: [List<Kind>],
) -> Bool {
  identical(@hierarchy, hierarchy) and @arity() == arity and @signatures == signatures
}
