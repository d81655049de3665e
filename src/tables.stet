// The calls that build a table and read it. They check their input, and other modules do the work.

part newer, proposals, reports, surveys, proofs/newer, proofs/reports, proofs/surveys

import ./ancestry as ancestries { Ancestry }
import ./answers { Ambiguity, Answer, BuildError, CallError, Miss, Proposal, ProposalError, Survey }
import ./basis as bases
import ./bits
import ./building { build_core }
import ./contest
import ./core { Core }
import ./digits
import ./grid as grids
import ./kept_ties { are_first_kinds }
import ./kinds { Hierarchy, Kind, kind_at }
import ./lineage { Lineage }
import ./needed { is_needed, keeps_methods }
import ./outline { Outline }
import ./search {
  are_signatures, bound_at, has_possible_tie, is_allowed, is_ambiguous, is_call, is_possible,
  is_settled, needs_more_cells, search_finds, wins_possible_call, would_win,
}
import ./settling
import ./shortlist
import ./ties { Search }
import ./walk as walks { Region, Stop, Walk, stops_of }

const default_max_cells = 1 << 20

pub type Table {
  core: Core,
  // The kinds as they were when the table was built. Only proofs can read the whole hierarchy.
  lineage: Frozen<Lineage>,
  pub readonly hierarchy: ProofOnly<Hierarchy>,
  pub readonly signatures: List<List<Kind>>,
}
  // A caller's check can use this to tell that a method's number is in range.
  where core.method_count() == signatures.size
  claim identical(@core.basis.hierarchy, @hierarchy) and @core.basis.signatures == @signatures
  claim are_signatures(@hierarchy, @arity(), @signatures) and @hierarchy.has_lineage(@lineage)

// Builds the table for methods that each take `arity` arguments. It fails if that would take more
// than `max_cells` cells, and does so before it allocates any of them.
pub fn Table.build(
  hierarchy: Hierarchy,
  arity: Size,
  signatures: [List<Kind>],
  max_cells: Size = default_max_cells,
) -> Table fails BuildError {
  claim if succeeds {
    result.is_built_from(hierarchy, arity, signatures) and result.cell_count() <= max_cells
  }

  claim if succeeds { result.max_cells() == max_cells }
  claim if succeeds { result.signatures.size == signatures.size }

  // Valid signatures are refused exactly when they don't fit, and others always are.
  claim if are_signatures(hierarchy, arity, signatures) {
    if needs_more_cells(hierarchy, arity, signatures, max_cells) {
      fails :too_large(_)
    } else {
      succeeds
    }
  } else {
    fails :bad_signature(_, _) or fails :same_signature(_, _)
  }

  // Looking for repeats isn't cheap, and build_core notices them once it has its cells. So it waits
  // for some sign of a problem, unless there could be too many cells to allocate for nothing.
  are_calls = signatures.all(signature => is_valid_call(hierarchy, arity, signature))
  if not are_calls or max_cells > default_max_cells {
    check_signatures(hierarchy, arity, signatures)
  }

  core = build_core(hierarchy, arity, signatures, max_cells) catch refusal {
    check_signatures(hierarchy, arity, signatures)
    :too_large(size) = refusal else panic("signatures that share a cell are the same")
    fail :too_large(size)
  }

  Table { core, lineage: hierarchy.lineage(), hierarchy: proof_only(hierarchy), signatures }
}

// Returns the most specific method for arguments of these kinds. It only allocates to list a tie.
pub inline fn Table.lookup(self, arguments: [Kind]) -> Answer fails CallError {
  claim succeeds == is_call(@hierarchy, @arity(), arguments)
  claim if succeeds { search_finds(@hierarchy, @signatures, arguments, result) }

  // The number can be used as an index in a list that has an item for each signature.
  claim if succeeds and result is :method(number) { number < @signatures.size }

  claim never panics
  claim terminates

  if not @core.is_quick_for(arguments) { return @slow_lookup(arguments) }
  cell = @core.quick_cell(arguments) else fail :unknown_kind(@first_unknown(arguments))
  proof bases.search_agrees(@core.basis, @core.grid, cell, arguments)
  @core.quick_answer(cell)
}

fn Table.slow_lookup(self, arguments: [Kind]) -> Answer fails CallError {
  claim succeeds == is_call(@hierarchy, @arity(), arguments)
  claim if succeeds { search_finds(@hierarchy, @signatures, arguments, result) }

  claim if succeeds and result is :method(number) { number < @signatures.size }

  cell = @core.cell_of(arguments)
  proof bases.search_agrees(@core.basis, @core.grid, cell, arguments)
  @core.answer_in(cell)
}

fn Table.first_unknown(self, kinds: [Kind]) -> Kind {
  kinds.first_where(kind => not @has(kind)) else panic("a kind with no label is unknown")
}

// Whether the kind was in the hierarchy when the table was built.
pub fn Table.has(self, kind: Kind) -> Bool {
  claim result == @hierarchy.has(kind)

  kind.index < @lineage.size()
}

// Returns the number of arguments that each method takes.
pub fn Table.arity(self) -> Size { @core.fields().size }

pub fn Table.cell_count(self) -> Size {
  // It's the fewest that could keep unlike kinds apart.
  claim every limit: Int {
    needs_more_cells(@hierarchy, @arity(), @signatures, limit) == (result > limit)
  } by {
    bases.no_cell_is_spare(@core.basis, @core.grid.axes, limit)
  }

  @core.cell_count()
}

// Returns the number of a kind's group at one position. Two kinds have the same number exactly when
// the same methods accept them there.
pub fn Table.group_of(self, position: Size, kind: Kind) -> Size {
  require position < @arity() and @has(kind)
  claim result == @group_at(position, kind)

  @core.group_of(position, kind)
}

// Returns the kinds in each group at one position, by the group's number.
pub fn Table.groups(self, position: Size) -> List<List<Kind>> {
  require position < @arity()
  claim every kind: Kind {
    if @hierarchy.has(kind) { @group_of(position, kind) < result.size }
  }

  claim every members in result { not members.is_empty() }

  claim every group in 0..result.size {
    every kind: Kind {
      result[group].has(kind) == (@hierarchy.has(kind) and @group_of(position, kind) == group)
    }
  }

  var members = List.filled(@core.fields()[position].group_count, List<Kind>())
  for index in 0..@lineage.size() {
    invariant every group in 0..members.size {
      every kind: Kind {
        members[group].has(kind) == (kind.index < index and @group_at(position, kind) == group)
      }
    }

    kind = kind_at(index)
    members[@group_of(position, kind)].push(kind)
  }

  prove every group in 0..members.size { not members[group].is_empty() } by {
    bases.group_has_kind(@core.basis, @core.grid.axes, position, group)
  }

  members
}

fn is_valid_call(hierarchy: Hierarchy, arity: Size, kinds: [Kind]) -> Bool {
  kinds.size == arity and kinds.all(kind => hierarchy.has(kind))
}

// Fails with the problem that the earliest method has, if any has one.
fn check_signatures(hierarchy: Hierarchy, arity: Size, signatures: [List<Kind>]) fails BuildError {
  claim succeeds == are_signatures(hierarchy, arity, signatures)
  claim succeeds or fails :bad_signature(_, _) or fails :same_signature(_, _)

  var seen = Map<List<Kind>, Size>()
  for method, signature in signatures {
    invariant every other: List<Kind> { seen.has(other) == signatures[..method].has(other) }

    check_call(hierarchy, arity, signature) catch problem { fail :bad_signature(method, problem) }
    if seen.put(signature, method) is some(first) { fail :same_signature(first, method) }
  }
}

fn check_call(hierarchy: Hierarchy, arity: Size, kinds: [Kind]) fails CallError {
  claim succeeds == is_call(hierarchy, arity, kinds)

  if kinds.size != arity { fail :wrong_arity(arity) }
  for kind in kinds {
    if not hierarchy.has(kind) { fail :unknown_kind(kind) }
  }
}

// Returns an item for each position. It's List.filled_by, without the loop for the commonest arity.
inline fn per_position<T: Plain>(arity: Size, item: fn(Int) -> T) -> List<T> {
  if arity == 2 { [item(0), item(1)] } else { List.filled_by(arity, item) }
}

// This is `group_of` for claims, where it has to have an answer for any position and kind.
pub spec fn Table.group_at(self, position: Int, kind: Kind) -> Int {
  @core.basis.group_of(@core.grid.axes, position, kind)
}

// The limit that the table was built with.
pub spec fn Table.max_cells(self) -> Size { @core.max_cells() }

pub proof fn groups_differ_by_methods(built: Table, position: Size, a: Kind, b: Kind) {
  require position < built.arity() and built.hierarchy.has(a) and built.hierarchy.has(b)
  claim (built.group_at(position, a) == built.group_at(position, b))
    == search.are_alike(built.hierarchy, built.signatures, position, a, b)

  bases.groups_are_exact(built.core.basis, built.core.grid.axes, position, a, b)
}

pub spec fn Table.is_built_from(
  self,
  hierarchy: Hierarchy,
  arity: Int,
  signatures: [List<Kind>],
) -> Bool {
  identical(@hierarchy, hierarchy) and @arity() == arity and @signatures == signatures
}
