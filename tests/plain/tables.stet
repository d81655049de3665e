// The plain version of a table, which is proved, and which the tests compare the real one with. It
// has one cell for each combination of groups.

part ambiguities, invariants, proposals, proposal_proofs

import /src/answers { Ambiguity, Answer, BuildError, CallError, Proposal, ProposalError, TooLarge }
import ./axis { Axis }
import ./cells {
  accepts_at, applicable_in, are_in_cell, cell_of, cell_total, count_cells, groups_in, has_groups,
  is_in,
}
import /src/kinds { Hierarchy, Kind }
import ./method_set { MethodSet }
import /src/search {
  applies, are_signatures, is_ambiguous, is_call, is_covered, is_settled, is_unbeaten,
  lists_unbeaten, search_finds, wins, would_win,
}
import /src/needed as needs { includes, is_needed, is_topmost, keeps_methods }

// A cell takes four bytes, so this is 4 MiB.
const default_max_cells = 1 << 20

// What a cell holds. Methods count up from the last of these.
const missing_cell: u32 = 0
const ambiguous_cell: u32 = 1
const first_method_cell: u32 = 2

pub type Table {
  // The kinds as they were when the table was built.
  pub readonly hierarchy: Hierarchy,
  pub readonly signatures: List<List<Kind>>,
  max_cells: Size,
  // One for each argument position.
  axes: List<Axis>,
  // For each method, those that accept its signature: itself, and all that are less specific.
  fallbacks: List<MethodSet>,
  cells: List<u32>,
}
  claim are_axes(@hierarchy, @signatures, @axes)
  claim @fallbacks.size == @signatures.size and are_fallbacks(@hierarchy, @signatures, @fallbacks)
  claim @cells.size == cell_total(@axes, @axes.size) and @cells.size <= @max_cells
  claim every cell in 0..@cells.size { is_cell(@hierarchy, @signatures, @axes, cell, @cells[cell]) }

// Builds the table for methods that each take `arity` arguments. It fails if that would take more
// than `max_cells` cells, and does so before it allocates any of them.
pub fn Table.build(
  hierarchy: Hierarchy,
  arity: Size,
  signatures: [List<Kind>],
  max_cells: Size = default_max_cells,
) -> Table fails BuildError {
  claim if succeeds {
    result.is_built_from(hierarchy, arity, signatures) and result.cell_count() <= max_cells
  }

  claim if are_signatures(hierarchy, arity, signatures) {
    succeeds or fails :too_large(_)
  } else {
    fails
  }

  claim if fails :too_large(_) { needs_more_cells(hierarchy, arity, signatures, max_cells) }

  check_signatures(hierarchy, arity, signatures)
  tabulate(hierarchy, arity, signatures, max_cells) catch size { fail :too_large(size) }
}

fn tabulate(hierarchy: Hierarchy, arity: Size, signatures: [List<Kind>], max_cells: Size) -> Table
    fails TooLarge {
  proved require are_signatures(hierarchy, arity, signatures)
  claim if succeeds {
    result.is_built_from(hierarchy, arity, signatures) and result.max_cells == max_cells
  }

  claim if fails { needs_more_cells(hierarchy, arity, signatures, max_cells) }

  axes = List.filled_by(arity, position => {
    Axis.new(hierarchy, signatures.map(signature => signature[position]))
  })

  prove are_axes(hierarchy, signatures, axes)
  cell_count = count_cells(axes, max_cells)
    else fail TooLarge { group_counts: axes.map(axis => axis.groups.size), max_cells }

  fallbacks = find_fallbacks(hierarchy, signatures, axes)
  var cells = List<u32>()
  cells.reserve(cell_count)
  for cell in 0..cell_count {
    invariant cells.size == cell

    applicable = applicable_in(axes, signatures.size, cell)
    stored = decide(applicable, fallbacks)
    prove every call: List<Kind> {
      if is_in(axes, cell, call) { is_stored_for(hierarchy, signatures, call, stored) }
    } by {
      cell_has_applicable(hierarchy, signatures, axes, cell, call, applicable)
      decision_is_right(hierarchy, signatures, call, applicable, fallbacks.keys(), stored)
    }

    cells.push(stored)
  }

  Table { hierarchy, signatures, max_cells, axes, fallbacks: fallbacks.into_list(), cells }
}

// No two methods have the same fallbacks, so a method's number is its position in the result.
fn find_fallbacks(hierarchy: Hierarchy, signatures: [List<Kind>], axes: [Axis]) -> Set<MethodSet> {
  proved require are_axes(hierarchy, signatures, axes)
  claim result.size == signatures.size and are_fallbacks(hierarchy, signatures, result.keys())

  var fallbacks = Set<MethodSet>()
  for method, signature in signatures {
    invariant fallbacks.size == method and are_fallbacks(hierarchy, signatures, fallbacks.keys())

    proof call_has_groups(hierarchy, signatures, axes, signature)
    cell = cell_of(axes, signature)
    applicable = applicable_in(axes, signatures.size, cell)
    proof cell_has_applicable(hierarchy, signatures, axes, cell, signature, applicable)
    prove every earlier in 0..method { fallbacks.keys()[earlier] != applicable } by {
      prove applicable.holds(method) and fallbacks.keys()[earlier].holds(earlier)
      search.fits_is_antisymmetric(hierarchy, signature, signatures[earlier])
    }

    fallbacks.put(applicable)
  }

  fallbacks
}

// Returns the most specific method for arguments of these kinds. It only allocates to list a tie.
pub inline fn Table.lookup(self, arguments: [Kind]) -> Answer fails CallError {
  claim succeeds == is_call(@hierarchy, @arity(), arguments)
  claim if succeeds { search_finds(@hierarchy, @signatures, arguments, result) }

  check_call(@hierarchy, @arity(), arguments)
  @answer_in(cell_of(@axes, arguments))
}

// Returns the number of arguments that each method takes.
pub fn Table.arity(self) -> Size { @axes.size }

pub fn Table.cell_count(self) -> Size { @cells.size }

// Returns the number of a kind's group at one position. Two kinds have the same number exactly when
// the same methods accept them there.
pub fn Table.group_of(self, position: Size, kind: Kind) -> Size {
  require position < @arity() and @hierarchy.has(kind)

  @axes[position].group_of[kind.index]
}

// Returns the kinds in each group at one position, by the group's number.
pub fn Table.groups(self, position: Size) -> List<List<Kind>> {
  require position < @arity()
  claim every kind: Kind {
    if @hierarchy.has(kind) { @group_of(position, kind) < result.size }
  }

  claim every group in 0..result.size {
    every kind: Kind {
      result[group].has(kind) == (@hierarchy.has(kind) and @group_of(position, kind) == group)
    }
  }

  @axes[position].members(@hierarchy)
}

inline fn Table.answer_in(self, cell: Size) -> Answer {
  claim every call: List<Kind> {
    if is_in(@axes, cell, call) { search_finds(@hierarchy, @signatures, call, result) }
  }

  stored = @cells[cell]
  if stored >= first_method_cell { return :method(stored - first_method_cell) }
  if stored == missing_cell { :missing } else { :ambiguous(@tied_in(cell)) }
}

// Ties aren't stored, since each could list most of the methods, and max_cells would then say
// little about a table's size.
fn Table.tied_in(self, cell: Size) -> List<Size> {
  claim every call: List<Kind> {
    if is_in(@axes, cell, call) and is_ambiguous(@hierarchy, @signatures, call) {
      result.size >= 2 and lists_unbeaten(@hierarchy, @signatures, call, result)
    }
  }

  applicable = applicable_in(@axes, @signatures.size, cell)
  unbeaten = @most_specific(applicable)
  tied = unbeaten.list()
  prove every call: List<Kind> {
    if is_in(@axes, cell, call) and is_ambiguous(@hierarchy, @signatures, call) {
      tied.size >= 2 and lists_unbeaten(@hierarchy, @signatures, call, tied)
    }
  } by {
    cell_has_applicable(@hierarchy, @signatures, @axes, cell, call, applicable)
    tie_is_listed(@hierarchy, @signatures, call, applicable, unbeaten, tied)
  }

  tied
}

// Returns the methods that aren't a fallback of any of the others.
fn Table.most_specific(self, methods: MethodSet) -> MethodSet {
  proved require every method: Size {
    if methods.holds(method) { method < @signatures.size }
  }

  claim stands_for(@hierarchy, @signatures, result, methods)
  claim every method: Size {
    if result.holds(method) { has_no_fallback_in(@hierarchy, @signatures, method, result) }
  }

  var kept = copy methods
  candidates = methods.list()

  // Any order gives the same result. Specific methods tend to be declared last, and rule out most.
  for at, method in reverse candidates {
    invariant stands_for(@hierarchy, @signatures, kept, methods)
    invariant every done in at..candidates.size {
      if kept.holds(candidates[done]) {
        has_no_fallback_in(@hierarchy, @signatures, candidates[done], kept)
      }
    }

    if kept.has(method) {
      spec earlier = kept
      kept.remove_all(@fallbacks[method])
      kept.add(method)
      proof fallbacks_can_go(@hierarchy, @signatures, methods, earlier, method, kept)
    }
  }

  kept
}

fn check_signatures(hierarchy: Hierarchy, arity: Size, signatures: [List<Kind>]) fails BuildError {
  claim succeeds == are_signatures(hierarchy, arity, signatures)
  claim never fails :too_large(_)

  var seen = Map<List<Kind>, Size>()
  for method, signature in signatures {
    invariant every other: List<Kind> { seen.has(other) == signatures[..method].has(other) }

    check_call(hierarchy, arity, signature) catch problem { fail :bad_signature(method, problem) }
    if seen.put(signature, method) is some(first) { fail :same_signature(first, method) }
  }
}

inline fn check_call(hierarchy: Hierarchy, arity: Size, kinds: [Kind]) fails CallError {
  claim succeeds == is_call(hierarchy, arity, kinds)

  if kinds.size != arity { fail :wrong_arity(arity) }
  for kind in kinds {
    if not hierarchy.has(kind) { fail :unknown_kind(kind) }
  }
}

// A method wins exactly where the methods that apply are its own fallbacks, so there's no need to
// compare them with each other.
fn decide(applicable: MethodSet, fallbacks: Set<MethodSet>) -> u32 {
  claim is_decision(applicable, fallbacks.keys(), result)

  if applicable.is_empty() { return missing_cell }
  winner = fallbacks.position(applicable) else return ambiguous_cell
  u32(winner + first_method_cell)
}

pub spec fn Table.is_built_from(
  self,
  hierarchy: Hierarchy,
  arity: Int,
  signatures: [List<Kind>],
) -> Bool {
  identical(@hierarchy, hierarchy) and @arity() == arity and @signatures == signatures
}

// Whether grouping the kinds as the methods require gives more than max_cells combinations.
spec fn needs_more_cells(
  hierarchy: Hierarchy,
  arity: Int,
  signatures: [List<Kind>],
  max_cells: Int,
) -> Bool {
  any axes: List<Axis> {
    axes.size == arity
      and are_axes(hierarchy, signatures, axes)
      and cell_total(axes, arity) > max_cells
  }
}
