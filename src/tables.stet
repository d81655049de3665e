// Builds a table with one cell for each combination of groups, and looks calls up in it.

part ambiguities, proposals

import ./axis { Axis }
import ./cells { applicable_in, cell_of, count_cells, groups_in }
import ./kinds { Hierarchy, Kind }
import ./method_set { MethodSet }

// A cell takes four bytes, so this is 4 MiB.
const default_max_cells = 1 << 20

// A cell holds a method's number, or one of these.
const missing_cell: u32 = 0xffff_ffff
const ambiguous_cell: u32 = 0xffff_fffe

// A method is known by its number, which is the index of its signature.
pub type Answer =
  // This method applies, and is more specific than every other that does.
  | method(Size)
  // These methods apply, and none that applies is more specific. They're in ascending order.
  | ambiguous(List<Size>)
  // No method applies.
  | missing

pub type Table {
  // The kinds as they were when the table was built.
  pub readonly hierarchy: Hierarchy,
  pub readonly signatures: List<List<Kind>>,
  max_cells: Size,
  // One for each argument position.
  axes: List<Axis>,
  // For each method, those that accept its signature: itself, and all that are less specific.
  fallbacks: List<MethodSet>,
  cells: List<u32>,
}

pub data TooLarge { group_counts: List<Size>, max_cells: Size }

pub type BuildError =
  | bad_signature(Size, CallError)
  // No signature could ever settle a tie between these two methods.
  | same_signature(Size, Size)
  | too_large(TooLarge)

pub type CallError = wrong_arity(Size) | unknown_kind(Kind)

BuildError is Shown {
  fn text(self) -> Text {
    match self {
      :bad_signature(method, problem) => "in the signature of method {method}, {problem}"
      :same_signature(first, second) => "methods {first} and {second} have the same signature"
      :too_large(size) => "{size}"
    }
  }
}

TooLarge is Shown {
  fn text(self) -> Text {
    if @group_counts.is_empty() {
      return "the table needs one cell, but max_cells is {@max_cells}"
    }

    shape = @group_counts.map(count => "{count}").join(" x ")
    "the table needs {shape} cells, but max_cells is {@max_cells}"
  }
}

CallError is Shown {
  fn text(self) -> Text {
    match self {
      :wrong_arity(arity) => "the number of kinds has to be {arity}"
      :unknown_kind(kind) => "the kind with index {kind.index} isn't in the table's hierarchy"
    }
  }
}

// Builds the table for methods that each take `arity` arguments. It fails if that would take more
// than `max_cells` cells, and does so before it allocates any of them.
pub fn Table.build(
  hierarchy: Hierarchy,
  arity: Size,
  signatures: [List<Kind>],
  max_cells: Size = default_max_cells,
) -> Table fails BuildError {
  check_signatures(hierarchy, arity, signatures)
  tabulate(hierarchy, arity, signatures, max_cells) catch size { fail :too_large(size) }
}

fn tabulate(hierarchy: Hierarchy, arity: Size, signatures: [List<Kind>], max_cells: Size) -> Table
    fails TooLarge {
  axes = List.filled_by(arity, position => {
    Axis.new(hierarchy, signatures.map(signature => signature[position]))
  })

  cell_count = count_cells(axes, max_cells)
    else fail TooLarge { group_counts: axes.map(axis => axis.groups.size), max_cells }

  var fallbacks = Set<MethodSet>()
  for signature in signatures {
    fallbacks.put(applicable_in(axes, signatures.size, cell_of(axes, signature)))
  }

  cells = List.filled_by(
    cell_count,
    cell => decide(applicable_in(axes, signatures.size, cell), fallbacks),
  )
  Table { hierarchy, signatures, max_cells, axes, fallbacks: fallbacks.into_list(), cells }
}

// Returns the most specific method for arguments of these kinds. It only allocates to list a tie.
pub inline fn Table.lookup(self, arguments: [Kind]) -> Answer fails CallError {
  check_call(@hierarchy, @arity(), arguments)
  @answer_in(cell_of(@axes, arguments))
}

// Returns the number of arguments that each method takes.
pub fn Table.arity(self) -> Size { @axes.size }

pub fn Table.cell_count(self) -> Size { @cells.size }

// Returns the number of a kind's group at one position. Two kinds have the same number exactly when
// the same methods accept them there.
pub fn Table.group_of(self, position: Size, kind: Kind) -> Size {
  require position < @arity() and @hierarchy.has(kind)

  @axes[position].group_of[kind.index]
}

// Returns the kinds in each group at one position, by the group's number.
pub fn Table.groups(self, position: Size) -> List<List<Kind>> {
  require position < @arity()

  @axes[position].members(@hierarchy)
}

inline fn Table.answer_in(self, cell: Size) -> Answer {
  stored = @cells[cell]
  if stored < ambiguous_cell { return :method(stored) }
  if stored == missing_cell { :missing } else { :ambiguous(@tied_in(cell)) }
}

// Ties aren't stored, since each could list most of the methods, and max_cells would then say
// little about a table's size.
fn Table.tied_in(self, cell: Size) -> List<Size> {
  var tied = applicable_in(@axes, @signatures.size, cell)

  // Any order gives the same result. Specific methods tend to be declared last, and rule out most.
  for method in reverse tied.list() {
    if tied.has(method) {
      tied.remove_all(@fallbacks[method])
      tied.add(method)
    }
  }

  tied.list()
}

fn check_signatures(hierarchy: Hierarchy, arity: Size, signatures: [List<Kind>]) fails BuildError {
  var seen = Map<List<Kind>, Size>()
  for method, signature in signatures {
    check_call(hierarchy, arity, signature) catch problem { fail :bad_signature(method, problem) }
    if seen.put(signature, method) is some(first) { fail :same_signature(first, method) }
  }
}

inline fn check_call(hierarchy: Hierarchy, arity: Size, kinds: [Kind]) fails CallError {
  if kinds.size != arity { fail :wrong_arity(arity) }
  for kind in kinds {
    if not hierarchy.has(kind) { fail :unknown_kind(kind) }
  }
}

// A method wins exactly where the methods that apply are its own fallbacks, so there's no need to
// compare them with each other.
fn decide(applicable: MethodSet, fallbacks: Set<MethodSet>) -> u32 {
  if applicable.is_empty() { return missing_cell }
  u32(fallbacks.position(applicable) else return ambiguous_cell)
}
