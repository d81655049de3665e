// Builds a table with one cell for each combination of groups, and looks calls up in it.

part reports

import hint
import masks
import ./answers { Ambiguity, Answer, BuildError, CallError, Proposal, ProposalError }
import ./bits
import ./cells { first_listed_tie, missing_cell, unlisted_tie }
import ./grid { Grid }
import ./kinds { Hierarchy, Kind }
import ./layout { Field, Layout, Width }
import ./settling
import ./skeleton
import ./ties { Search, TieFinder }

const default_max_cells = 1 << 20

// A program that keeps many tables spends most of a lookup waiting for memory. So the fields that a
// lookup reads come first, and take 64 bytes, and those that it never reads are boxed.
pub type Table {
  quick: Quick,
  // Each kind's groups at all the positions, packed as layout.stet says.
  labels: List<u8>,
  // The low halves of the cells, and of the ties that are listed after them.
  entries: List<u16>,
  // The second and third positions' fields, for a quick lookup of three or four kinds.
  middle: [QuickField; 2],
  // The kinds as they were when the table was built.
  pub readonly hierarchy: Hierarchy,
  pub readonly signatures: List<List<Kind>>,
  details: Box<Details>,
}

type Details {
  layout: Layout,
  cell_count: Size,
  max_cells: Size,
  high_entries: List<u16>,
  ties: Ties?,
}

// What only a table with an ambiguous cell needs.
type Ties {
  // The index of the first kind in each group, at each position.
  first_kinds: List<List<u32>>,
  // This is only kept if some tie is unlisted.
  finder: Box<TieFinder>?,
}

// A copy of what a lookup needs, in narrow numbers. If they don't fit, the arity here is 0.
type Quick {
  first: QuickField = QuickField {},
  cell_count: u32 = 0,
  // The last position has no shift, and a stride of 1.
  last_mask: u16 = 0,
  method_count: u16 = 0,
  arity: u8 = 0,
  width: Width,
}

type QuickField { stride: u32 = 0, mask: u16 = 0, shift: u8 where it < 64 = 0 }

const max_quick_arity = 4

// Builds the table for methods that each take `arity` arguments. It fails if that would take more
// than `max_cells` cells, and does so before it allocates any of them.
pub fn Table.build(
  hierarchy: Hierarchy,
  arity: Size,
  signatures: [List<Kind>],
  max_cells: Size = default_max_cells,
) -> Table fails BuildError {
  // Looking for repeats is left until there's some sign of a problem, since it isn't cheap.
  if not signatures.all(signature => is_valid_call(hierarchy, arity, signature)) {
    check_signatures(hierarchy, arity, signatures)
  }

  (reduced, placement) = skeleton.reduce(hierarchy, signatures)
  nodes = placement.nodes_of(signatures, arity)
  counted = Grid.new(reduced, arity, signatures.size, nodes, max_cells) catch size {
    check_signatures(hierarchy, arity, signatures)
    fail :too_large(size)
  }

  var method_of_rank = List.filled_by(signatures.size, method => Size(method))
  method_of_rank.sort_by_int(method => counted.method_cells[method])
  for rank in 1..signatures.size {
    if counted.method_cells[method_of_rank[rank - 1]]
        == counted.method_cells[method_of_rank[rank]] {
      check_signatures(hierarchy, arity, signatures)
    }
  }

  var filled = cells.fill(counted, method_of_rank)
  var ties: Ties? = none
  if filled.has_ties {
    first_kinds = counted.axes.map(axis => {
      axis.groups.map(group => reduced.kinds[axis.tops[group.first_top].node])
    })

    finder = if take filled.finder is some(kept) { Box.of(kept) } else { none }
    ties = Ties { first_kinds, finder }
  }

  details = Details {
    layout: Layout.new(counted),
    cell_count: counted.cell_count,
    max_cells,
    high_entries: take filled.entries.high,
    ties,
  }

  (quick, middle) = details.narrowed(signatures.size)
    else (Quick { width: details.layout.width }, [QuickField {}; 2])

  Table {
    quick,
    labels: details.layout.labels(counted, placement),
    entries: take filled.entries.low,
    middle,
    hierarchy,
    signatures,
    details: Box.of(details),
  }
}

fn Details.narrowed(self, method_count: Size) -> (Quick, [QuickField; 2])? {
  arity = @layout.fields.size
  if not 1 <= arity <= max_quick_arity or not @high_entries.is_empty() { return none }

  // The last position's field stays empty here, so that it isn't counted twice.
  var fields = [QuickField {}; 3]
  for position, field in @layout.fields[..arity - 1] {
    fields[position] = QuickField {
      stride: try u32.of(field.stride),
      mask: try u16.of(field.mask),
      shift: u8(field.shift),
    }
  }

  quick = Quick {
    first: fields[0],
    cell_count: try u32.of(@cell_count),
    last_mask: try u16.of(@layout.fields[arity - 1].mask),
    method_count: try u16.of(method_count),
    arity: u8(arity),
    width: @layout.width,
  }

  (quick, [fields[1], fields[2]])
}

// Returns the most specific method for arguments of these kinds. It only allocates to list a tie.
pub inline fn Table.lookup(self, arguments: [Kind]) -> Answer fails CallError {
  cell = @quick_cell(arguments) else return @slow_lookup(arguments)
  stored = @entries[cell]
  if stored < @quick.method_count { return :method(stored) }
  if stored == @quick.method_count { :missing } else { :ambiguous(@quick_tie(cell)) }
}

// Returns none if the call isn't valid, or the table has no quick lookups. The first and last
// arguments are always read, so calls of one kind and of two don't have to be told apart.
inline fn Table.quick_cell(self, arguments: [Kind]) -> Size? {
  if arguments.size != @quick.arity or arguments.is_empty() { return none }

  // In a small table that isn't in the cache, this fetches the cell along with the labels.
  @entries.prefetch(0)
  @entries.prefetch(32)
  @entries.prefetch(64)

  var cell = @quick.first.offset(try @label(arguments[0]))
  cell += Int((try @label(arguments[arguments.size - 1])) & u64(@quick.last_mask))
  if arguments.size > 2 {
    cell += @middle[0].offset(try @label(arguments[1]))
    cell += @middle[1].offset(try @label(arguments[2]))
  }

  cell
}

// Returns none for a kind that the table doesn't have.
inline fn Table.label(self, kind: Kind) -> u64? { @labels.le64(kind.index * @quick.width) }

inline fn QuickField.offset(self, label: u64) -> Size {
  Int((label >> @shift) & u64(@mask)) * Int(@stride)
}

fn Table.quick_tie(self, cell: Size) -> List<Size> {
  hint.no_inline()

  code = Int(@entries[cell]) - Int(@quick.method_count)
  if code == unlisted_tie { return @find_tie(cell) }
  start = @quick.cell_count + code - first_listed_tie
  @entries[start + 1..start + 1 + @entries[start]].map(method => Size(method))
}

fn Table.slow_lookup(self, arguments: [Kind]) -> Answer fails CallError {
  hint.no_inline()

  check_call(@hierarchy, @arity(), arguments)
  @answer_in(@cell_of(arguments))
}

fn Table.cell_of(self, call: [Kind]) -> Size {
  var cell: Size = 0
  for position, field in @details.layout.fields {
    cell += @group_of(position, call[position]) * field.stride
  }

  cell
}

fn Table.entry(self, at: Size) -> Size { cells.entry_at(@entries, @details.high_entries, at) }

fn Table.answer_in(self, cell: Size) -> Answer {
  stored = @entry(cell)
  if stored < @signatures.size { return :method(stored) }
  if stored == @signatures.size + missing_cell { :missing } else { :ambiguous(@tied_in(cell)) }
}

fn Table.tied_in(self, cell: Size) -> List<Size> {
  code = @entry(cell) - @signatures.size
  if code == unlisted_tie { return @find_tie(cell) }
  start = @cell_count() + code - first_listed_tie
  List.filled_by(@entry(start), number => @entry(start + 1 + number))
}

fn Table.find_tie(self, cell: Size) -> List<Size> {
  finder = @details.ties?.finder else panic("a table with an unlisted tie keeps its finder")
  var search = Search.new()
  groups = @details.layout.fields.map(field => u32(cell / field.stride % field.group_count))
  finder.find(groups, edit search)
  search.tied
}

// Returns the number of arguments that each method takes.
pub fn Table.arity(self) -> Size { @details.layout.fields.size }

pub fn Table.cell_count(self) -> Size { @details.cell_count }

// Returns the number of a kind's group at one position. Two kinds have the same number exactly when
// the same methods accept them there.
pub fn Table.group_of(self, position: Size, kind: Kind) -> Size {
  require position < @arity() and @hierarchy.has(kind)

  @details.layout.fields[position].group_in(@labels.load_le64(kind.index * @quick.width))
}

// Returns the kinds in each group at one position, by the group's number.
pub fn Table.groups(self, position: Size) -> List<List<Kind>> {
  require position < @arity()

  var members = List.filled(@details.layout.fields[position].group_count, List<Kind>())
  for index in 0..@hierarchy.size() {
    kind = @hierarchy.at(index)
    members[@group_of(position, kind)].push(kind)
  }

  members
}

fn is_valid_call(hierarchy: Hierarchy, arity: Size, kinds: [Kind]) -> Bool {
  kinds.size == arity and kinds.all(kind => hierarchy.has(kind))
}

// Fails with the problem that the earliest method has, if any has one.
fn check_signatures(hierarchy: Hierarchy, arity: Size, signatures: [List<Kind>]) fails BuildError {
  var seen = Map<List<Kind>, Size>()
  for method, signature in signatures {
    check_call(hierarchy, arity, signature) catch problem { fail :bad_signature(method, problem) }
    if seen.put(signature, method) is some(first) { fail :same_signature(first, method) }
  }
}

fn check_call(hierarchy: Hierarchy, arity: Size, kinds: [Kind]) fails CallError {
  if kinds.size != arity { fail :wrong_arity(arity) }
  for kind in kinds {
    if not hierarchy.has(kind) { fail :unknown_kind(kind) }
  }
}
