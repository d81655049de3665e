// What a table keeps in order to answer calls: each kind's groups, and each cell's answer.

part proofs/core

import ./answers { Answer, CallError }
import ./basis as bases { Basis }
import ./cells { Entries, Outcome, outcome_of, tie_start }
import ./digits { number_of }
import ./grid as grids { Grid, bases_of, has_groups }
import ./kept_ties { KeptTies, are_kept, keeps_finder }
import ./kinds { Kind }
import ./layout { Field, Layout, Shift, Width }
import ./search { are_distinct, is_call }
import ./skeleton { Placement }
import ./ties { Search }

// A program that keeps many tables spends most of a lookup waiting for memory. So the fields that a
// lookup reads come first, and take 64 bytes, and those that it never reads are boxed.
pub type Core {
  quick: Quick,
  // Each kind's groups at all the positions, packed as layout.stet says.
  labels: List<u8>,
  // The low halves of the cells, and of the ties that are listed after them.
  entries: List<u16>,
  // The second and third positions' fields, for a quick lookup of three or four kinds.
  middle: [QuickField; 2],
  details: Box<Details>,
  // What the core was built from, which only proofs can read.
  pub readonly basis: ProofOnly<Basis>,
  pub readonly grid: ProofOnly<Grid>,
} where quick.method_count <= details.method_count
  claim @has_basis() and @has_labels() and @has_answers() and @has_ties_kept() and @has_quick_copy()

type Details {
  layout: Layout,
  cell_count: Size,
  max_cells: Size,
  method_count: Size,
  high_entries: List<u16>,
  ties: Box<KeptTies>?,
}

// A copy of what a lookup needs, in narrow numbers. If they don't fit, the arity here is 0.
type Quick {
  first: QuickField = QuickField {},
  cell_count: u32 = 0,
  // The last position has no shift, and a stride of 1.
  last_mask: u16 = 0,
  method_count: u16 = 0,
  arity: u8 = 0,
  width: Width,
}

type QuickField { stride: u32 = 0, mask: u16 = 0, shift: Shift = 0 }

const max_quick_arity = 4

// Packs a filled grid for lookups.
pub inline fn Core.new(
  grid: Grid,
  placement: Placement,
  take entries: Entries,
  take ties: Box<KeptTies>?,
  max_cells: Size,
  basis: ProofOnly<Basis>,
) -> Core {
  proved require basis.has_grid(grid) and identical(basis.placement, placement)
  proved require are_distinct(basis.signatures) and grid.cell_count <= max_cells
  proved require cells.has_answers(grid, entries.low, entries.high, keeps_finder(ties))
  proved require are_kept(ties, basis, grid)
  claim identical(result.basis, basis) and result.max_cells() == max_cells

  details = Details {
    layout: Layout.new(grid),
    cell_count: grid.cell_count,
    max_cells,
    method_count: grid.method_cells.size,
    high_entries: take entries.high,
    ties,
  }

  (quick, middle) =
    details.narrowed() else (Quick { width: details.layout.width }, [QuickField {}; 2])

  Core {
    quick,
    labels: details.layout.labels(grid, placement),
    entries: take entries.low,
    middle,
    details: Box.of(details),
    basis,
    grid: proof_only(grid),
  }
}

fn Details.narrowed(self) -> (Quick, [QuickField; 2])? {
  claim if result is some((quick, middle)) { @is_copied_by(quick, middle) }

  arity = @layout.fields.size
  if not 1 <= arity <= max_quick_arity or not @high_entries.is_empty() { return none }

  // The last position's field stays empty here, so that it isn't counted twice.
  var fields = [QuickField {}; 3]
  for position, field in @layout.fields[..arity - 1] {
    fields[position] = QuickField {
      stride: try u32.of(field.stride),
      mask: try u16.of(field.mask),
      shift: field.shift,
    }
  }

  quick = Quick {
    first: fields[0],
    cell_count: try u32.of(@cell_count),
    last_mask: try u16.of(@layout.fields[arity - 1].mask),
    method_count: try u16.of(@method_count),
    arity: u8(arity),
    width: @layout.width,
  }

  (quick, [fields[1], fields[2]])
}

pub fn Core.fields(self) -> [Field] { @details.layout.fields }

pub fn Core.cell_count(self) -> Size { @details.cell_count }

pub fn Core.max_cells(self) -> Size { @details.max_cells }

pub fn Core.method_count(self) -> Size { @details.method_count }

pub fn Core.has_ties(self) -> Bool {
  claim result == any cell in 0..@grid.cell_count { @grid.is_ambiguous(cell) }

  @details.ties is not none
}

pub fn Core.kept_ties(self) -> read KeptTies? {
  claim if result is some(ties) { ties.is_for(@basis, @grid) } else { not @has_ties() }

  @details.ties
}

pub fn Core.tie_count(self) -> Size {
  claim result == @grid.ties_before(@grid.cell_count)

  @details.ties?.count else 0
}

// Whether the table has quick lookups, and the call has the right number of kinds for one.
pub inline fn Core.is_quick_for(self, arguments: [Kind]) -> Bool {
  arguments.size == @quick.arity and not arguments.is_empty()
}

// Returns none if the table doesn't have one of the kinds. The first and last are always read, so
// calls of one kind and of two don't have to be told apart.
pub inline fn Core.quick_cell(self, arguments: [Kind]) -> Size? {
  require @is_quick_for(arguments)
  claim (result is not none) == is_call(@basis.hierarchy, @basis.arity, arguments)
  claim if result is some(cell) { @basis.is_in(@grid, cell, arguments) }

  // In a small table that isn't in the cache, this fetches the cell along with the labels.
  @entries.prefetch(0)
  @entries.prefetch(32)

  var cell = @quick.first.offset(try @label(arguments[0]))
  cell += Int((try @label(arguments[arguments.size - 1])) & u64(@quick.last_mask))
  if arguments.size > 2 {
    cell += @middle[0].offset(try @label(arguments[1]))
    cell += @middle[1].offset(try @label(arguments[2]))
  }

  proof quick_offsets_make_the_cell(self, arguments, cell)
  cell
}

// Returns none for a kind that the table doesn't have.
inline fn Core.label(self, kind: Kind) -> u64? {
  claim (result is not none) == @basis.hierarchy.has(kind)
  claim if result is some(label) { label == @label_of(kind) }

  at = kind.index * @quick.width
  if at > @labels.size - 8 { return none }
  @labels.load_le64(at)
}

inline fn QuickField.offset(self, label: u64) -> Size {
  claim result == @offset_in(label)

  Int((label >> @shift) & u64(@mask)) * Int(@stride)
}

// This and `quick_tie` are copies of `answer_in` for speed. They read nothing from the boxed
// details unless a tie is unlisted.
pub inline fn Core.quick_answer(self, cell: Size) -> Answer {
  proved require @is_quick() and cell < @grid.cell_count
  claim @grid.finds(cell, result)

  prove @has_answer(cell)
  stored = @entries.get(cell) else panic("a call's cell is in the table")
  match cells.narrow_outcome_of(stored, @quick.method_count) {
    :method(method) => :method(method)
    :missing => :missing
    :ambiguous => :ambiguous(@quick_tie(cell))
  }
}

fn Core.quick_tie(self, cell: Size) -> List<Size> {
  proved require @is_quick() and cell < @grid.cell_count and @grid.is_ambiguous(cell)
  claim @grid.is_tie(cell, result)

  start =
    tie_start(@entries[cell], @quick.method_count, @quick.cell_count) else return @find_tie(cell)

  cells.narrow_tie_from(@entries, start)
}

pub fn Core.group_of(self, position: Size, kind: Kind) -> Size {
  claim if position < @basis.arity and @basis.hierarchy.has(kind) {
    result == @basis.group_of(@grid.axes, position, kind)
  }

  @fields()[position].group_in(@labels.load_le64(kind.index * @quick.width))
}

pub inline fn Core.cell_of(self, call: [Kind]) -> Size fails CallError {
  claim succeeds == is_call(@basis.hierarchy, @basis.arity, call)
  claim if succeeds { @basis.is_in(@grid, result, call) }
  claim never panics

  fields = @fields()
  if call.size != fields.size { fail :wrong_arity(fields.size) }

  var cell: Size = 0
  for position, kind in call {
    invariant every at in 0..position { @basis.hierarchy.has(call[at]) }
    invariant cell == number_of(bases_of(@grid.axes), @basis.groups_of(@grid, call), position)

    label = @label(kind) else fail :unknown_kind(kind)
    proof label_has_group(self, position, kind)
    proof partial_cell_is_in_range(self, call, position)
    cell += fields[position].group_in(label) * fields[position].stride
  }

  proof bases.call_has_cell(@basis, @grid, call)
  cell
}

fn Core.entry(self, at: Size) -> Size {
  claim result == @value(at)

  cells.entry_at(@entries, @details.high_entries, at)
}

pub inline fn Core.answer_in(self, cell: Size) -> Answer {
  proved require cell < @grid.cell_count
  claim @grid.finds(cell, result)
  claim never panics

  prove @has_answer(cell)
  match @outcome_in(cell) {
    :method(method) => :method(method)
    :missing => :missing
    :ambiguous => :ambiguous(@listed_tie(cell) else @find_tie(cell))
  }
}

pub inline fn Core.outcome_in(self, cell: Size) -> Outcome {
  proved require cell < @grid.cell_count
  claim match result {
    :method(method) => @grid.wins(cell, method)
    :ambiguous => @grid.is_ambiguous(cell)
    :missing => not @grid.is_covered(cell)
  }

  outcome_of(@entry(cell), @details.method_count)
}

// Returns an ambiguous cell's tie. For many cells that's quicker than `answer_in`, since the caller
// knows their groups and keeps one search for them all.
pub inline fn Core.tie_in(self, cell: Size, groups: [u32], edit search: Search) -> List<Size> {
  proved require has_groups(@grid.axes, cell, groups) and @grid.is_ambiguous(cell)
  claim @grid.is_tie(cell, result)

  @listed_tie(cell) else {
    @search_in(cell, groups, edit search)
    copy search.tied
  }
}

// Returns none if an ambiguous cell's tie isn't listed.
inline fn Core.listed_tie(self, cell: Size) -> List<Size>? {
  proved require cell < @grid.cell_count and @grid.is_ambiguous(cell)
  claim if result is some(tied) { @grid.is_tie(cell, tied) } else { @has_finder() }

  prove @has_answer(cell)
  start = try tie_start(@entry(cell), @details.method_count, @cell_count())
  cells.tie_from(@entries, @details.high_entries, start)
}

fn Core.find_tie(self, cell: Size) -> List<Size> {
  proved require cell < @grid.cell_count and @grid.is_ambiguous(cell) and @has_finder()
  claim never panics
  claim @grid.is_tie(cell, result)

  var search = Search.new(), groups = List.filled(@fields().size, u32(0))
  @find_groups(cell, edit groups)
  @search_in(cell, groups, edit search)
  search.into_tied()
}

// Splits a cell's index into its group at each position.
pub inline fn Core.find_groups(self, cell: Size, edit groups: [u32]) {
  proved require cell < @grid.cell_count and groups.size == @grid.axes.size
  claim has_groups(@grid.axes, cell, groups)

  for position, field in @fields() {
    invariant every at in 0..position { groups[at] == @grid.group_in(cell, at) }

    proof digits.digit_is_remainder(bases_of(@grid.axes), cell, position)
    groups[position] = u32(cell / field.stride % field.group_count)
  }
}

inline fn Core.search_in(self, cell: Size, groups: [u32], edit search: Search) {
  proved require has_groups(@grid.axes, cell, groups) and @grid.is_ambiguous(cell) and @has_finder()
  claim @grid.is_tie(cell, search.tied)
  claim never panics

  finder = @details.ties?.finder else panic("a table with an unlisted tie keeps its finder")
  finder.find(groups, proof_only(cell), edit search)
}

// Returns the first ambiguous cell from `start` on.
pub inline fn Core.next_tie(self, start: Size) -> Size? {
  claim if result is some(cell) {
    start <= cell < @grid.cell_count and @grid.is_ambiguous(cell)
  }

  claim every cell in start..(result else @grid.cell_count) { not @grid.is_ambiguous(cell) }

  cells.next_tie(@entries, @details.high_entries, @method_count(), @cell_count(), start, @grid)
}
