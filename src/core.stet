// What a table keeps in order to answer calls: each kind's groups, and each cell's answer.

import masks
import ./answers { Ambiguity, Answer, CallError, Proposal, ProposalError, TooLarge }
import ./bits
import ./cells { first_listed_tie, missing_cell, slot_size, unlisted_tie }
import ./grid { Grid }
import ./kinds { Hierarchy, Kind }
import ./layout { Field, Layout, Shift, Width }
import ./search { is_call }
import ./settling
import ./skeleton { Skeleton }
import ./ties { Search, TieFinder }

// A program that keeps many tables spends most of a lookup waiting for memory. So the fields that a
// lookup reads come first, and take 64 bytes, and those that it never reads are boxed.
pub type Core {
  quick: Quick,
  // Each kind's groups at all the positions, packed as layout.stet says.
  labels: List<u8>,
  // The low halves of the cells, and of the ties that are listed after them.
  entries: List<u16>,
  // The second and third positions' fields, for a quick lookup of three or four kinds.
  middle: [QuickField; 2],
  details: Box<Details>,
}

type Details {
  layout: Layout,
  cell_count: Size,
  max_cells: Size,
  method_count: Size,
  high_entries: List<u16>,
  ties: Box<Ties>?,
}

// What only a table with an ambiguous cell needs.
type Ties {
  skeleton: Skeleton,
  // The nodes of the methods' signatures, one signature after another.
  nodes: List<u32>,
  // The index of the first kind in each group, at each position.
  first_kinds: List<List<u32>>,
  // This is only kept if some tie is unlisted.
  finder: Box<TieFinder>?,
}

// A copy of what a lookup needs, in narrow numbers. If they don't fit, the arity here is 0.
type Quick {
  first: QuickField = QuickField {},
  cell_count: u32 = 0,
  // The last position has no shift, and a stride of 1.
  last_mask: u16 = 0,
  method_count: u16 = 0,
  arity: u8 = 0,
  width: Width,
}

type QuickField { stride: u32 = 0, mask: u16 = 0, shift: Shift = 0 }

const max_quick_arity = 4

pub type Refusal = repeated | too_large(TooLarge)

pub fn Core.new(
  hierarchy: Hierarchy,
  arity: Size,
  signatures: [List<Kind>],
  max_cells: Size,
) -> Core fails Refusal {
  proved require every signature in signatures { is_call(hierarchy, arity, signature) }

  (reduced, placement) = skeleton.reduce(hierarchy, signatures)
  nodes = placement.nodes_of(signatures, arity)
  counted = Grid.new(reduced, arity, signatures.size, nodes, max_cells) catch size {
    fail :too_large(size)
  }

  var method_of_rank = List.filled_by(signatures.size, method => Size(method))
  method_of_rank.sort_by_int(method => counted.method_cells[method])
  for rank in 1..signatures.size {
    if counted.method_cells[method_of_rank[rank - 1]]
        == counted.method_cells[method_of_rank[rank]] {
      fail :repeated
    }
  }

  var filled = cells.fill(counted, method_of_rank)
  var ties: Box<Ties>? = none
  if filled.has_ties {
    first_kinds = counted.axes.map(axis => {
      axis.groups.map(group => reduced.kinds[axis.tops[group.first_top].node])
    })

    finder = if take filled.finder is some(kept) { Box.of(kept) } else { none }
    var kept_skeleton = take reduced
    kept_skeleton.shrink_to_fit()
    ties = Box.of(Ties { skeleton: kept_skeleton, nodes, first_kinds, finder })
  }

  details = Details {
    layout: Layout.new(counted),
    cell_count: counted.cell_count,
    max_cells,
    method_count: signatures.size,
    high_entries: take filled.entries.high,
    ties,
  }

  (quick, middle) =
    details.narrowed() else (Quick { width: details.layout.width }, [QuickField {}; 2])

  Core {
    quick,
    labels: details.layout.labels(counted, placement),
    entries: take filled.entries.low,
    middle,
    details: Box.of(details),
  }
}

fn Details.narrowed(self) -> (Quick, [QuickField; 2])? {
  arity = @layout.fields.size
  if not 1 <= arity <= max_quick_arity or not @high_entries.is_empty() { return none }

  // The last position's field stays empty here, so that it isn't counted twice.
  var fields = [QuickField {}; 3]
  for position, field in @layout.fields[..arity - 1] {
    fields[position] = QuickField {
      stride: try u32.of(field.stride),
      mask: try u16.of(field.mask),
      shift: field.shift,
    }
  }

  quick = Quick {
    first: fields[0],
    cell_count: try u32.of(@cell_count),
    last_mask: try u16.of(@layout.fields[arity - 1].mask),
    method_count: try u16.of(@method_count),
    arity: u8(arity),
    width: @layout.width,
  }

  (quick, [fields[1], fields[2]])
}

pub fn Core.fields(self) -> [Field] { @details.layout.fields }

pub fn Core.cell_count(self) -> Size { @details.cell_count }

pub fn Core.has_ties(self) -> Bool { @details.ties is not none }

// Whether the table has quick lookups, and the call has the right number of kinds for one.
pub inline fn Core.is_quick_for(self, arguments: [Kind]) -> Bool {
  arguments.size == @quick.arity and not arguments.is_empty()
}

// Returns none if the table doesn't have one of the kinds. The first and last are always read, so
// calls of one kind and of two don't have to be told apart.
pub inline fn Core.quick_cell(self, arguments: [Kind]) -> Size? {
  require @is_quick_for(arguments)

  // In a small table that isn't in the cache, this fetches the cell along with the labels.
  @entries.prefetch(0)
  @entries.prefetch(32)

  var cell = @quick.first.offset(try @label(arguments[0]))
  cell += Int((try @label(arguments[arguments.size - 1])) & u64(@quick.last_mask))
  if arguments.size > 2 {
    cell += @middle[0].offset(try @label(arguments[1]))
    cell += @middle[1].offset(try @label(arguments[2]))
  }

  cell
}

// Returns none for a kind that the table doesn't have.
inline fn Core.label(self, kind: Kind) -> u64? {
  at = kind.index * @quick.width
  if at > @labels.size - 8 { return none }
  @labels.load_le64(at)
}

inline fn QuickField.offset(self, label: u64) -> Size {
  Int((label >> @shift) & u64(@mask)) * Int(@stride)
}

pub inline fn Core.quick_answer(self, cell: Size) -> Answer {
  stored = @entries[cell]
  if stored < @quick.method_count { return :method(stored) }
  if stored == @quick.method_count { :missing } else { :ambiguous(@quick_tie(cell)) }
}

fn Core.quick_tie(self, cell: Size) -> List<Size> {
  code = Int(@entries[cell]) - Int(@quick.method_count)
  if code == unlisted_tie { return @find_tie(cell) }
  @short_tie(@quick.cell_count + (code - first_listed_tie) * slot_size)
}

// Returns the tie that's listed here, in a table whose entries have no high halves.
inline fn Core.short_tie(self, start: Size) -> List<Size> {
  if @entries[start] == 2 { return [@entries[start + 1], @entries[start + 2]] }
  @entries[start + 1..start + 1 + @entries[start]].map(method => Size(method))
}

pub fn Core.group_of(self, position: Size, kind: Kind) -> Size {
  @fields()[position].group_in(@labels.load_le64(kind.index * @quick.width))
}

pub inline fn Core.cell_of(self, call: [Kind]) -> Size fails CallError {
  fields = @fields()
  if call.size != fields.size { fail :wrong_arity(fields.size) }

  var cell: Size = 0
  for position, kind in call {
    label = @label(kind) else fail :unknown_kind(kind)
    cell += fields[position].group_in(label) * fields[position].stride
  }

  cell
}

fn Core.entry(self, at: Size) -> Size { cells.entry_at(@entries, @details.high_entries, at) }

pub inline fn Core.answer_in(self, cell: Size) -> Answer {
  stored = @entry(cell)
  if stored < @details.method_count { return :method(stored) }
  if stored == @details.method_count + missing_cell {
    :missing
  } else {
    :ambiguous(@tied_in(cell, () => @find_tie(cell)))
  }
}

// `find` is only called if the cell's tie isn't listed.
inline fn Core.tied_in(self, cell: Size, find: fn() -> List<Size>) -> List<Size> {
  code = @entry(cell) - @details.method_count
  if code == unlisted_tie { return find() }
  start = @cell_count() + (code - first_listed_tie) * slot_size
  if @details.high_entries.is_empty() { return @short_tie(start) }
  List.filled_by(@entry(start), number => @entry(start + 1 + number))
}

fn Core.find_tie(self, cell: Size) -> List<Size> {
  var search = Search.new()
  groups = @fields().map(field => u32(cell / field.stride % field.group_count))
  @search_in(cell, groups, edit search)
  search.into_tied()
}

inline fn Core.search_in(self, cell: Size, groups: [u32], edit search: Search) {
  @finder().find(groups, proof_only(cell), edit search)
}

fn Core.finder(self) -> read TieFinder {
  @details.ties?.finder else panic("a table with an unlisted tie keeps its finder")
}

pub fn Core.ambiguities(self, hierarchy: Hierarchy) -> List<Ambiguity> {
  ties = @details.ties else return []
  fields = @fields()
  last = fields.size - 1
  row_size = fields[last].group_count
  tied_cells = @tied_cells()

  var found = List<Ambiguity>(), groups = List.filled(fields.size, u32(0)), row: Size = 0
  var search = Search.new()
  found.reserve_exact(tied_cells.sum(word => word.count_ones()))
  bits.for_each(tied_cells, cell => {
    if cell >= row + row_size {
      for position, field in fields {
        groups[position] = u32(cell / field.stride % field.group_count)
      }

      row = cell - groups[last]
    }

    groups[last] = u32(cell - row)
    tied = @tied_in(cell, () => {
      @search_in(cell, groups, edit search)
      copy search.tied
    })

    found.push(Ambiguity {
      groups: short_list(fields.size, at => Size(groups[at])),
      example: short_list(fields.size, at => hierarchy.at(ties.first_kinds[at][groups[at]])),
      tied,
    })
  })

  found
}

// Returns the set of the ambiguous cells.
simd fn Core.tied_cells(self) -> List<u64> {
  var tied = bits.empty(@cell_count())
  last_untied = @details.method_count + missing_cell
  var start: Size = 0
  if @details.high_entries.is_empty() {
    narrow = u16(last_untied)
    while start + 64 <= @cell_count() {
      block = @entries[start..start + 64]
      tied[start / 64] = masks.bitmask_x64(lane => block[lane] > narrow)
      start += 64
    }
  }

  for cell in start..@cell_count() {
    tied[cell / 64] |= u64(@entry(cell) > last_untied) << (cell % 64)
  }

  tied
}

pub fn Core.proposals(self, hierarchy: Hierarchy, max_proposals: Size) -> List<Proposal>
    fails ProposalError {
  ties = @details.ties else return []
  arity = @fields().size
  proposed = settling.settle(ties.skeleton, arity, ties.nodes, @details.max_cells, max_proposals)
  List.filled_by(proposed.size / arity, number => {
    nodes = proposed.chunk(number, arity)
    signature = short_list(arity, at => hierarchy.at(ties.skeleton.kinds[nodes[at]]))
    cell = @cell_of(signature) catch _ { panic("a proposal is a valid call") }
    Proposal { signature, replaces: @answer_in(cell) }
  })
}

// This is List.filled_by, without the loop for the size that most calls have.
inline fn short_list<T: Plain>(size: Size, item: fn(Int) -> T) -> List<T> {
  if size == 2 { [item(0), item(1)] } else { List.filled_by(size, item) }
}
