// What the entries of a table's cells mean, and how they're stored and read.

part of cells

// A cell holds a method's number, or else the number of methods plus one of these.
const missing_cell = 0
const unlisted_tie = 1

// The cells count up from this by the slot where their tie is listed.
const first_listed_tie = 2

// A slot has room for the size of a tie and three methods. A longer tie takes several slots.
const slot_size = 4

// An Answer that doesn't say which methods tie, since that can be slow to work out.
pub type Outcome = method(Size) | ambiguous | missing

pub inline fn outcome_of(entry: Size, method_count: Size) -> Outcome {
  if entry < method_count { return :method(entry) }
  if entry == last_untied(method_count) { :missing } else { :ambiguous }
}

// This is a copy of `outcome_of` for speed, which compares in 16 bits.
pub inline fn narrow_outcome_of(entry: u16, method_count: u16) -> Outcome {
  claim result == outcome_of(entry, method_count)

  if entry < method_count { return :method(entry) }
  if entry - method_count == missing_cell { :missing } else { :ambiguous }
}

// The entry for a miss. Those for ties are all above it, and no others are.
inline fn last_untied(method_count: Size) -> Int { method_count + missing_cell }

// Takes an ambiguous cell's entry, and returns where its tie is listed, or none if it isn't.
pub inline fn tie_start(entry: Size, method_count: Size, cell_count: Size) -> Int? {
  code = entry - method_count
  if code == unlisted_tie { return none }
  cell_count + (code - first_listed_tie) * slot_size
}

// Returns the tie that's listed from this entry on.
pub inline fn tie_from(low: [u16], high: [u16], start: Size) -> List<Size> {
  claim result == tie_in(low, high, start)

  if high.is_empty() { return narrow_tie_from(low, start) }
  List.filled_by(entry_at(low, high, start), number => entry_at(low, high, start + 1 + number))
}

// This is a copy of `tie_from` for speed, where the entries have no high halves.
pub inline fn narrow_tie_from(low: [u16], start: Size) -> List<Size> {
  claim result == tie_in(low, [], start)

  if low[start] == 2 { return [low[start + 1], low[start + 2]] }
  low[start + 1..start + 1 + low[start]].map(method => Size(method))
}

// Counts the ambiguous cells. For speed, this compares many entries with `last_untied` at once, and
// doesn't ask `outcome_of` about each.
pub simd fn count_ties(grid: Grid, entries: Entries) -> Size {
  proved require marks_ties(grid, entries.low, entries.high)
  claim result == grid.ties_before(grid.cell_count)

  untied = last_untied(grid.method_cells.size)
  if entries.high.is_empty() and u16.of(untied) is some(narrow) {
    return entries.low[..grid.cell_count].count(entry => entry > narrow)
  }

  var count: Size = 0
  for cell in 0..grid.cell_count {
    count += Int(entry_at(entries.low, entries.high, cell) > untied)
  }

  count
}

// Returns the first ambiguous cell from `start` on. For speed, it reads them as `count_ties` does.
pub inline fn next_tie(
  low: [u16],
  high: [u16],
  method_count: Size,
  cell_count: Size,
  start: Size,
  grid: ProofOnly<Grid>,
) -> Size? {
  proved require marks_ties(grid, low, high)
  proved require method_count == grid.method_cells.size and cell_count == grid.cell_count
  claim if result is some(cell) { start <= cell < cell_count and grid.is_ambiguous(cell) }
  claim every cell in start..(result else cell_count) { not grid.is_ambiguous(cell) }

  untied = last_untied(method_count)
  var at = start
  if high.is_empty() {
    narrow = u16(untied)
    while at + 32 <= cell_count {
      invariant start <= at and every cell in start..at { value_in(low, high, cell) <= untied }

      block = low[at..at + 32]
      tied = masks.bitmask_x32(lane => block[lane] > narrow)
      if tied != 0 { return at + masks.first_set_bit(tied) }
      at += 32
    }
  }

  for cell in at..cell_count {
    if entry_at(low, high, cell) > untied { return cell }
  }

  none
}

// A list of 32-bit numbers, whose high halves only take memory if one of them isn't 0.
pub data Entries { low: List<u16>, high: List<u16> }

pub fn entry_at(low: [u16], high: [u16], at: Size) -> Size {
  claim at < low.size and result == value_in(low, high, at)

  if high.is_empty() { low[at] } else { Int(high[at]) << 16 | Int(low[at]) }
}

inline fn Entries.set(edit self, at: Size, entry: Size) {
  claim @low.size == old @low.size and are_halves(@low, @high)
  claim every index: Size {
    @value(index) == if index == at { entry } else { (old self).value(index) }
  }

  if entry > u16.max_value() or not @high.is_empty() {
    @high.grow_to(@low.size, 0)
    @high[at] = u16(entry >> 16)
  }

  @low[at] = u16(entry & 0xffff)
}

inline fn Entries.copy_one(edit self, from: Size, to: Size) {
  claim @low.size == old @low.size
  claim every index: Size {
    @value(index) == (old self).value(if index == to { from } else { index })
  }

  @low[to] = @low[from]
  if not @high.is_empty() { @high[to] = @high[from] }
}

fn Entries.copy_many(edit self, from: Size, to: Size, count: Size) {
  claim @low.size == old @low.size
  claim every index: Size {
    @value(index)
      == (old self).value(if to <= index < to + count { index - to + from } else { index })
  }

  @low.copy_items(from, to, count)
  if not @high.is_empty() { @high.copy_items(from, to, count) }
}

inline fn Entries.append(edit self, added: [Size]) {
  spec start = old @low.size
  claim @low.size == start + added.size and are_halves(@low, @high)
  claim every index in 0..start { @value(index) == (old self).value(index) }
  claim every at, entry in added { @value(start + at) == entry }

  size = @low.size
  @low.reserve_exact(added.size)
  @low.grow_by(added.size, 0)
  if not @high.is_empty() { @high.grow_to(@low.size, 0) }
  for at, entry in added { @set(size + at, entry) }
}
