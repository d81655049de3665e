// Why a label's fields read back what was put in them. Nothing here is compiled.

part of layout

pub spec fn Field.value_in(self, label: u64) -> Int { (label >> @shift) & u64(@mask) }

pub spec fn bits_needed(group_count: Size) -> Int { u64(max(group_count - 1, 0)).bit_width() }

pub spec fn Field.end(self) -> Int { @shift + bits_needed(@group_count) }

pub spec fn Field.is_valid(self) -> Bool {
  bits_needed(@group_count) <= 32
    and @mask == (1 << bits_needed(@group_count)) - 1
    and @group_count <= @mask + 1
}

// The fields from `start` on are those of the grid's positions, and lie apart in the lowest bits.
pub spec fn are_fields(grid: Grid, fields: [Field], start: Int, bit_count: Int) -> Bool {
  0 <= start and fields.size == grid.axes.size and every at in start..fields.size {
    field = fields[at]
    field.group_count == grid.axes[at].groups.size
      and grid.strides.get(at) == field.stride
      and field.is_valid()
      and field.end() <= bit_count
      and (at < fields.size - 1 or field.shift == 0)
      and every later in at + 1..fields.size { fields[later].end() <= field.shift }
  }
}

pub spec fn Layout.is_for(self, grid: Grid) -> Bool { are_fields(grid, @fields, 0, 8 * @width) }

pub spec fn Layout.is_label_of(self, grid: Grid, label: u64, node: Int) -> Bool {
  @fields.size == grid.axes.size
    and every at, field in @fields { field.value_in(label) == grid.axes[at].group_at(node) }
}

pub spec fn label_at(labels: [u8], width: Int, kind: Int) -> u64 {
  start = kind * width
  if 0 <= start <= labels.size - 8 and labels.size <= 1 << 48 { labels.load_le64(start) } else { 0 }
}

pub spec fn Layout.has_labels(self, grid: Grid, placement: Placement, labels: [u8]) -> Bool {
  kind_count = placement.branch_of_kind.size
  labels.size == (if kind_count == 0 { 0 } else { (kind_count - 1) * @width + 8 })
    and every kind in 0..kind_count {
      @is_label_of(grid, label_at(labels, @width, kind), placement.node_at(kind))
    }
}

spec fn is_stored(labels: [u8], width: Width, kind: Int, label: u64) -> Bool {
  every at in 0..width { labels.get(kind * width + at) == byte_of(label, at) }
}

proof fn written_field_reads_back(field: Field, label: u64, group: u32) {
  require field.is_valid()
    and field.end() <= 64
    and group < field.group_count
    and field.value_in(label) == 0
  claim field.value_in(label | (u64(group) <<% field.shift)) == group

  written_bits_read_back(label, group, field.shift, u8(bits_needed(field.group_count)), field.mask)
}

proof fn written_bits_read_back(label: u64, group: u32, shift: u8, size: u8, mask: u32) {
  require shift < 64
    and size <= 32
    and shift + size <= 64
    and mask == (1 << size) - 1
    and group <= mask
  require (label >> shift) & u64(mask) == 0
  claim ((label | (u64(group) <<% shift)) >> shift) & u64(mask) == group by bits
}

proof fn other_fields_stay(written: Field, other: Field, label: u64, group: u32) {
  require written.is_valid() and other.is_valid() and group < written.group_count
  require written.end() <= other.shift or other.end() <= written.shift
  claim other.value_in(label | (u64(group) <<% written.shift)) == other.value_in(label)

  later = label | (u64(group) <<% written.shift)
  other_bits_stay(label, group, written.shift, u8(bits_needed(written.group_count)))
  field_has_only_its_bits(other, label, later)
}

proof fn other_bits_stay(label: u64, group: u32, shift: u8, size: u8) {
  require shift < 64 and size <= 32 and group < 1 << size
  claim every bit in 0..64 {
    shift <= bit < shift + size
      or has_bit(label | (u64(group) <<% shift), bit) == has_bit(label, bit)
  } by bits
}

proof fn field_has_only_its_bits(field: Field, a: u64, b: u64) {
  require field.is_valid()
  require every bit in 0..64 {
    if field.shift <= bit < field.end() { has_bit(a, bit) == has_bit(b, bit) }
  }

  claim field.value_in(a) == field.value_in(b)

  same_bits_read_alike(a, b, field.shift, u8(bits_needed(field.group_count)), field.mask)
}

proof fn same_bits_read_alike(a: u64, b: u64, shift: u8, size: u8, mask: u32) {
  require shift < 64 and size <= 32 and mask == (1 << size) - 1
  require every bit in 0..64 {
    if shift <= bit < shift + size { has_bit(a, bit) == has_bit(b, bit) }
  }

  claim (a >> shift) & u64(mask) == (b >> shift) & u64(mask) by bits
}

proof fn same_bytes_have_same_bits(a: u64, b: u64, width: Width) {
  require every at in 0..8 {
    if at < width { byte_of(a, at) == byte_of(b, at) }
  }

  claim every bit in 0..64 {
    if bit < 8 * width { has_bit(a, bit) == has_bit(b, bit) }
  } by bits
}

proof fn stored_label_reads_back(
  layout: Layout,
  grid: Grid,
  labels: List<u8>,
  kind: Size,
  label: u64,
  node: Int,
) {
  require layout.is_for(grid) and layout.is_label_of(grid, label, node)
  require is_stored(labels, layout.width, kind, label)
    and kind * layout.width <= labels.size - 8
    and labels.size <= 1 << 48
  claim layout.is_label_of(grid, label_at(labels, layout.width, kind), node)

  loaded = label_at(labels, layout.width, kind)
  same_bytes_have_same_bits(loaded, label, layout.width)
  prove every field in layout.fields { field.value_in(loaded) == field.value_in(label) } by {
    field_has_only_its_bits(field, loaded, label)
  }
}
