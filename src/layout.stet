// Packs a kind's groups at all the positions into one label, of as few bytes as will hold them.
//
// A label is read as the eight bytes that start with it, and the list ends just eight bytes after
// the start of the last one. So the test that a read is in range also tests that a kind is known.

import ./grid { Grid }
import ./skeleton { Placement }

// The size of a label in bytes. Groups that took more would make a table of over 2^49 cells.
pub type Width = u8 where 1 <= it <= 8

// Where one position's group is in a label, and in a cell's index.
pub data Field { group_count: Size, stride: Size, shift: Shift, mask: u32 }
pub type Shift = u8 where it < 64

pub fn Field.group_in(self, label: u64) -> Size { Size((label >> @shift) & u64(@mask)) }

// The last position has the lowest bits.
pub type Layout { pub readonly fields: List<Field>, pub readonly width: Width }

pub fn Layout.new(grid: Grid) -> Layout {
  bit_count = grid.axes.sum(axis => bits_for(axis.groups.size))
  var shift = bit_count
  fields = List.filled_by(grid.axes.size, position => {
    group_count = grid.axes[position].groups.size
    shift -= bits_for(group_count)
    mask = u32((1 << bits_for(group_count)) - 1)
    Field { group_count, stride: grid.strides[position], shift: u8(shift), mask }
  })

  Layout { fields, width: u8(max(1, bit_count.ceil_div(8))) }
}

fn bits_for(group_count: Size) -> Size { u64(max(group_count - 1, 0)).bit_width() }

// Returns the labels of all the kinds.
pub fn Layout.labels(self, grid: Grid, placement: Placement) -> List<u8> {
  kind_count = placement.branch_of_kind.size
  if kind_count == 0 { return [] }

  label_of_branch = placement.node_of_branch.map(node => {
    var label: u64 = 0
    for position, axis in grid.axes {
      label |= u64(axis.group_of_node[node]) << @fields[position].shift
    }

    label
  })

  // Each label's unused bytes are written over by the next.
  var labels = List.filled((kind_count - 1) * @width + 8, u8(0))
  for kind, branch in placement.branch_of_kind {
    labels.store_le64(kind * @width, label_of_branch[branch])
  }

  labels
}
