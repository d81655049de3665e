// Packs a kind's groups at all the positions into one label, of as few bytes as will hold them.
//
// A label is read as the eight bytes that start with it, and the list ends just eight bytes after
// the start of the last one. So the test that a read is in range also tests that a kind is known.

part proofs/layout

import ./grid { Grid }
import ./skeleton { Placement }

// The size of a label in bytes. Groups that took more would make a table of over 2^49 cells.
pub type Width = u8 where 1 <= it <= 8

// Where one position's group is in a label, and in a cell's index.
pub data Field { group_count: Size, stride: Size, shift: Shift, mask: u32 }
pub type Shift = u8 where it < 64

pub fn Field.group_in(self, label: u64) -> Size {
  claim result == @value_in(label)

  Size((label >> @shift) & u64(@mask))
}

// The last position has the lowest bits.
pub type Layout { pub readonly fields: List<Field>, pub readonly width: Width }

pub fn Layout.new(grid: Grid) -> Layout {
  claim result.is_for(grid)

  var fields = List.filled(grid.axes.size, Field { group_count: 0, stride: 0, shift: 0, mask: 0 })
  var bit_count: Size = 0
  for position, axis in reverse grid.axes {
    invariant fields.size == grid.axes.size and are_fields(grid, fields, position, bit_count)
    invariant position < fields.size or bit_count == 0

    group_count = axis.groups.size
    mask = u32((1 << bits_for(group_count)) - 1)
    fields[position] = Field {
      group_count,
      stride: grid.strides[position],
      shift: u8(bit_count),
      mask,
    }

    bit_count += bits_for(group_count)
  }

  Layout { fields, width: u8(max(1, bit_count.ceil_div(8))) }
}

fn bits_for(group_count: Size) -> Size {
  claim result == bits_needed(group_count)

  u64(max(group_count - 1, 0)).bit_width()
}

// Returns the labels of all the kinds.
pub fn Layout.labels(self, grid: Grid, placement: Placement) -> List<u8> {
  proved require @is_for(grid) and every axis in grid.axes { axis.has_groups() }
  claim @has_labels(grid, placement, result)

  kind_count = placement.branch_of_kind.size
  if kind_count == 0 { return [] }

  var label_of_branch = List<u64>()
  label_of_branch.reserve_exact(placement.node_of_branch.size)
  for branch, node in placement.node_of_branch {
    invariant label_of_branch.size == branch
    invariant every done, label in label_of_branch {
      @is_label_of(grid, label, placement.node_of_branch[done])
    }

    label_of_branch.push(@label_of(grid, node))
  }

  // Each label's unused bytes are written over by the next.
  var labels = List.filled((kind_count - 1) * @width + 8, u8(0))
  for kind, branch in placement.branch_of_kind {
    invariant every done in 0..kind {
      placement.branch_of_kind[done] < label_of_branch.size
        and is_stored(labels, @width, done, label_of_branch[placement.branch_of_kind[done]])
    }

    labels.store_le64(kind * @width, label_of_branch[branch])
  }

  prove every kind, branch in placement.branch_of_kind {
    @is_label_of(grid, label_at(labels, @width, kind), placement.node_at(kind))
  } by {
    stored_label_reads_back(
      self,
      grid,
      labels,
      kind,
      label_of_branch[branch],
      placement.node_at(kind),
    )
  }

  labels
}

inline fn Layout.label_of(self, grid: Grid, node: u32) -> u64 {
  proved require @is_for(grid) and every axis in grid.axes { axis.has_groups() }
  claim @is_label_of(grid, result, node)

  var label: u64 = 0
  for position, axis in grid.axes {
    invariant every at in position..@fields.size { @fields[at].value_in(label) == 0 }

    group = axis.group_of_node[node]
    spec earlier = label
    label |= u64(group) << @fields[position].shift
    proof written_field_reads_back(@fields[position], earlier, group)
    prove every at, field in @fields {
      at == position or field.value_in(label) == field.value_in(earlier)
    } by {
      other_fields_stay(@fields[position], field, earlier, group)
    }
  }

  label
}
