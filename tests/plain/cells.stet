// Numbers the cells of a table. A cell's index has a digit for each position, which is its group
// there, and the last position varies fastest.

import ./axis { Axis }
import /src/kinds { Kind }
import ./method_set { MethodSet }

// Returns none if there would be more than max_cells.
pub fn count_cells(axes: [Axis], max_cells: Size) -> Size? {
  claim if result is some(count) { count == cell_total(axes, axes.size) and count <= max_cells }
  claim if result is none { cell_total(axes, axes.size) > max_cells }

  if axes.any(axis => axis.groups.is_empty()) { return 0 }

  var count: Size = 1
  for position, axis in axes {
    invariant count == cell_total(axes, position)

    proof total_only_grows(axes, position + 1, axes.size)
    count = try Size.of(try count.checked_mul(axis.groups.size))
  }

  if count <= max_cells { count } else { none }
}

pub inline fn cell_of(axes: [Axis], call: [Kind]) -> Size {
  claim if has_groups(axes, call) {
    is_in(axes, result, call) and result < cell_total(axes, axes.size)
  }

  var cell: Size = 0
  for position, kind in call {
    invariant if has_groups(axes, call) {
      cell < cell_total(axes, position) and every at in 0..position {
        digit(axes, position, cell, at) == axes[at].group_of[call[at].index]
      }
    }

    axis = axes[position]
    cell = cell * axis.groups.size + axis.group_of[kind.index]
  }

  cell
}

// Splits a cell's index into its group at each position.
pub fn groups_in(axes: [Axis], cell: Size) -> List<Size> {
  claim result.size == axes.size
  claim every at in 0..axes.size {
    result[at] == digit(axes, axes.size, cell, at) and result[at] < axes[at].groups.size
  }

  var groups = List.filled(axes.size, Size(0)), rest = cell
  for position, axis in reverse axes {
    invariant every at in 0..position {
      digit(axes, position, rest, at) == digit(axes, axes.size, cell, at)
    }

    groups[position] = rest % axis.groups.size
    rest /= axis.groups.size
  }

  groups
}

// Returns the methods that apply to the calls in a cell.
pub fn applicable_in(axes: [Axis], method_count: Size, cell: Size) -> MethodSet {
  claim are_in_cell(axes, method_count, cell, result)

  var methods = MethodSet.full(method_count), rest = cell
  for position, axis in reverse axes {
    invariant every at in 0..position {
      digit(axes, position, rest, at) == digit(axes, axes.size, cell, at)
    }

    invariant every method: Size {
      methods.holds(method)
        == (method < method_count
          and every at in position..axes.size { accepts_at(axes, cell, at, method) })
    }

    methods.retain_all(axis.groups[rest % axis.groups.size])
    rest /= axis.groups.size
  }

  methods
}

// The number of cells that the first few axes make.
pub spec fn cell_total(axes: [Axis], axis_count: Int) -> Int {
  require 0 <= axis_count <= axes.size
  claim result >= 0
  claim (result == 0) == any at in 0..axis_count { axes[at].groups.size == 0 }

  if axis_count == 0 { return 1 }
  cell_total(axes, axis_count - 1) * axes[axis_count - 1].groups.size
}

// The group at one position of a cell that's numbered by the first few axes.
pub spec fn digit(axes: [Axis], axis_count: Int, cell: Int, position: Int) -> Int {
  require 0 <= position < axis_count <= axes.size
  claim if cell >= 0 { 0 <= result < max(axes[position].groups.size, 1) }

  base = max(axes[axis_count - 1].groups.size, 1)
  if position == axis_count - 1 {
    cell % base
  } else {
    digit(axes, axis_count - 1, cell / base, position)
  }
}

pub spec fn are_in_cell(axes: [Axis], method_count: Int, cell: Int, methods: MethodSet) -> Bool {
  methods.is_for(method_count) and every method: Size {
    methods.holds(method)
      == (method < method_count and every at in 0..axes.size { accepts_at(axes, cell, at, method) })
  }
}

pub spec fn accepts_at(axes: [Axis], cell: Int, position: Int, method: Int) -> Bool {
  require 0 <= position < axes.size

  axes[position].groups.get(digit(axes, axes.size, cell, position)) is some(methods)
    and methods.holds(method)
}

pub spec fn has_groups(axes: [Axis], call: [Kind]) -> Bool {
  call.size == axes.size and every at in 0..axes.size {
    call[at].index < axes[at].group_of.size
      and axes[at].group_of[call[at].index] < axes[at].groups.size
  }
}

// Whether each of the call's kinds is in the cell's group at its position.
pub spec fn is_in(axes: [Axis], cell: Int, call: [Kind]) -> Bool {
  has_groups(axes, call) and every at in 0..axes.size {
    digit(axes, axes.size, cell, at) == axes[at].group_of[call[at].index]
  }
}

proof fn total_only_grows(axes: [Axis], fewer: Int, more: Int) {
  require 0 <= fewer <= more <= axes.size
  require every axis in axes { axis.groups.size > 0 }
  claim cell_total(axes, fewer) <= cell_total(axes, more)

  if fewer < more { total_only_grows(axes, fewer, more - 1) }
}

// The index of a call's cell among those that the first few axes make.
pub spec fn index_of(axes: [Axis], call: [Kind], axis_count: Int) -> Int {
  require has_groups(axes, call) and 0 <= axis_count <= axes.size

  if axis_count == 0 { return 0 }
  last = axis_count - 1
  index_of(axes, call, last) * axes[last].groups.size + axes[last].group_of[call[last].index]
}

pub proof fn call_has_cell(axes: [Axis], call: [Kind], axis_count: Int) {
  require has_groups(axes, call) and 0 <= axis_count <= axes.size
  claim 0 <= index_of(axes, call, axis_count) < cell_total(axes, axis_count)
  claim every at in 0..axis_count {
    digit(axes, axis_count, index_of(axes, call, axis_count), at)
      == axes[at].group_of[call[at].index]
  }

  if axis_count > 0 {
    last = axis_count - 1
    call_has_cell(axes, call, last)
  }
}
