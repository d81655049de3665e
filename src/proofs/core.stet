// What a Core's fields mean. Nothing here is compiled.

part of core

pub spec fn Core.is_quick(self) -> Bool { @quick.arity > 0 }

spec fn Core.value(self, at: Int) -> Int { cells.value_in(@entries, @details.high_entries, at) }

spec fn Core.label_of(self, kind: Kind) -> u64 {
  layout.label_at(@labels, @quick.width, kind.index)
}

spec fn Core.has_basis(self) -> Bool {
  @basis.has_grid(@grid)
    and are_distinct(@basis.signatures)
    and @details.cell_count == @grid.cell_count <= @details.max_cells
    and @details.method_count == @basis.signatures.size
}

spec fn Core.has_labels(self) -> Bool {
  @details.layout.is_for(@grid)
    and @details.layout.has_labels(@grid, @basis.placement, @labels)
    and @quick.width == @details.layout.width
}

spec fn Core.has_finder(self) -> Bool { keeps_finder(@details.ties) }

spec fn Core.has_ties_kept(self) -> Bool { are_kept(@details.ties, @basis, @grid) }

spec fn Core.has_answer(self, cell: Int) -> Bool {
  cells.has_answer(@grid, @entries, @details.high_entries, @has_finder(), cell)
}

spec fn Core.has_answers(self) -> Bool {
  cells.has_answers(@grid, @entries, @details.high_entries, @has_finder())
}

spec fn Core.has_quick_copy(self) -> Bool {
  @quick.arity == 0 or @details.is_copied_by(@quick, @middle)
}

spec fn QuickField.copies(self, field: Field) -> Bool {
  @stride == field.stride and @mask == field.mask and @shift == field.shift
}

spec fn QuickField.offset_in(self, label: u64) -> Int { ((label >> @shift) & u64(@mask)) * @stride }

// The field is a copy of this position's, unless that's the last, and then it adds nothing.
spec fn Details.is_copied_at(self, at: Int, quick: QuickField) -> Bool {
  if 0 <= at < @layout.fields.size - 1 { quick.copies(@layout.fields[at]) } else { quick.mask == 0 }
}

spec fn Details.is_copied_by(self, quick: Quick, middle: [QuickField; 2]) -> Bool {
  1 <= @layout.fields.size <= max_quick_arity
    and quick.arity == @layout.fields.size
    and quick.width == @layout.width
    and quick.cell_count == @cell_count
    and quick.method_count == @method_count
    and quick.last_mask == @layout.fields[@layout.fields.size - 1].mask
    and @high_entries.is_empty()
    and @is_copied_at(0, quick.first)
    and @is_copied_at(1, middle[0])
    and @is_copied_at(2, middle[1])
}

proof fn label_has_group(core: Core, at: Int, kind: Kind) {
  require 0 <= at < core.basis.arity and core.basis.hierarchy.has(kind)
  claim core.details.layout.fields[at].value_in(core.label_of(kind))
    == core.basis.group_of(core.grid.axes, at, kind)
  claim core.details.layout.fields[at].stride == digits.total(bases_of(core.grid.axes), at + 1)
}

proof fn quick_offset_is_a_digit(core: Core, call: [Kind], at: Int, quick: QuickField) {
  spec so_far = number_of(
    bases_of(core.grid.axes),
    core.basis.groups_of(core.grid, call),
    min(at, call.size - 1),
  )

  require is_call(core.basis.hierarchy, core.basis.arity, call) and 0 <= at < call.size
  require core.details.is_copied_at(at, quick)

  claim number_of(
    bases_of(core.grid.axes),
    core.basis.groups_of(core.grid, call),
    min(at + 1, call.size - 1),
  ) == so_far + quick.offset_in(core.label_of(call[at]))

  label_has_group(core, at, call[at])
}

proof fn quick_offsets_make_the_cell(core: Core, call: [Kind], cell: Int) {
  spec last = call.size - 1

  require core.is_quick()
    and call.size == core.quick.arity
    and every kind in call { core.basis.hierarchy.has(kind) }
  require cell
    == core.quick.first.offset_in(core.label_of(call[0]))
      + (core.label_of(call[last]) & u64(core.quick.last_mask))
      + if call.size > 2 {
        core.middle[0].offset_in(core.label_of(call[1]))
          + core.middle[1].offset_in(core.label_of(call[2]))
      } else {
        0
      }

  claim core.basis.is_in(core.grid, cell, call)

  quick_offset_is_a_digit(core, call, 0, core.quick.first)
  if call.size > 2 {
    quick_offset_is_a_digit(core, call, 1, core.middle[0])
    quick_offset_is_a_digit(core, call, 2, core.middle[1])
  }

  label_has_group(core, last, call[last])
  prove cell == core.basis.cell_of(core.grid, call)
  bases.call_has_cell(core.basis, core.grid, call)
}

proof fn partial_cell_is_in_range(core: Core, call: [Kind], at: Int) {
  spec sizes = bases_of(core.grid.axes)

  require call.size == core.basis.arity
    and 0 <= at < call.size
    and core.basis.hierarchy.has(call[at])

  claim 0
    <= number_of(sizes, core.basis.groups_of(core.grid, call), at)
    <= number_of(sizes, core.basis.groups_of(core.grid, call), at + 1)
    < core.grid.cell_count

  prove every position, axis in core.grid.axes {
    core.basis.group_of(core.grid.axes, position, call[position]) < axis.groups.size
  } by {
    bases.kind_has_group(core.basis, core.grid.axes, position, call[at])
  }

  digits.total_is_positive(sizes, 0)
  digits.number_has_digits(sizes, core.basis.groups_of(core.grid, call), at)
  digits.number_has_digits(sizes, core.basis.groups_of(core.grid, call), at + 1)
}
