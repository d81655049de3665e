// Ties the code that finds proposals to the reasoning in src/needed.stet.

part of tables

spec fn are_tops(built: Table, tops: [List<List<Kind>>]) -> Bool {
  tops.size == built.axes.size and every at in 0..tops.size {
    tops[at].size == built.axes[at].groups.size and every group in 0..tops[at].size {
      every kind: Kind {
        tops[at][group].has(kind) == built.axes[at].is_top_of(group, built.hierarchy, kind)
      }
    }
  }
}

spec fn is_choice(
  hierarchy: Hierarchy,
  axis: Axis,
  group: Int,
  applicable: MethodSet,
  kind: Kind,
) -> Bool {
  axis.is_top_of(group, hierarchy, kind)
    and every parent in hierarchy.parents(kind) { not axis.is_accepted_by(parent, applicable) }
}

spec fn is_picked(call: [Kind], choices: [List<Kind>]) -> Bool {
  call.size == choices.size and every at in 0..call.size { choices[at].has(call[at]) }
}

spec fn is_lengthened(call: [Kind], starts: [List<Kind>], kinds: [Kind]) -> Bool {
  call.size > 0
    and (any start in starts { start == call[..call.size - 1] })
    and kinds.has(call[call.size - 1])
}

// The table's own signatures, followed only by ones that it needs.
spec fn adds_only_needed(built: Table, signatures: [List<Kind>]) -> Bool {
  built.signatures.is_prefix_of(signatures) and every at in built.signatures.size..signatures.size {
    is_call(built.hierarchy, built.arity(), signatures[at])
      and is_needed(built.hierarchy, built.arity(), built.signatures, signatures[at])
  }
}

spec fn is_progress(built: Table, signatures: [List<Kind>], needed: [List<Kind>]) -> Bool {
  adds_only_needed(built, signatures) and every call: List<Kind> {
    needed.has(call) == is_topmost(built.hierarchy, built.arity(), signatures, call)
  }
}

proof fn round_is_needed(built: Table, signatures: List<List<Kind>>, needed: List<List<Kind>>) {
  require is_progress(built, signatures, needed)
  claim adds_only_needed(built, signatures + needed)

  prove every call in needed {
    every complete: List<List<Kind>> {
      if includes(complete, built.signatures)
          and is_settled(built.hierarchy, built.arity(), complete) {
        needs.has_signature(complete, call)
      }
    }
  } by {
    needs.top_is_needed(built.hierarchy, built.arity(), signatures, call, complete)
  }
}

proof fn accepted_kind_keeps_methods(
  built: Table,
  call: [Kind],
  applicable: MethodSet,
  at: Int,
  kind: Kind,
) {
  require 0 <= at < call.size and call.size == built.arity() and built.hierarchy.has(kind)
  require are_applicable(built.hierarchy, built.signatures, call, applicable)
  claim built.axes[at].is_accepted_by(kind, applicable)
    == keeps_methods(built.hierarchy, built.signatures, call, at, kind)

  accepting = built.axes[at].groups[built.axes[at].group_of[kind.index]]
  prove every method in 0..built.signatures.size {
    accepting.holds(method) == built.hierarchy.is_a(kind, built.signatures[method][at])
  }
}

proof fn choices_are_topmost(
  built: Table,
  cell: Size,
  applicable: MethodSet,
  groups: [Size],
  call: List<Kind>,
) {
  require cell < built.cells.size and built.cells[cell] == ambiguous_cell
  require are_in_cell(built.axes, built.signatures.size, cell, applicable)
  require groups.size == built.arity()
  require every at in 0..groups.size {
    groups[at] == cells.digit(built.axes, built.axes.size, cell, at)
  }

  claim (call.size == groups.size and every at in 0..call.size {
    is_choice(built.hierarchy, built.axes[at], groups[at], applicable, call[at])
  })
    == (is_in(built.axes, cell, call)
      and is_topmost(built.hierarchy, built.arity(), built.signatures, call))

  if is_in(built.axes, cell, call) {
    cell_has_applicable(built.hierarchy, built.signatures, built.axes, cell, call, applicable)
    prove every at in 0..call.size {
      every parent in built.hierarchy.parents(call[at]) {
        built.axes[at].is_accepted_by(parent, applicable)
          == keeps_methods(built.hierarchy, built.signatures, call, at, parent)
      }
    } by {
      accepted_kind_keeps_methods(built, call, applicable, at, parent)
    }
  }
}
