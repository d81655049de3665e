// Why adding the extras and then the bases adds each group above just once. Nothing here is
// compiled.

part of sums

// The extras from `extra` on have been added, and so have the bases of the groups before `group`.
spec data Progress { extra: Int, group: Int }

// Whether a group's count includes the one that `above` started with.
spec fn includes(axis: Axis, done: Progress, group: Int, above: Int) -> Bool {
  above == group
    or (any number in max(done.extra, 0)..axis.extras.size {
      axis.extras[number].group == group and axis.extras[number].above == above
    })
    or (group < done.group and axis.is_inherited(group, above))
}

spec fn sum_so_far(
  axis: Axis,
  own: [u32],
  stride: Int,
  done: Progress,
  group: Int,
  at: Int,
  end: Int,
) -> Int {
  decreases max(end, 0)

  if end <= 0 { return 0 }
  sum_so_far(axis, own, stride, done, group, at, end - 1)
    + if includes(axis, done, group, end - 1) { count_at(own, stride, end - 1, at) } else { 0 }
}

spec fn has_added(axis: Axis, own: [u32], counts: [u32], stride: Int, done: Progress) -> Bool {
  every group in 0..axis.groups.size {
    every at in 0..stride {
      count_at(counts, stride, group, at)
        == sum_so_far(axis, own, stride, done, group, at, axis.groups.size)
    }
  }
}

spec fn adds_run(before: [u32], after: [u32], stride: Int, group: Int, above: Int) -> Bool {
  every other: Size {
    every at in 0..stride {
      count_at(after, stride, other, at)
        == count_at(before, stride, other, at)
          + if other == group { count_at(before, stride, above, at) } else { 0 }
    }
  }
}

// A group gains all that `from` includes, and had none of it. If `from` is -1, it gains nothing.
proof fn sums_add_up(
  axis: Axis,
  own: [u32],
  stride: Int,
  before: Progress,
  after: Progress,
  group: Int,
  from: Int,
  at: Int,
  end: Int,
) {
  require every above in 0..end {
    count_at(own, stride, above, at) == 0
      or Int(includes(axis, after, group, above))
        == Int(includes(axis, before, group, above))
          + Int(from >= 0 and includes(axis, before, from, above))
  }

  decreases max(end, 0)
  claim sum_so_far(axis, own, stride, after, group, at, end)
    == sum_so_far(axis, own, stride, before, group, at, end)
      + if from >= 0 { sum_so_far(axis, own, stride, before, from, at, end) } else { 0 }

  if end > 0 {
    sums_add_up(axis, own, stride, before, after, group, from, at, end - 1)
  }
}

proof fn nothing_is_added(axis: Axis, own: [u32], stride: Int) {
  spec start = Progress { extra: axis.extras.size, group: 0 }
  claim has_added(axis, own, own, stride, start)
}

proof fn extra_is_added(
  axis: Axis,
  own: [u32],
  earlier: [u32],
  counts: [u32],
  stride: Int,
  number: Int,
) {
  spec before = Progress { extra: number + 1, group: 0 }
  spec after = Progress { extra: number, group: 0 }

  require axis.has_extras() and 0 <= number < axis.extras.size
  require has_added(axis, own, earlier, stride, before)
  require adds_run(earlier, counts, stride, axis.extras[number].group, axis.extras[number].above)

  claim has_added(axis, own, counts, stride, after)

  extra = axis.extras[number]
  prove every group in 0..axis.groups.size {
    every at in 0..stride {
      count_at(counts, stride, group, at)
        == sum_so_far(axis, own, stride, after, group, at, axis.groups.size)
    }
  } by {
    from = if group == extra.group { Int(extra.above) } else { -1 }
    sums_add_up(axis, own, stride, before, after, group, from, at, axis.groups.size)
  }
}

proof fn base_is_added(
  axis: Axis,
  own: [u32],
  earlier: [u32],
  counts: [u32],
  stride: Int,
  number: Int,
) {
  spec before = Progress { extra: 0, group: number }
  spec after = Progress { extra: 0, group: number + 1 }

  require axis.has_extras() and are_own_counts(axis, own, stride) and 0 <= number < axis.groups.size
  require has_added(axis, own, earlier, stride, before)
  require if axis.groups[number].base == number {
    counts == earlier
  } else {
    adds_run(earlier, counts, stride, number, axis.groups[number].base)
  }

  require every group in 0..axis.groups.size {
    every above in group + 1..axis.groups.size { not axis.is_under(group, above) }
  }

  claim has_added(axis, own, counts, stride, after)

  base = axis.groups[number].base
  prove every group in 0..axis.groups.size {
    every at in 0..stride {
      count_at(counts, stride, group, at)
        == sum_so_far(axis, own, stride, after, group, at, axis.groups.size)
    }
  } by {
    from = if group == number and base != number { Int(base) } else { -1 }
    sums_add_up(axis, own, stride, before, after, group, from, at, axis.groups.size)
  }
}

proof fn all_is_added(axis: Axis, own: [u32], counts: [u32], stride: Int) {
  spec done = Progress { extra: 0, group: axis.groups.size }

  require axis.has_extras() and are_own_counts(axis, own, stride)
  require has_added(axis, own, counts, stride, done)

  claim every group in 0..axis.groups.size {
    every at in 0..stride {
      count_at(counts, stride, group, at) == sum_above(axis, own, stride, group, at)
    }
  }
}
