// Why adding the extras and then the bases adds each group above just once. Nothing here is
// compiled.

part of sums

// The extras from `extra` on have been added, apart from that one's members in `rest`. So have the
// bases of the groups before `group`.
spec data Progress { extra: Int, rest: u64 = 0, group: Int = 0 }

// Whether a group's count includes the one that `above` started with.
spec fn includes(axis: Axis, done: Progress, group: Int, above: Int) -> Bool {
  above == group
    or (any number in max(done.extra, 0)..axis.extras.size {
      axis.extras[number].group == group and any bit in 0..64 {
        has_bit(axis.extras[number].members, bit)
          and not (number == done.extra and has_bit(done.rest, bit))
          and axis.member_of(axis.extras[number], bit) == above
      }
    })
    or (group < done.group and axis.is_inherited(group, above))
}

spec fn sum_so_far(
  axis: Axis,
  own: [u32],
  stride: Int,
  done: Progress,
  group: Int,
  at: Int,
  end: Int,
) -> Int {
  decreases max(end, 0)

  if end <= 0 { return 0 }
  sum_so_far(axis, own, stride, done, group, at, end - 1)
    + if includes(axis, done, group, end - 1) { count_at(own, stride, end - 1, at) } else { 0 }
}

spec fn has_added(axis: Axis, own: [u32], counts: [u32], stride: Int, done: Progress) -> Bool {
  every group in 0..axis.groups.size {
    every at in 0..stride {
      count_at(counts, stride, group, at)
        == sum_so_far(axis, own, stride, done, group, at, axis.groups.size)
    }
  }
}

spec fn adds_run(before: [u32], after: [u32], stride: Int, group: Int, above: Int) -> Bool {
  every other: Size {
    every at in 0..stride {
      count_at(after, stride, other, at)
        == count_at(before, stride, other, at)
          + if other == group { count_at(before, stride, above, at) } else { 0 }
    }
  }
}

// A group gains all that `from` includes, and had none of it. If `from` is -1, it gains nothing.
proof fn sums_add_up(
  axis: Axis,
  own: [u32],
  stride: Int,
  before: Progress,
  after: Progress,
  group: Int,
  from: Int,
  at: Int,
  end: Int,
) {
  require every above in 0..end {
    count_at(own, stride, above, at) == 0
      or Int(includes(axis, after, group, above))
        == Int(includes(axis, before, group, above))
          + Int(from >= 0 and includes(axis, before, from, above))
  }

  decreases max(end, 0)
  claim sum_so_far(axis, own, stride, after, group, at, end)
    == sum_so_far(axis, own, stride, before, group, at, end)
      + if from >= 0 { sum_so_far(axis, own, stride, before, from, at, end) } else { 0 }

  if end > 0 {
    sums_add_up(axis, own, stride, before, after, group, from, at, end - 1)
  }
}

proof fn nothing_is_added(axis: Axis, own: [u32], stride: Int) {
  spec start = Progress { extra: axis.extras.size }
  claim has_added(axis, own, own, stride, start)
}

proof fn extra_is_started(axis: Axis, own: [u32], counts: [u32], stride: Int, number: Int) {
  require 0 <= number < axis.extras.size

  spec before = Progress { extra: number + 1 }
  spec after = Progress { extra: number, rest: axis.extras[number].members }

  require has_added(axis, own, counts, stride, before)

  claim has_added(axis, own, counts, stride, after)

  prove every group in 0..axis.groups.size {
    every at in 0..stride {
      count_at(counts, stride, group, at)
        == sum_so_far(axis, own, stride, after, group, at, axis.groups.size)
    }
  } by {
    sums_add_up(axis, own, stride, before, after, group, -1, at, axis.groups.size)
  }
}

proof fn member_is_added(
  axis: Axis,
  own: [u32],
  earlier: [u32],
  counts: [u32],
  stride: Int,
  before: Progress,
  bit: Int,
  rest: u64,
) {
  require axis.has_extras() and 0 <= before.extra < axis.extras.size and before.group == 0

  spec extra = axis.extras[before.extra]
  spec after = Progress { extra: before.extra, rest }

  require 0 <= bit < 64 and has_bit(extra.members, bit) and has_bit(before.rest, bit)
  require every other in 0..64 {
    has_bit(rest, other) == (has_bit(before.rest, other) and other != bit)
  }

  require has_added(axis, own, earlier, stride, before)
  require adds_run(earlier, counts, stride, extra.group, axis.member_of(extra, bit))

  claim has_added(axis, own, counts, stride, after)

  prove every group in 0..axis.groups.size {
    every at in 0..stride {
      count_at(counts, stride, group, at)
        == sum_so_far(axis, own, stride, after, group, at, axis.groups.size)
    }
  } by {
    from = if group == extra.group { axis.member_of(extra, bit) } else { -1 }
    sums_add_up(axis, own, stride, before, after, group, from, at, axis.groups.size)
  }
}

proof fn base_is_added(
  axis: Axis,
  own: [u32],
  earlier: [u32],
  counts: [u32],
  stride: Int,
  number: Int,
) {
  spec before = Progress { extra: 0, group: number }
  spec after = Progress { extra: 0, group: number + 1 }

  require axis.has_extras() and are_own_counts(axis, own, stride) and 0 <= number < axis.groups.size
  require has_added(axis, own, earlier, stride, before)
  require if axis.groups[number].base == number {
    counts == earlier
  } else {
    adds_run(earlier, counts, stride, number, axis.groups[number].base)
  }

  require every group in 0..axis.groups.size {
    every above in group + 1..axis.groups.size { not axis.is_under(group, above) }
  }

  claim has_added(axis, own, counts, stride, after)

  base = axis.groups[number].base
  prove every group in 0..axis.groups.size {
    every at in 0..stride {
      count_at(counts, stride, group, at)
        == sum_so_far(axis, own, stride, after, group, at, axis.groups.size)
    }
  } by {
    from = if group == number and base != number { Int(base) } else { -1 }
    sums_add_up(axis, own, stride, before, after, group, from, at, axis.groups.size)
  }
}

proof fn all_is_added(axis: Axis, own: [u32], counts: [u32], stride: Int) {
  spec done = Progress { extra: 0, group: axis.groups.size }

  require axis.has_extras() and are_own_counts(axis, own, stride)
  require has_added(axis, own, counts, stride, done)

  claim every group in 0..axis.groups.size {
    every at in 0..stride {
      count_at(counts, stride, group, at) == sum_above(axis, own, stride, group, at)
    }
  }
}
