// Adds to each group's count those of all the declared groups above it, at one position.

part proofs/sums

import ./axis { Axis }
import ./bits

// Each group has a run of `stride` counts, which have to be 0 unless it's declared.
pub inline fn spread(edit counts: [u32], axis: Axis, stride: Size) {
  proved require axis.has_groups() and axis.has_extras() and are_own_counts(axis, counts, stride)
  claim every group in 0..axis.groups.size {
    every at in 0..stride {
      count_at(counts, stride, group, at) == sum_above(axis, old counts, stride, group, at)
    }
  }

  // The extras go first, and backward, so that each only adds a group's own count.
  proof nothing_is_added(axis, counts, stride)
  for number, extra in reverse axis.extras {
    // Each count is its own, and those of its extras from this one on.
    invariant has_added(axis, old counts, counts, stride, Progress { extra: number })

    proof extra_is_started(axis, old counts, counts, stride, number)
    var rest = extra.members
    while rest != 0 {
      // This extra's members have been added too, apart from those in `rest`.
      invariant has_added(axis, old counts, counts, stride, Progress { extra: number, rest })
      invariant every bit in 0..64 { has_bit(extra.members, bit) or not has_bit(rest, bit) }

      spec earlier = counts
      spec before = Progress { extra: number, rest }
      bit = bits.take_first(edit rest)
      add_run(edit counts, extra.group, axis.declared_groups[Int(extra.word) * 64 + bit], stride)
      proof member_is_added(axis, old counts, earlier, counts, stride, before, bit, rest)
    }
  }

  for number, group in axis.groups {
    // The earlier groups are finished, and a base is one of those.
    invariant has_added(axis, old counts, counts, stride, Progress { extra: 0, group: number })

    spec earlier = counts
    if group.base != number { add_run(edit counts, number, group.base, stride) }
    proof base_is_added(axis, old counts, earlier, counts, stride, number)
  }

  proof all_is_added(axis, old counts, counts, stride)
}

inline fn add_run(edit counts: [u32], group: Size, above: Size, stride: Size) {
  claim adds_run(old counts, counts, stride, group, above)

  // A group may have hundreds of others added to it, so the shortest runs skip the loop.
  if stride == 1 {
    counts[group] += counts[above]
    return
  }

  counts.edit_split(group * stride, (edit earlier, edit later) => {
    from = earlier.chunk(above, stride)
    edit to = later[..stride]
    for at in 0..stride { to[at] += from[at] }
  })
}

pub spec fn count_at(counts: [u32], stride: Int, group: Int, at: Int) -> Int {
  opaque

  counts.get(group * stride + at) else 0
}

pub spec fn are_own_counts(axis: Axis, counts: [u32], stride: Int) -> Bool {
  every group in 0..axis.groups.size {
    every at in 0..stride {
      axis.is_under(group, group) or count_at(counts, stride, group, at) == 0
    }
  }
}

pub spec fn sum_above(axis: Axis, counts: [u32], stride: Int, group: Int, at: Int) -> Int {
  sum_below(axis, counts, stride, group, at, axis.groups.size)
}

// The part of `sum_above` that comes from the groups before `end`.
pub spec fn sum_below(
  axis: Axis,
  counts: [u32],
  stride: Int,
  group: Int,
  at: Int,
  end: Int,
) -> Int {
  decreases max(end, 0)

  if end <= 0 { return 0 }
  sum_below(axis, counts, stride, group, at, end - 1)
    + if axis.is_under(group, end - 1) { count_at(counts, stride, end - 1, at) } else { 0 }
}
