// Checks that no shape makes a table much slower than its plain version, or gives other answers.

import dispatch { Table }
import random
import /tests/helpers { Proposed }
import /tests/plain/tables as plain
import /tests/shapes
import /tests/timing { timed }

// The tuned code is usually the quicker, and a busy machine needs far less slack than this.
fn is_close(fast: Duration, slow: Duration) -> Bool { fast < slow * 10 + 1s }

// Returns false if the shape doesn't fit in a table.
fn compare(seed: u64, arity: Size, band_size: Size) -> Bool {
  shape = shapes.draw(seed, arity, band_size)
  what = "the shape of arity {arity} with seed {seed}"
  (fast, fast_build) = timed(
    () => Table.build(shape.kinds, arity, shape.signatures)
  ) catch :too_large(_) {
    return false
  }

  (slow, slow_build) = timed(() => plain.Table.build(shape.kinds, arity, shape.signatures))
  if not is_close(fast_build, slow_build) { panic("{what} took {fast_build} to build") }

  (proposed, fast_proposals) = timed(() => Proposed.by(() => fast.proposals()))
  (expected, slow_proposals) = timed(() => Proposed.by(() => slow.proposals()))
  if not is_close(fast_proposals, slow_proposals) {
    panic("{what} took {fast_proposals} to settle")
  }

  if proposed != expected { panic("{what} has other proposals") }

  for position in 0..arity {
    if fast.groups(position) != slow.groups(position) { panic("{what} has other groups") }
  }

  var rng = random.new(seed)
  for _ in 0..50 {
    call = List.filled_by(arity, _ => shape.kinds.at(rng.below(shape.kinds.size())))
    if fast.lookup(call) != slow.lookup(call) { panic("{what} has other answers") }
  }

  true
}

fn main() {
  for (arity, band_size, seed_count) in [(1, 3000, 100), (2, 450, 250)] {
    var compared = 0
    for seed in 0..seed_count { compared += Int(compare(u64(seed), arity, band_size)) }
    if compared < seed_count / 2 { panic("too few of the shapes fit") }
  }
}
