// Counts the bytes that a build asks for. That includes those it frees, so it's more than its peak.

import sim
import ../dispatch { Hierarchy, Kind, Table }

fn add_chain(edit kinds: Hierarchy, prefix: Str, size: Size) -> List<Kind> {
  var chain = List<Kind>()
  for number in 0..size {
    chain.push(kinds.add("{prefix}{number}", chain.last_items(1)))
  }

  chain
}

test "kinds that join two long chains take a few bits for each method" {
  var kinds = Hierarchy.new()
  left = add_chain(edit kinds, "Left", 1000)
  right = add_chain(edit kinds, "Right", 1000)
  for first in left[990..] {
    for second in right { _ = kinds.add("Both{kinds.size()}", [first, second]) }
  }

  // A bit for each of the 2,000 methods in each of the 12,000 groups is 3 MB.
  signatures: List<List<Kind>> = (left + right).map(kind => [kind])
  expect sim.bytes_allocated(() => { _ = Table.build(kinds, 1, signatures) }) < 16_000_000
}
