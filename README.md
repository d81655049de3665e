# dispatch
A Stet package that chooses a method by the kinds of several arguments. You give it a hierarchy of kinds, which may have several parents each, and the methods' signatures. It groups the kinds that are interchangeable at each position, and builds a table over those groups, so a call takes one small lookup per argument and one in the table. It also reports the ambiguous cells, and proposes the signatures that settle them.

Add it to your program with `stet add DIR local/dispatch`, where DIR is this folder.

```stet
import local/dispatch { Hierarchy, Table }

fn main() {
  var kinds = Hierarchy.new()
  shape = kinds.add("Shape")
  circle = kinds.add("Circle", [shape])
  square = kinds.add("Square", [shape])

  // A method is known by its signature's index, so keep the bodies in the same order.
  overlap = Table.build(kinds, 2, [[shape, shape], [circle, shape], [shape, circle]])
  bodies = ["any two shapes", "circle first", "circle second"]

  match overlap.lookup([circle, square]) {
    :method(number) => Console.print(bodies[number])  // This prints "circle first".
    :ambiguous(tied) => Console.print("methods {tied} tie")
    :missing => Console.print("no method applies")
  }

  // Methods 1 and 2 tie for two circles, so this prints "define (Circle, Circle)".
  for proposal in overlap.proposals() {
    Console.print("define {kinds.describe(proposal.signature)}")
  }
}
```
demo/main.stet is a longer example. To build and run it: `stet build demo/main.stet -o tmp/demo && tmp/demo`.

## Calls
| Call | What it does |
|-|-|
| `kinds.add(name, parents)` | Adds a kind below parents that are already there, and returns it. `find`, `at`, `name`, `parents` and `describe` read the hierarchy. |
| `Table.build(kinds, arity, signatures, max_cells)` | Builds a table, or fails with the number of groups at each position if it wouldn't fit. `max_cells` is 2^20 unless you give it. |
| `lookup(arguments)` | Returns `:method(number)`, `:ambiguous(tied)` or `:missing`. |
| `group_of(position, kind)`, `groups(position)`, `cell_count()` | Show how the kinds were grouped. Positions count from 0. |
| `ambiguities()`, `has_ambiguities()` | Report each ambiguous cell, with its groups, one of its calls, and the methods that tie. |
| `proposal_for(arguments)` | Returns a signature that settles one ambiguous call, such as a cell's `example`. |
| `proposals(max_proposals)` | Returns the fewest signatures that together settle every tie. It fails if there are more than `max_proposals`, which is 10,000 unless you give it, or if the table wouldn't fit in `max_cells` with them. |

- A method applies if each argument's kind is the one it declares, or descends from that. It wins if it's at least as specific, at every position, as each other method that applies. A tie lists the methods that apply and that no other beats.
- A table keeps the kinds as they were when it was built. After you add a kind or a method, build it again. Until then, a lookup of the new kind fails with `:unknown_kind`.
- A `Kind` is an index, so use it only with its own hierarchy. One from another hierarchy is noticed only if it's out of range.
- With multiple parents, settling one tie can make another further down. `proposals` includes the signatures for those too, and each one's `replaces` says what its calls get today.

## Speed and memory
These times are from bench/main.stet, on one core.

| Kinds | Methods | Arity | Cells | Build | A lookup |
|-:|-:|-:|-:|-:|-:|
| 200 | 40 | 2 | 1,558 | under 1 ms | 7 ns |
| 1,000 | 60 | 3 | 234,484 | 5 ms | 9 ns |
| 1,200 | 2,000 | 2 | 310,804 | 14 ms | 8 ns |
| 1,024 | 2,046 | 2 | 1,048,576 | 48 ms | 3 ns |
| 1,000,000 | 5,000 | 1 | 5,406 | 44 ms | 4 ns |

A cell takes 4 bytes, and so does each kind at each position. Each group and each method also takes a bit for every method, which `max_cells` doesn't limit: 10,000 methods take at least 12 MB, and 100,000 would take over a gigabyte. The methods in a tie are worked out when it's looked up, which takes 0.1 to 1.5 µs in these tables. `proposals` builds the table again for each round of new ties. That's usually a few times, but a hierarchy made to need 5,000 rounds took 20 seconds.

## What's proved
These hold for every hierarchy and every list of signatures. src/search.stet defines the direct search.
- Every lookup equals a direct search, including ties and misses. It fails exactly when it has the wrong number of kinds, or one that's out of range.
- Two kinds share a group exactly when the same methods accept them at that position.
- If you add kinds and build the table again, every call on the existing kinds gets the same answer (proved.stet).
- A table never has more than `max_cells` cells. Valid signatures are refused only if their groups need more than that, and invalid or repeated ones are always refused.
- Every ambiguous call is in a reported cell, with the right tied methods, and each report's example really has that tie.
- When `proposals` returns, adding them all leaves no call ambiguous, and any other signatures that do that have to include them all.
- `proposal_for` returns a signature exactly when the call is ambiguous, and that signature would win the call.

The proofs are about calls that return. Indexes and sums that aren't proved are checked at run time, and so is that no signature is proposed twice.

## What's only tested
The tests compare the package with a slow, plain model on generated hierarchies, and test/large.stet checks every answer of a table at the default limit. Only tests cover:
- that every call ends, and that valid input never panics
- that each ambiguous cell is reported just once, and in order
- when `proposals` is refused for its limits, that `proposal_for` gives one of the `proposals`, and that `replaces` holds for all the calls that a proposal takes over
- the kinds' names, and what the errors hold and say
