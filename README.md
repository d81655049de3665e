# dispatch
A Stet package that chooses a method by the kinds of several arguments. You give it a hierarchy of kinds, which may have several parents each, and the methods' signatures. It groups the kinds that are interchangeable at each position, and builds a table over those groups, so a call takes one small lookup per argument and one in the table. It also reports the ambiguous cells, proposes the signatures that settle them, and surveys what the calls that can really happen will do.

Add it to your program with `stet add DIR local/dispatch`, where DIR is this folder.

```stet
import local/dispatch { Hierarchy, Table }

fn main() {
  var kinds = Hierarchy.new()
  shape = kinds.add("Shape")
  circle = kinds.add("Circle", [shape])
  square = kinds.add("Square", [shape])

  // A method is known by its signature's index, so keep the bodies in the same order.
  overlap = Table.build(kinds, 2, [[shape, shape], [circle, shape], [shape, circle]])
  bodies = ["any two shapes", "circle first", "circle second"]

  match overlap.lookup([circle, square]) {
    :method(number) => Console.print(bodies[number])  // This prints "circle first".
    :ambiguous(tied) => Console.print("methods {tied} tie")
    :missing => Console.print("no method applies")
  }

  // Methods 1 and 2 tie for two circles, so this prints "define (Circle, Circle)".
  for proposal in overlap.proposals() {
    Console.print("define {kinds.describe(proposal.signature)}")
  }
}
```
demo/main.stet is a longer example. To build and run it: `stet build demo/main.stet -o tmp/demo && tmp/demo`.

## Newer kinds
`lookup` refuses a kind that was added after the table was built. `lookup_in` takes your hierarchy as it is now, so you can call on such a kind at once, with no new build.

```stet
import local/dispatch { Hierarchy, Table }

fn main() {
  var kinds = Hierarchy.new()
  shape = kinds.add("Shape")
  circle = kinds.add("Circle", [shape])
  square = kinds.add("Square", [shape])
  draw = Table.build(kinds, 1, [[shape], [circle], [square]])
  bodies = ["any shape", "a circle", "a square"]

  // A plug-in adds two kinds.
  dot = kinds.add("Dot", [circle])
  squircle = kinds.add("Squircle", [circle, square])

  // This prints "a circle", and then "methods [1, 2] tie".
  for kind in [dot, squircle] {
    match draw.lookup_in(kinds, [kind]) {
      :method(number) => Console.print(bodies[number])
      :ambiguous(tied) => Console.print("methods {tied} tie")
      :missing => Console.print("no method applies")
    }
  }
}
```

- Pass the hierarchy that the table was built from, or a copy of it, with any kinds added since. A copy has to have all of the table's kinds, so one made before the last of them was added won't do. Passing another is your mistake, and isn't checked. It may then answer wrongly or refuse, but it won't crash.
- A newer kind is accepted by each method that accepts one of its parents. So with several parents it may tie, as Squircle does, even though the table reports no ties. The groups, reports, surveys and proposals don't know of it until you build again.

## Surveys
No value is ever just an abstract kind, so a call is *possible* only if all of its kinds are concrete. A survey says which methods the possible calls at a call site can reach, and where they'd tie or miss.

```stet
import local/dispatch { Hierarchy, Table }

fn main() {
  var kinds = Hierarchy.new()
  number = kinds.add("Number", is_abstract: true)
  float = kinds.add("Float", [number], is_abstract: true)
  single = kinds.add("F32", [float])
  _ = kinds.add("F64", [float])
  _ = kinds.add("Ratio", [number])
  plus = Table.build(kinds, 2, [[float, number], [number, float], [single, float]])

  // At this call site the first argument is some Number, and the second is some Float.
  site = plus.survey([number, float])
  Console.print("it can reach {site.winners}")  // This prints "it can reach [1, 2]".
  for tie in site.ties {
    // This prints "[0, 1] tie for (F64, F32)".
    Console.print("{tie.tied} tie for {kinds.describe(tie.example)}")
  }

  // With no bounds, it covers every possible call. This prints "no method for (Ratio, Ratio)".
  for miss in plus.survey(max_reports: 10).misses {
    Console.print("no method for {kinds.describe(miss.example)}")
  }

  // This prints "define (Float, Float)".
  for proposal in plus.short_proposals() {
    Console.print("define {kinds.describe(proposal.signature)}")
  }
}
```

## Calls
| Call | What it does |
|-|-|
| `kinds.add(name, parents, is_abstract)` | Adds a kind below parents that are already there, and returns it. It's concrete unless you say otherwise. `find`, `at`, `name`, `parents`, `is_abstract` and `describe` read the hierarchy. |
| `Table.build(kinds, arity, signatures, max_cells)` | Builds a table, or fails with the number of groups at each position if it wouldn't fit. `max_cells` is 2^20 unless you give it. |
| `lookup(arguments)` | Returns `:method(number)`, `:ambiguous(tied)` or `:missing`. |
| `lookup_in(kinds, arguments)` | Does the same for any kinds in the hierarchy that you pass, even those that are newer than the table. It fails only for the wrong number of kinds, or one that isn't in that hierarchy. |
| `has(kind)` | Says whether the kind was there when the table was built. |
| `group_of(position, kind)`, `groups(position)`, `cell_count()` | Show how the kinds were grouped. Positions count from 0. |
| `ambiguities(max_reports)` | Reports the first `max_reports` ambiguous cells, or all of them if you give no limit. Each report has the cell's groups, one of its calls, and the methods that tie. |
| `ambiguity_count()`, `has_ambiguities()` | Say how many cells are ambiguous, or whether any is, without making their reports. |
| `proposal_for(arguments)` | Returns a signature that settles one ambiguous call, such as a cell's `example`. |
| `proposals(max_proposals)` | Returns the fewest signatures that together settle every tie. It fails if there are more than `max_proposals`, which is 10,000 unless you give it, or if the table wouldn't fit in `max_cells` with them. The size in that refusal is only the least that it could need, so its message says "at least". |
| `survey(bounds, max_reports)` | Covers the possible calls in which each kind is its bound or descends from it, or all possible calls if you give no bounds. It returns their `winners`, the `tie_count` and `miss_count` of their cells, and the first `max_reports` of those cells in `ties` and `misses`, or all of them if you give no limit. It fails only as a lookup of the bounds would. |
| `short_proposals(max_proposals)` | Returns only the `proposals` that the possible calls need, in the same order. It's empty if no possible call ties, whatever the limits, and otherwise fails just as `proposals` does. |

- A method applies if each argument's kind is the one it declares, or descends from that. It wins if it's at least as specific, at every position, as each other method that applies. A tie lists the methods that apply and that no other beats.
- A table answers for the kinds as they were when it was built. After you add a method, build it again. Only `lookup_in` takes a newer kind, and `lookup` fails with `:unknown_kind`.
- A table doesn't keep the hierarchy, so keep your own for the kinds' names. Its `hierarchy` field is only there for claims to read.
- A `Kind` is an index, so use it only with its own hierarchy. One from another hierarchy is noticed only if it's out of range.
- With multiple parents, settling one tie can make another further down. `proposals` includes the signatures for those too, and each one's `replaces` says what its calls get today.
- Only `survey` and `short_proposals` tell abstract kinds from concrete ones. A survey's example has, at each position, the group's first kind that's concrete and within the bound.
- No signature in the short list can be left out, but it may not be the shortest. Several lists may settle the possible calls, and you may get any of them. With no abstract kinds, it's the full list.

## Speed and memory
bench/runtime.stet is the load of a language's runtime: 2,000 tables over 5,000 kinds, all built and reported on six times, and then 200 million lookups. These times are on one core of a shared machine, beside those of the plain version in tests/plain.

| | Now | Plain |
|-|-:|-:|
| 12,000 builds | 0.39 s | 2.0 s |
| Their ambiguities | 0.14 s | 1.0 s |
| Their proposals | 0.22 s | 5.6 s |
| The lookups | 7.3 s | 13.7 s |
| Peak memory | 47 MB | 185 MB |

Those lookups mostly wait for memory, and took 3.4 s and 8.4 s when the machine was quieter. These times are for single tables, from bench/main.stet.

| Kinds | Methods | Arity | Cells | Build | A lookup |
|-:|-:|-:|-:|-:|-:|
| 2 | 3 | 2 | 4 | 1 µs | 5 ns |
| 1,000 | 60 | 3 | 234,484 | 12 ms | 12 ns |
| 1,200 | 2,000 | 2 | 310,804 | 2 ms | 11 ns |
| 1,024 | 2,046 | 2 | 1,048,576 | 22 ms | 4 ns |
| 1,000,000 | 5,000 | 1 | 5,406 | 13 ms | 8 ns |
| 2 | 7 | 6 | 64 | under 1 ms | 15 ns |

- A cell takes 2 bytes, and 4 more while the table is being built. A kind takes the bytes that its groups at all the positions need together, which is usually 1 or 2. In a table with tens of thousands of methods, a cell may take 4.
- You can build tables between additions, and keep them all. 2,000 tables of six cells, built while 4,000 kinds were added, took 12 MB. They share one record of the kinds, at 5 bytes for each kind and 4 for each parent. Adding a kind after a table is built copies at most 2.25 KB of that, and about a hundredth of the rest.
- A table with a tie also keeps the kinds that it may have to propose, and their parents, but only if they take under 2 bytes for each kind of the hierarchy, beside 1 KB and 16 bytes for each kind in a signature. Otherwise `proposals` goes through all the kinds in each round. So those 2,000 tables took 13 MB when every kind needed a proposal, and 28 MB with 72 methods and thirty parents for each kind.
- Parents that share a group are read once in a cell, and the kinds in a group aren't gone through in each cell. With a million cells and 100,000 classes, either all above one kind or all below the same two, a build or a list of proposals took under 0.2 seconds in every order of the arguments, and `proposal_for` took 20 ms.
- Parents in different groups are each read in every cell of their child's group, so one such list costs about a pass over the cells. With 500 unlike kinds, each below about 500 declared ones, a million cells took 0.3 seconds to build, or 2 seconds if the last position had only one group.
- A parent that's listed twice, or beside its own ancestor, changes no answer, but may cost what several parents do. With a method on each of 300,000 classes, that took 2.7 GB in place of 90 MB. In a chain of 1,000 declared kinds that each list all their ancestors, a million cells took up to 3.5 seconds to build.
- Lookups are quickest with 1 to 4 arguments and 2-byte cells.
- `lookup_in` keeps nothing, and takes no longer for a table with more cells. In the runtime's load it was about as quick as `lookup` on the table's own kinds. It took two to four times as long on newer kinds with one parent, and 0.5 to 1 µs on those with two.
- Each `lookup_in` goes up through the newer kinds above its arguments. For 100,000 of them that took 0.4 ms in a chain, and about 10 ms if each had two parents. With several parents, it then reads up to 64 cells, or else goes through all the methods, and compares those that apply by going up through the kinds between them. A tie of 2,046 methods took under 1 ms, and two methods that were 100,000 kinds apart took 4 ms. One call can take longer than a small table's build.
- A table lists each different tie once, until the list takes 384 KB (twice that with 4-byte cells), or the build has worked out ties of a million methods in all. Any more are worked out when they're looked up. That takes 0.1 to 1 µs for a short tie and about 15 µs for one of a thousand methods, and the table then keeps a bit for every method in each group.
- A build needs a few hundred bytes for each kind and method, and two kinds of bit set that `max_cells` doesn't limit. Even if it's then refused, it takes a few bits in each group for every declared kind that's above a kind with several parents. If the table fits and has a tie, it takes a bit in each group for every method. So 10,000 methods on as many kinds may take 12 MB more, and 100,000 can take several gigabytes to build. There's no limit in bytes. If each kind lists at most one parent, and there are no ties, it needs neither.
- `proposals` goes through the cells again for each round of new ties. That's usually a few times, but each round takes longer than the last. A hierarchy made to need 1,000 rounds took 0.2 seconds, and one with 5,000, which is within the default `max_proposals`, took 11.
- Each report has its own list of the methods that tie, so `ambiguities()` with no limit took 1.5 GB for half a million cells with long ties. With a limit, it stops at the last cell that it reports. `ambiguity_count` and `has_ambiguities` read no cells, and allocate nothing.
- A survey goes through the kinds once for each position, and then reads only the cells that it covers. That took about 40 µs for 5,000 kinds at two positions, and 8 ms for a million cells. A table keeps nothing for it.
- `short_proposals` surveys the table, works out the full list, and fills a table that has all of it, over every kind. For 10,000 proposals that took 3 ms, or 0.1 seconds with a million kinds. It takes a bit in each group for every signature, and compares each proposal with all the signatures, 64 at a time. So with `max_proposals` raised, 100,000 took 0.1 seconds, and a million took 19 seconds and 600 MB.

## How a table is built
| File in src/ | Its job |
|-|-|
| lineage.stet | Keeps the kinds' parents, and which are abstract, in blocks that tables share |
| forest.stet, skeleton.stet | Reduce the hierarchy to the kinds that the signatures declare, and those where they meet |
| axis.stet | Groups those at one position |
| grid.stet, sums.stet | Count the methods that apply in each cell |
| cells.stet, ties.stet | Copy each answer from a more general cell with the same count, or else work it out |
| layout.stet, core.stet | Pack each kind's groups, and look calls up |
| settling.stet, crowds.stet | Find the proposals from the counts |
| walk.stet, surveys.stet | Go through the cells that have a possible call within some bounds |
| shortlist.stet | Keeps the proposals that win a possible call, and that the more general ones don't make needless |
| newer.stet | Finds the cells that bear on a call with newer kinds |
| ancestry.stet, contest.stet | Compare the methods that apply to such a call, if no one cell has its answer |

Each of those has claims that the next relies on, and their lemmas are in src/proofs. digits.stet, rows.stet and basis.stet give the proofs their words for cells, flat lists and what a table was built from.

## What's proved
These rules are proved for every hierarchy and every list of signatures. A *direct search* tries each method in turn, and picks the most specific one that applies.

**Lookups**
- `lookup` gives what a direct search would, including ties and misses. It fails exactly when the number of kinds is wrong, or the table doesn't have one of them.
- `lookup_in` gives what a direct search would in the hierarchy that you pass, if that has all of the table's kinds, with the same parents. So you can call on a kind as soon as you've added it. You get what a new build would give, and for the table's own kinds you get what `lookup` does.
- Whatever hierarchy you pass, `lookup_in` fails exactly when the number of kinds is wrong, or that hierarchy doesn't have one of them.
- Both lookups always end, and never panic.
- A call with exactly a method's signature gets that method.
- The number in `:method(number)` is less than the number of signatures. Your own `stet check` can use that.

**Kinds**
- A kind keeps the name and the parents that it was added with, and is abstract exactly if it was added so. A refused kind changes nothing.
- `find` returns the one kind that has a name, or none if no kind does.
- A table goes by the kinds as they were when it was built, in everything but `lookup_in`. `has` is true of just those kinds.
- If you add kinds and build the table again, and it still fits, every call on the earlier kinds gets the same answer.
- Which kinds are abstract makes no difference to a lookup, to which kinds share a group, or to whether the table fits.

**Groups and size**
- Two kinds share a group exactly when the same methods accept them at that position. `groups` lists each group's kinds and no others, and no group is empty.
- A table has the fewest cells that keep the groups apart, and never more than `max_cells`.
- Valid signatures are refused exactly when they need more cells than that. Invalid or repeated ones are always refused.

**Reports**
- With no limit, `ambiguities` reports each ambiguous cell once, and no other, in ascending order of their groups. Each report has the right tied methods, and an example from its cell.
- With a limit, you get exactly the first `max_reports` of that list.
- `ambiguity_count` is the full list's length, and `has_ambiguities` is true exactly when some call is ambiguous.

**Proposals**
- If you add the `proposals`, the table still fits in `max_cells`, and no call is ambiguous.
- Every way to settle all the ties has to include them all. None is repeated, and there are at most `max_proposals`.
- A proposal's `replaces` is what each call that it would take over gets today. Every other call keeps its answer.
- `proposals` fails only if the ties can't be settled within a limit: with `:too_many` for `max_proposals`, and with `:too_large` for `max_cells`.
- `proposal_for` returns a signature exactly when the call is ambiguous. That signature would win the call, and is one of the `proposals`.

**Surveys and the short list**
- A survey's winners are just the methods that win a possible call within its bounds, once each and in ascending order.
- Its counts are the numbers of cells in which such a call ties or misses. It reports the first `max_reports` of each, in ascending order of their groups, with the right groups, examples and tied methods.
- A survey fails exactly when a lookup of its bounds would.
- If you add the `short_proposals`, the table still fits in `max_cells`, and no possible call is ambiguous. Without any one of them, some possible call is.
- They come from the full list, in its order and with the same `replaces`. With no abstract kinds, none is left out.
- If no possible call is ambiguous, the short list is empty, whatever the limits. Otherwise it fails exactly when `proposals` does.

**What the proofs leave out**
- They don't cover time, or running out of memory.
- For calls other than the two lookups, they say what you get if the call returns or fails. That it ends, and doesn't panic on valid input, is only tested.
- They know a kind only by its index. One from another hierarchy is taken for the kind that has its index here, if there is one.
- `at`, `name`, `parents`, `is_abstract`, `describe`, `group_of` and `groups` check their arguments on each call, and panic if a kind, an index or a position is out of range.

The claims are in src/kinds.stet, src/tables.stet, src/newer.stet, src/reports.stet, src/surveys.stet and proved.stet. Their terms, such as the direct search, are defined in src/search.stet and src/needed.stet.

## What's only tested
- That groups are numbered in the order of their first kinds, whichever kinds are abstract, that an example from `ambiguities` is made of those kinds, the order of the kinds in a group and that none is listed twice, and the order of the proposals.
- That abstract kinds change nothing in what `ambiguities`, `proposals` and `proposal_for` return, beyond what's proved of each above.
- What `describe` writes, which error you get if there's more than one problem, and what the errors hold and say. That includes `lookup_in` and a survey having the same errors as `lookup`, the short list the same as the full one, and a refusal's size being exact for a build, and no more than is needed for the proposals.
- That the listed ties keep within their limit, the memory that grouping the kinds takes, that a kept table doesn't cost a copy of the hierarchy, that long lists of parents and many kinds in one group cost no time in each cell, that a limit on the reports saves the time and memory of the others, that a survey's time doesn't grow with the calls or the cells that it doesn't cover, and that `lookup_in` stays quick in a large table. The other figures under "Speed and memory" are only measured.

The tests also check the proved rules, in case a claim says the wrong thing:
- The tables, their surveys and their short lists are compared with a slow model that's written from the spec, on generated hierarchies.
- They're compared with the plain version in tests/plain, which has proofs of its own, including the order of reports and the errors. tests/same_as_plain.tests does that on generated hierarchies, and test/same_as_plain.stet for every cell of the benchmark's 2,000 tables and of two unusual ones.
- src/core.tests checks every answer of tables that sit on the limits where the storage changes: 65,533 to 65,536 methods with and without ties, and the last tie that fits in the list.
- test/large.stet checks every answer of a table at the default limit, of a very deep one, and of one with over 65,536 methods.
- test/drawn_shapes.stet draws very wide, deep and tangled hierarchies, and compares the groups, the proposals and some lookups with the plain version's. It also fails if a build or its proposals take much longer than they do there.
- test/several_parents.stet checks tables of a million cells over 100,000 classes, in every order of their arguments. Each build, list of proposals and `proposal_for` has two seconds.
- test/costs_add_up.stet draws large tables, and fails if 100,000 more kinds or parents, which make no new cells, slow them much.
- tests/memory.tests counts the bytes that grouping the kinds and keeping a table take, on those shapes, and those that the first reports and a survey take.
- tests/kept.tests adds kinds to a hierarchy and to its copies, and checks all that the earlier tables say. test/kept_tables.stet keeps 2,000 such tables in under 50 MB.
- tests/newer.tests compares `lookup_in` with the slow model. test/newer_kinds.stet compares it with new builds on drawn shapes, and times it on tables of a million cells and on kinds that are 100,000 deep.
- test/first_ties.stet gets the count and the first three of 499,500 reports, in under 50 MB and a second.
- test/large_surveys.stet surveys a million cells, and then one of them 10,000 times, in under 50 MB and 2 seconds. It also surveys six positions of 5,000 kinds.
- test/short_lists.stet builds tables with long short lists, and with one proposal fewer, and surveys them.
- test/readme_example.sh runs each example above in a program of its own, and expects `stet check` to have no warning for it.
