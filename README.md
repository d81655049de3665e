# dispatch
This Stet package chooses a method by the kinds of several arguments, as you'd need to for `a + b` in an interpreter, or for two shapes that collide in a game. You give it a hierarchy of kinds and the signatures of your methods. It builds a table of the answers, so that a call takes one small lookup for each argument and one in the table. It also finds the calls for which methods tie, and proposes the signatures that would settle them.

## Build a table and call on it
Add the package to your program with `stet add DIR local/dispatch`, where DIR is this folder. This program then runs as shown.

```stet
import local/dispatch { Hierarchy, Table }

fn main() {
  var kinds = Hierarchy.new()
  shape = kinds.add("Shape")
  circle = kinds.add("Circle", [shape])
  square = kinds.add("Square", [shape])

  // A method is known by its signature's index, so keep the bodies in the same order.
  overlap = Table.build(kinds, 2, [[shape, shape], [circle, shape], [shape, circle]])
  bodies = ["any two shapes", "circle first", "circle second"]

  match overlap.lookup([circle, square]) {
    :method(number) => Console.print(bodies[number])  // This prints "circle first".
    :ambiguous(tied) => Console.print("methods {tied} tie")
    :missing => Console.print("no method applies")
  }

  // Methods 1 and 2 tie for two circles, so this prints "define (Circle, Circle)".
  for proposal in overlap.proposals() {
    Console.print("define {kinds.describe(proposal.signature)}")
  }
}
```

A kind may have several parents. A method *applies* to a call if each argument's kind is the one that it declares, or descends from that. It *wins* if it's at least as specific, at every position, as each other method that applies. If some apply and none wins, the call is *ambiguous*, and you get the methods that no other beats.

The table stays small because kinds that the same methods accept at a position share a *group* there. It has one *cell* for each combination of groups.

- A table answers for the kinds and methods as they were when it was built. After you add a method, build it again.
- A table doesn't keep the hierarchy, so keep your own for the kinds' names. Its `hierarchy` field is only there for claims to read.
- A `Kind` is just an index, so use it only with its own hierarchy. One from another hierarchy is noticed only if it's out of range.

There's a longer example in demo/main.stet, which you can run with `stet run demo/main.stet`.

## Call on a kind that's newer than the table
`lookup` refuses a kind that was added after the table was built. `lookup_in` takes your hierarchy as it is now, so you can call on such a kind at once.

```stet
import local/dispatch { Hierarchy, Table }

fn main() {
  var kinds = Hierarchy.new()
  shape = kinds.add("Shape")
  circle = kinds.add("Circle", [shape])
  square = kinds.add("Square", [shape])
  draw = Table.build(kinds, 1, [[shape], [circle], [square]])
  bodies = ["any shape", "a circle", "a square"]

  // A plug-in adds two kinds.
  dot = kinds.add("Dot", [circle])
  squircle = kinds.add("Squircle", [circle, square])

  // This prints "a circle", and then "methods [1, 2] tie".
  for kind in [dot, squircle] {
    match draw.lookup_in(kinds, [kind]) {
      :method(number) => Console.print(bodies[number])
      :ambiguous(tied) => Console.print("methods {tied} tie")
      :missing => Console.print("no method applies")
    }
  }
}
```

- Pass the hierarchy that the table was built from, or a copy that has all of the table's kinds, with any kinds added since. This isn't checked. With another hierarchy, it may answer wrongly or refuse, but it won't crash.
- A newer kind is accepted by each method that accepts one of its parents. So with several parents it may get a method or a tie that none of them gets, as Squircle does, even from a table that reports no ties.
- The groups, reports, surveys and proposals don't know of a newer kind until you build again. The new table may need more cells, and be refused for its size.

## Survey the calls that can really happen
No value is ever just an abstract kind, so a call is *possible* only if all of its kinds are concrete. A survey says which methods the possible calls at a call site can reach, and where they'd tie or miss.

```stet
import local/dispatch { Hierarchy, Table }

fn main() {
  var kinds = Hierarchy.new()
  number = kinds.add("Number", is_abstract: true)
  float = kinds.add("Float", [number], is_abstract: true)
  single = kinds.add("F32", [float])
  _ = kinds.add("F64", [float])
  _ = kinds.add("Ratio", [number])
  plus = Table.build(kinds, 2, [[float, number], [number, float], [single, float]])

  // At this call site the first argument is some Number, and the second is some Float.
  site = plus.survey([number, float])
  Console.print("it can reach {site.winners}")  // This prints "it can reach [1, 2]".
  for tie in site.ties {
    // This prints "[0, 1] tie for (F64, F32)".
    Console.print("{tie.tied} tie for {kinds.describe(tie.example)}")
  }

  // With no bounds, it covers every possible call. This prints "no method for (Ratio, Ratio)".
  for miss in plus.survey(max_reports: 10).misses {
    Console.print("no method for {kinds.describe(miss.example)}")
  }

  // This prints "define (Float, Float)".
  for proposal in plus.short_proposals() {
    Console.print("define {kinds.describe(proposal.signature)}")
  }
}
```

Only `survey` and `short_proposals` tell abstract kinds from concrete ones. A lookup takes either sort, and a tie among abstract kinds is still reported and gets its proposal in the full list.

## Calls
| Call | What it does |
|-|-|
| `kinds.add(name, parents, is_abstract)` | Adds a kind below parents that are already there, and returns it. It's concrete unless you say otherwise. `find`, `at`, `name`, `parents`, `is_abstract` and `describe` read the hierarchy. |
| `Table.build(kinds, arity, signatures, max_cells)` | Builds a table. If that needs more than `max_cells`, which is 2^20 by default, it fails with the number of groups at each position. |
| `lookup(arguments)` | Returns `:method(number)`, `:ambiguous(tied)` or `:missing`. |
| `lookup_in(kinds, arguments)` | Does the same for any kinds in the hierarchy that you pass. |
| `has(kind)` | Says whether the kind was there when the table was built. |
| `group_of(position, kind)`, `groups(position)`, `cell_count()` | Show how the kinds were grouped. Positions count from 0. Groups are numbered in the order of their first kinds, so adding a kind doesn't renumber them. |
| `ambiguities(max_reports)` | Reports the first `max_reports` ambiguous cells, or by default all of them, and never fails. Each report has the cell's groups, one of its calls, and the methods that tie. |
| `ambiguity_count()`, `has_ambiguities()` | Say how many cells are ambiguous, or whether any is. |
| `proposal_for(arguments)` | Returns a signature that settles one ambiguous call. |
| `proposals(max_proposals)` | Returns the fewest signatures that together settle every tie, including the ties that they make themselves. Each one's `replaces` says what its calls get today. It fails if there are more than `max_proposals`, which is 10,000 by default, or if the table wouldn't fit with them. The size in that refusal may not be enough, so its message says "at least". |
| `survey(bounds, max_reports)` | Covers the possible calls in which each kind is its bound or descends from it, or by default all possible calls. It returns their `winners`, the `tie_count` and `miss_count` of their cells, and those cells' reports in `ties` and `misses`. `max_reports` limits only those two lists. A report's example has each group's first kind that's concrete and within the bound. |
| `short_proposals(max_proposals)` | Returns only the `proposals` that the possible calls need. None of them can be left out, but another list might be shorter, and you may get any that would do. |

## Speed and memory
These figures are rough, and were measured on one core.

- A lookup takes about 4 to 15 ns if the table is in the processor's cache. It's quickest with one to four arguments and 2-byte cells.
- A tiny table builds in about 1 µs, and one of a million cells in about 20 ms.
- A cell takes 2 bytes, and 4 more while the table is being built. With tens of thousands of methods, it may take 4. Each kind usually adds 1 or 2 bytes, and the list of ties adds at most 384 KB, or twice that with 4-byte cells.
- You can build tables while you add kinds, and keep them all. They share one record of the hierarchy, and each costs only a few bytes for each kind. 2,000 small tables over 4,000 kinds take 12 to 30 MB.
- A survey's time grows with the kinds, the methods and the cells that it covers, but not with the calls or the other cells. A million cells take about 8 ms.
- Reports past `max_reports` cost no time or memory, and counting the ambiguous cells makes no reports.

### Large costs
`max_cells` only counts cells, and there's no limit in bytes or in time. Watch for these.

- **Many methods can take gigabytes to build.** If kinds have several parents, each group takes a few bits for every declared kind that's above one of those, even if the build is then refused. If the table has a tie, each group takes a bit for every method. So 10,000 methods on as many kinds may take 12 MB more, and 100,000 can take several gigabytes. With single parents and no ties, a build needs only a few hundred bytes for each kind and method.
- **Parents in different groups are each read in every cell of their child's group.** One long list of them costs about a pass over the cells. With 500 unlike kinds that each have about 500 declared parents, a million cells take 0.3 to 2 seconds to build. Parents or kinds that share a group don't have this cost.
- **A needless parent may cost what several parents do.** Listing one twice, or beside its own ancestor, changes no answer. But with a method on each of 300,000 classes, it took 2.7 GB in place of 90 MB. With 1,000 declared kinds that each list all their ancestors, a million cells took up to 3.5 seconds to build.
- **`ambiguities()` with no limit can take gigabytes.** Each report has its own list of methods, and half a million long ties took 1.5 GB.
- **`proposals` goes through the cells again for each round of new ties.** There are usually only a few rounds, but a hierarchy that needs 5,000, which the default limit allows, took 11 seconds. If many of the kinds might need a proposal, each round also goes through the whole hierarchy.
- **`short_proposals` also fills a table that has the full list.** It takes a bit in each group for every signature. 10,000 proposals take 3 ms, or 0.1 seconds with a million kinds, but a million proposals took 19 seconds and 600 MB.
- **One `lookup_in` can take longer than a small table's build.** Its time grows with the kinds above its arguments and with the methods, but not with the cells. On a newer kind it usually takes two to four times as long as `lookup`, or up to 1 µs if the kind has two parents. Below 100,000 newer kinds, it can take 10 ms.
- **Ties that don't fit in the table's list are worked out at each lookup.** That also happens once a build has met a million tied methods in all. It takes up to 1 µs for a short tie, and about 15 µs for one of a thousand methods. The table then keeps a bit in each group for every method.

## What's proved
These rules are proved for every hierarchy and every list of signatures. A *direct search* tries each method in turn, and picks the most specific one that applies.

**Lookups**
- `lookup` gives what a direct search would, including ties and misses. It fails exactly when the number of kinds is wrong, or the table doesn't have one of them.
- `lookup_in` gives what a direct search would in the hierarchy that you pass, if that has all of the table's kinds, with the same parents. So you can call on a kind as soon as you've added it. You get what a new build would give, and for the table's own kinds you get what `lookup` does.
- Whatever hierarchy you pass, `lookup_in` fails exactly when the number of kinds is wrong, or that hierarchy doesn't have one of them.
- Both lookups always end, and never panic.
- A call with exactly a method's signature gets that method.
- The number in `:method(number)` is less than the number of signatures. Your own `stet check` can use that.

**Kinds**
- A kind keeps the name and the parents that it was added with, and is abstract exactly if it was added so. A refused kind changes nothing.
- `find` returns the one kind that has a name, or none if no kind does.
- A table goes by the kinds as they were when it was built, in everything but `lookup_in`. `has` is true of just those kinds.
- If you add kinds and build the table again, and it still fits, every call on the earlier kinds gets the same answer.
- Which kinds are abstract makes no difference to a lookup, to which kinds share a group, or to whether the table fits.

**Groups and size**
- Two kinds share a group exactly when the same methods accept them at that position. `groups` lists each group's kinds and no others, and no group is empty.
- A table has the fewest cells that keep the groups apart, and never more than `max_cells`.
- Valid signatures are refused exactly when they need more cells than that. Invalid or repeated ones are always refused.

**Reports**
- With no limit, `ambiguities` reports each ambiguous cell once, and no other, in ascending order of their groups. Each report has the right tied methods, and an example from its cell.
- With a limit, you get exactly the first `max_reports` of that list.
- A call for which a lookup lists a tie is one that the reports and the proposals count as ambiguous.
- `ambiguity_count` is the full list's length, and `has_ambiguities` is true exactly when some call is ambiguous.

**Proposals**
- If you add the `proposals`, the table still fits in `max_cells`, and no call is ambiguous.
- Every way to settle all the ties has to include them all. None is repeated, and there are at most `max_proposals`.
- A proposal's `replaces` is what each call that it would take over gets today. Every other call keeps its answer.
- `proposals` fails only if the ties can't be settled within a limit: with `:too_many` for `max_proposals`, and with `:too_large` for `max_cells`.
- `proposal_for` returns a signature exactly when the call is ambiguous. That signature would win the call, and is one of the `proposals`.

**Surveys and the short list**
- A survey's winners are just the methods that win a possible call within its bounds, once each and in ascending order.
- Its counts are the numbers of cells in which such a call ties or misses. It reports the first `max_reports` of each, in ascending order of their groups, with the right groups, examples and tied methods.
- A survey fails exactly when a lookup of its bounds would.
- If you add the `short_proposals`, the table still fits in `max_cells`, and no possible call is ambiguous. Without any one of them, some possible call is.
- They come from the full list, in its order and with the same `replaces`. With no abstract kinds, none is left out.
- If no possible call is ambiguous, the short list is empty, whatever the limits. Otherwise it fails exactly when `proposals` does.

**What the proofs leave out**
- They don't cover time, or running out of memory.
- For calls other than the two lookups, they say what you get if the call returns or fails. That it ends, and doesn't panic on valid input, is only tested.
- They know a kind only by its index. One from another hierarchy is taken for the kind that has its index here, if there is one.
- `at`, `name`, `parents`, `is_abstract`, `describe`, `group_of` and `groups` check their arguments on each call, and panic if a kind, an index or a position is out of range.

## What's only tested
- The tests check that groups are numbered in the order of their first kinds, and that an example from `ambiguities` is made of those kinds. They also check the order of the proposals, and that a group lists its kinds in order, once each.
- They check that abstract kinds change neither the groups' numbers nor what `ambiguities`, `proposals` and `proposal_for` return.
- They check what `describe` writes, what the errors hold and say, and which error you get if there's more than one problem. `lookup_in` and a survey have the same errors as `lookup`, and the short list the same as the full one. A refusal's size is exact for a build, and no more than is needed for the proposals.
- They check the memory of the listed ties, of grouping the kinds and of a kept table, and that a limit on the reports saves the time and memory of the others. They time surveys, `lookup_in`, and tables in which many parents or kinds share a group. The other figures under "Speed and memory" are only measured.

The tests also compare the proved rules with a slow model, in case a claim says the wrong thing.

## Changing the package
DEVELOPING.md has a map of the source files, and lists the tests and the benchmarks. NOTES.md has the rules that must always hold.
