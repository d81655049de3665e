# Reviews

## 2027-01-09, at 2300709
I found one bug, of time, and no wrong answer.

### What I tried
All of it was from an optimized program that imports the package.
- I compared 100,000 drawn tables with a direct search of my own. They had 0 to 6 arguments, up to 600 kinds and 200 methods, repeated parents and abstract kinds. I checked every `lookup`, the groups, the reports and a survey, and built the table again with each list of proposals. For `lookup_in` I added up to 300 kinds, with up to 79 parents each, and also passed an unrelated hierarchy.
- I tried no kinds, no methods, limits of 0 and of exactly enough, 100,000 arguments, odd names, each call's errors, and four tasks that share a table while they add kinds to their own copies.
- I timed classes with interfaces, ladders and bridged chains of up to 200,000 kinds, changed the order of the arguments, and measured 2,000 kept tables.

### Bug: `proposals` takes minutes to find one signature
Many kinds have the same two parents, as when classes implement the same two interfaces.

```stet
var kinds = Hierarchy.new()
top = kinds.add("Any")
a = kinds.add("A", [top])
b = kinds.add("B", [top])
k = List.filled_by(500, i => kinds.add("K{i}", [top]))
for i in 0..n { _ = kinds.add("C{i}", [a, b]) }
var signatures: List<List<Kind>> = k.map(own => [own, own, top, top])
signatures.push([k[0], k[0], a, top])
signatures.push([k[1], k[1], b, top])
signatures.push([k[2], top, top, top])
signatures.push([top, k[3], top, top])
found = Table.build(kinds, 4, signatures).proposals()
```

The table has 1,004,004 cells, which is within the default limit, and builds in under 30 ms. The answer is the one signature (K2, K3, Any, Any). That should take well under a second, as it does if the last two arguments change places. The program gives that answer, in these times:

| n | `proposals()` | With the last two arguments swapped |
|-:|-:|-:|
| 500 | 1.0 s | 0.01 s |
| 5,000 | 9.2 s | 0.02 s |
| 100,000 | 218 s | 0.19 s |

`short_proposals()` is as slow: 9.5 s for 5,000. With three arguments, as in (K, A, K), 100,000 kinds took 7 s. README.md doesn't give this cost. It warns only of many rounds of new ties, and here the proposal makes none.

### For the owner to decide
README.md names each of these gaps.
1. **A kept table with over 62 declared kinds can cost a copy of the kinds' parents,** which rule 7 in NOTES.md is against. Put D0 to D69 below Any, and Own and 29 other kinds below D69. The methods are (Di, Any) for each i, (Own, Any) and (Any, D0). Add 4,000 kinds, each below those 30, and after every second one build a table and keep it. The 2,000 tables of 144 cells took 535 MB, and 19 MB with only ten Ds. With two parents each, it's 96 MB against 14. None of the 4,000 needs a proposal, so this isn't the 84 MB that you accepted. Is it acceptable too?
2. **One `lookup_in` can cost more than a build, at depths far below README.md's 100,000.** Put Face below Any, and then a chain below Any. Build a table for (Any), (Face) and the chain's last kind, and call on a newer kind that's below those last two. With a chain of 30, a call took 0.65 µs and a build 0.44 µs. With 1,000, they took 12 µs and 1.4 µs. Is that within "mustn't cost a build"?
3. **A copy that's older than the table gets a wrong answer from `lookup_in`, with no error.** Copy a hierarchy that has A and B. Add X below A in the original, and build a table for (A) and (B) from it. Add Y below B in the copy. With the copy, (Y) gets A's method. You've called another hierarchy the caller's mistake, but a plug-in that keeps its copy while a table is rebuilt makes this one easily. Should it be refused?
4. **`max_cells` doesn't bound a build's memory.** Take two chains of 50,000 kinds, with a method on each kind, and a kind below both at each level. That table of 150,000 cells took 7 s to build, and the run peaked at 3.9 GB. README.md says only "over a gigabyte". You've already said that there's no limit in bytes.

## 2027-01-09, a second review, at 0c3431c
I found two more bugs of time, and no wrong answer. Both need just one kind with very many parents, such as a language's Null or Nothing, which is below every class. The code hasn't changed since the review above, so its bug and its four questions are still open.

### What I tried
All of it was from programs that import the package, optimized unless I say otherwise.
- I compared some calls of both lookups and of `proposal_for` with a direct search of my own, in 6,000 drawn tables of up to 1,500 methods. Their hierarchies were copies that branched from each other, and were added to while the tables were kept. Now and then a kind had hundreds of parents.
- I built each of those tables again with the parents shuffled, doubled and listed beside their ancestors. The groups, first reports, survey and both lists of proposals were the same. 90 of the tables also passed all these checks when run as JavaScript.
- I timed a kind below all the others, lattices of flags and covariant pairs of up to a million kinds, and dense tables of up to half a million methods or 20 arguments.
- I ran seven failing calls a million times each, and 2,000 kept tables in a development build. Neither took over 14 MB. I followed the advice in the errors, and ran bench/main.stet, whose times are near README.md's or better.

### Bug 1: `Table.build` takes over a minute if one kind is below all the classes
```stet
var kinds = Hierarchy.new()
top = kinds.add("Any")
c = List.filled_by(n, i => kinds.add("C{i}", [top]))
null = kinds.add("Null", c)
var signatures: List<List<Kind>> = [[c[0], top, top, top], [c[1], top, top, top]]
for own in c[..500] { signatures.extend([[top, own, top, top], [top, top, own, top]]) }
built = Table.build(kinds, 4, signatures)
```

The table has 1,002 methods and 1,008,016 cells, which is within the default limit. It should build in well under a second, as the version in tests/plain does. No method names a class after the first 500, and the cells and answers are the same if Null is below only those.

| n | `Table.build` | Null below only 500 | The last argument moved to the front | tests/plain |
|-:|-:|-:|-:|-:|
| 5,000 | 5.0 s | 0.55 s | 0.18 s | 0.04 s |
| 100,000 | 78 s | 0.57 s | 3.1 s | 0.06 s |

It doesn't need an argument that's always Any. With 100,000 classes, and each method naming one class at one position, these were slow too:
- Three arguments, with 510, 510 and 2 classes named, took 18 s.
- Six arguments with 8 each, which is only 49 methods, took 20 s, and 0.03 s without Null.
- Ten arguments with 2 each took 7 s with 5,000 classes. With 100,000, I stopped it after 100 s.

README.md gives no such cost for a build.

### Bug 2: `proposals` takes over a minute to find four signatures in that hierarchy
```stet
var signatures: List<List<Kind>> = c[..500].map(own => [own, own, top, top])
signatures.push([c[0], c[0], c[0], top])
signatures.push([c[1], c[1], c[1], top])
found = Table.build(kinds, 4, signatures).proposals()
```

The table has 1,008,016 cells, and four are ambiguous. The answer is (Null, Null, X, Any), where X is each of Any, C0, C1 and Null. That should take about a second at most, as it does if the last two arguments go first, in reverse order. The program gives that answer, in these times, which leave out the build:

| n | `proposals()` | Null below only 500 | With the arguments moved |
|-:|-:|-:|-:|
| 5,000 | 4.2 s | 0.47 s | 0.03 s |
| 100,000 | 78 s | 0.47 s | 0.52 s |

The first review's input has many kinds with two parents, and this has none, so try a fix on both. Try `proposal_for` as well. In bug 1's table with 100,000 classes, one call on (Null, Null, Null, Any) took 5 s.

### For the owner to decide
1. **A parent that's listed twice, or beside its own ancestor, can cost gigabytes.** NOTES.md says that it "changes nothing", and that's true of the answers. Take a random tree of 300,000 classes, with a one-argument method on each. It built in 0.05 s, and the run peaked at 91 MB. With each class's parents given as `[parent, Any]`, it took 8 s and 5.6 GB. With 100,000 classes it's 635 MB against 27, and `[parent, parent]` costs the same. README.md names this cost for kinds with several parents, but says that single inheritance doesn't have it. Should these count as single inheritance?
2. **The size in a `:too_large` from `proposals` may not be enough, and its message doesn't say so.** Take A and B, with a method on each, and four pairs of kinds, each kind below both of the pair before. With `max_cells` of 3, it says "with the proposed signatures, the table needs 5 cells". With 5 it asks for 7, then for 9, and then for 10, which works. Only a comment in src/answers.stet says "at least". Should the message?
