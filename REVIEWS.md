# Reviews

## 2027-01-09, at 2300709
I found one bug, of time, and no wrong answer.

### What I tried
All of it was from an optimized program that imports the package.
- I compared 100,000 drawn tables with a direct search of my own. They had 0 to 6 arguments, up to 600 kinds and 200 methods, repeated parents and abstract kinds. I checked every `lookup`, the groups, the reports and a survey, and built the table again with each list of proposals. For `lookup_in` I added up to 300 kinds, with up to 79 parents each, and also passed an unrelated hierarchy.
- I tried no kinds, no methods, limits of 0 and of exactly enough, 100,000 arguments, odd names, each call's errors, and four tasks that share a table while they add kinds to their own copies.
- I timed classes with interfaces, ladders and bridged chains of up to 200,000 kinds, changed the order of the arguments, and measured 2,000 kept tables.

### Bug: `proposals` takes minutes to find one signature
Many kinds have the same two parents, as when classes implement the same two interfaces.

```stet
var kinds = Hierarchy.new()
top = kinds.add("Any")
a = kinds.add("A", [top])
b = kinds.add("B", [top])
k = List.filled_by(500, i => kinds.add("K{i}", [top]))
for i in 0..n { _ = kinds.add("C{i}", [a, b]) }
var signatures: List<List<Kind>> = k.map(own => [own, own, top, top])
signatures.push([k[0], k[0], a, top])
signatures.push([k[1], k[1], b, top])
signatures.push([k[2], top, top, top])
signatures.push([top, k[3], top, top])
found = Table.build(kinds, 4, signatures).proposals()
```

The table has 1,004,004 cells, which is within the default limit, and builds in under 30 ms. The answer is the one signature (K2, K3, Any, Any). That should take well under a second, as it does if the last two arguments change places. The program gives that answer, in these times:

| n | `proposals()` | With the last two arguments swapped |
|-:|-:|-:|
| 500 | 1.0 s | 0.01 s |
| 5,000 | 9.2 s | 0.02 s |
| 100,000 | 218 s | 0.19 s |

`short_proposals()` is as slow: 9.5 s for 5,000. With three arguments, as in (K, A, K), 100,000 kinds took 7 s. README.md doesn't give this cost. It warns only of many rounds of new ties, and here the proposal makes none.

### For the owner to decide
README.md names each of these gaps.
1. **A kept table with over 62 declared kinds can cost a copy of the kinds' parents,** which rule 7 in NOTES.md is against. Put D0 to D69 below Any, and Own and 29 other kinds below D69. The methods are (Di, Any) for each i, (Own, Any) and (Any, D0). Add 4,000 kinds, each below those 30, and after every second one build a table and keep it. The 2,000 tables of 144 cells took 535 MB, and 19 MB with only ten Ds. With two parents each, it's 96 MB against 14. None of the 4,000 needs a proposal, so this isn't the 84 MB that you accepted. Is it acceptable too?
2. **One `lookup_in` can cost more than a build, at depths far below README.md's 100,000.** Put Face below Any, and then a chain below Any. Build a table for (Any), (Face) and the chain's last kind, and call on a newer kind that's below those last two. With a chain of 30, a call took 0.65 µs and a build 0.44 µs. With 1,000, they took 12 µs and 1.4 µs. Is that within "mustn't cost a build"?
3. **A copy that's older than the table gets a wrong answer from `lookup_in`, with no error.** Copy a hierarchy that has A and B. Add X below A in the original, and build a table for (A) and (B) from it. Add Y below B in the copy. With the copy, (Y) gets A's method. You've called another hierarchy the caller's mistake, but a plug-in that keeps its copy while a table is rebuilt makes this one easily. Should it be refused?
4. **`max_cells` doesn't bound a build's memory.** Take two chains of 50,000 kinds, with a method on each kind, and a kind below both at each level. That table of 150,000 cells took 7 s to build, and the run peaked at 3.9 GB. README.md says only "over a gigabyte". You've already said that there's no limit in bytes.
