# Notes

## Open questions about the spec
- **Does an earlier argument count for more?** I took it that none does. A method is more specific than another only if it's at least as specific at every position, and the order of a kind's parents doesn't matter. Otherwise there would be few ties to report.
- **What is the size limit measured in?** I took it to be the table's cells, and the caller chooses it. So it doesn't bound memory or time. A table with a tie asks for a bit for every method in each group, which is over a gigabyte for 100,000 of each. `ambiguities()` has no limit, and returned 1.5 GB for one table of 1,024 methods. `proposals()` can take over 10 seconds within its default limit. The alternative is a limit in bytes too, which would refuse some tables that fit today, and a limit on the number of reports.
- **Can a kind be added to a table that's already built?** I took it that the kind is added to the hierarchy, and the table is built again. The new kind may need a new group, so that build can be refused for its size.
- **Will tables be built while kinds are still being added, and all kept?** I took it that kinds come in batches, and the tables are then built again. Otherwise each table ends up with its own copy of the hierarchy: 2,000 tables built among 4,000 additions took 720 MB. The alternative is for a table to drop its `hierarchy` field, which callers can read today.
- **Should a kind from another hierarchy always be refused?** A kind is just an index, so one that's in range silently gets the answer for this hierarchy's kind with that index. The alternative is a tag in each kind, which makes it larger and adds a test to every lookup.

## Rules that must always hold
1. A lookup gives what a direct search would: the most specific method that applies, the methods that tie, or a miss.
2. Two kinds share a group exactly when the same methods accept them at that position.
3. Adding a kind never changes the answers for existing ones.
4. A table never has more cells than I allowed, and one that fits is never refused for its size.
5. Every ambiguous cell is reported, and no other is.
6. If I add the proposed signatures, no call is ambiguous, and I couldn't have left any of them out.

## Other rules
- Two kinds can't have the same name. Names are compared exactly, and may be any text.
- A parent may be listed twice, or beside its own ancestor, and that changes nothing.
- Every kind can be an argument's kind. None is abstract, so a tie at a kind that only exists to be a parent is still reported.
- The kinds that no method accepts at a position are a group too, and count toward the table's size.
- Groups are numbered in the order of their first kinds, so adding a kind doesn't renumber them.
- A table may have no kinds, no methods, or an arity of 0.
