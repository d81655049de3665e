# Notes

## Open questions about the spec
- **Does an earlier argument count for more?** I took it that none does. A method is more specific than another only if it's at least as specific at every position, and the order of a kind's parents doesn't matter. Otherwise there would be few ties to report.
- **What is the size limit measured in?** I took it to be the table's cells, and the caller chooses it.
- **Can a kind be added to a table that's already built?** I took it that the kind is added to the hierarchy, and the table is built again. The new kind may need a new group, so that build can be refused for its size.

## Rules that must always hold
1. A lookup gives what a direct search would: the most specific method that applies, the methods that tie, or a miss.
2. Two kinds share a group exactly when the same methods accept them at that position.
3. Adding a kind never changes the answers for existing ones.
4. A table never has more cells than I allowed, and one that fits is never refused for its size.
5. Every ambiguous cell is reported, and no other is.
6. If I add the proposed signatures, no call is ambiguous, and I couldn't have left any of them out.
