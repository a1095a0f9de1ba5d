# Notes

## Open questions
None.

## Rules that always hold
1. Tightening my threshold never adds an edge, even when I preserve connectivity or give a least weight.
2. Every surviving edge is one that I gave, with exactly the weight that I gave it, and none comes back twice.
3. Whatever strata I choose, or none, the edges are just the pairs that share a group, each weighted by exactly the number of groups that it shares in all.
4. An edge survives, unmarked, if it passes: its adjusted p-value is at most my threshold, and its weight is at least any least weight. Any other survivor is marked as a connector, and there are none unless I asked to preserve connectivity.
5. If I preserve connectivity, nodes that were connected stay connected, by as few connectors as possible, whatever my least weight.
6. The curve tells me what I'd really get at each threshold, with the same least weight.
7. An edge's scores are those of the test and the correction that I chose. However many strata there are, a pair's p-value is the chance itself of sharing at least as many groups in total, to nine significant digits down to 1e-300, with no sampling or approximate distribution. With all groups in one stratum, I get exactly the answers that I get without strata.
8. A group that's alone in its stratum is never evidence, and by size or by both, nor is a group with one member. Taking either out changes no remaining pair's uncorrected p-value, and the group with one member changes no expected number.
9. A least weight changes no edge's weight, p-values or expected number, and one of 0 changes no answer at all.

## Other rules
- Names are compared byte for byte, so "Ann" and "ann" are different nodes. No name is refused for holding U+FFFD.
- A weighted survivor has its source and target the way round that they were given. In a pair of items, the source is the name that sorts first.
- A repeated membership counts once. Only the groups and items that some membership names exist.
- Without strata, a network's only group counts as a lone group.
- An empty list of labels leaves every group without one, but the empty text is a label like any other.
- Of edges with the same p-value, the heavier ranks first, and then the first by its ends' names. A directed edge's source is compared first, and otherwise the end that sorts first.
- Opposite directed edges are each compared with a least weight alone.
- With a least weight, a connector may come before an edge that passes, and raising the least weight can add an edge, as a connector in place of one that's now light.

### Decided by the owner
- A node's only edge doesn't always survive. Only its other end can speak for it, or preserving connectivity keeps it as a connector.
- Rounding decides whether an edge that's exactly on the threshold passes. It can also split a tie, and so rank the lighter edge first.
- P-values below about 1e-323 aren't told apart. They're all 0, so they rank by weight, and pass even a threshold of 0.
- Python's `True` is a least weight of 1.
