# Notes

## Open questions
None.

## Rules that always hold
1. Tightening my threshold never adds an edge, even when I preserve connectivity or give a least weight.
2. Every surviving edge is one that I gave, with exactly the weight that I gave it, and none comes back twice.
3. Shared-group counts are exact, and the edges are just the pairs that share a group.
4. An edge is marked as a connector exactly when it's kept without passing my threshold and any least weight, and that happens only if I asked to preserve connectivity.
5. If I preserve connectivity, nodes that were connected stay connected, by as few connectors as possible, whatever my least weight.
6. An edge's scores are those of the test and the correction that I chose, and it survives if it passes: its adjusted p-value is at most my threshold, and its weight is at least any least weight.
7. The curve tells me what I'd really get at each threshold, with the same least weight.
8. A group that's alone in its stratum is never evidence: taking it out changes no remaining pair's uncorrected p-value.
9. Whatever strata I choose, I get the same pairs, each weighted by exactly the number of groups that it shares in all strata together.
10. With all groups in one stratum, I get exactly the answers that I get without strata.
11. A least weight changes no edge's weight, p-value, adjusted p-value or expected number.
12. A least weight of 0 gives exactly the answers that I get without one.
13. By size or by both, adding or taking out a group with one member changes no pair's uncorrected p-value or expected number.
14. However many strata there are, a pair's p-value is the chance itself of sharing at least as many groups in total, to nine significant digits down to 1e-300, with no sampling or approximate distribution.

## Other rules
- Names are compared byte for byte, so "Ann" and "ann" are different nodes. From JavaScript and Wasm, each lone half of a surrogate pair is first read as U+FFFD. No name is refused for holding U+FFFD.
- An edge of weight 0 is never a repeat, a loop or a connector, but its ends count as nodes.
- When an edge is given twice, the refusal names the later one.
- A weighted survivor has its source and target the way round that they were given. In a pair of items, the source is the name that sorts first.
- A repeated membership counts once. Only the groups and items that some membership names exist, and a group with one member counts.
- Of edges with the same p-value, the heavier ranks first, and then the first by its ends' names. A directed edge's source is compared first, and otherwise the end that sorts first.
- Chance allows for popular groups only if I ask for strata: by size, by label or by both. A group's size is its number of different members, and labels are compared byte for byte.
- By size or by both, a group with one member still counts among the strata and the lone groups, and its item as a node and in the correction. Without strata, and by label alone, it's a group like any other, even where all of a label's groups have one member.
- With strata, a pair that couldn't have shared fewer groups gets a p-value of exactly 1.
- A million baskets of 200 products, with 10,000 labels, are scored in under a minute on one core.
- Neither the order of the memberships nor that of the labels changes any answer.
- Each survivor of memberships gives the number of groups that chance would have it share on average. A survivor of weighted edges has none.
- A network counts its strata, and the groups that are alone in theirs. Both are 0 for weighted edges and for no memberships. Without strata, a network's only group is alone.
- If I give a list of labels, even an empty one, every group needs exactly one. The refusal names the first group at fault in sorted order, and says whether it has none or several. The same label twice counts once, the empty text is a label like any other, and labels for a group that no membership names are ignored.
- A least weight is any finite number from 0 up, and any other is refused as a threshold above 1 is. An edge is light if it weighs less. Opposite directed edges are each weighed alone.
- Light edges still count in the scoring, the correction, the network's counts of nodes and edges, and the total that a weight share is a share of. They add no point to the curve.
- With a least weight, survivors still come most surprising first, so a connector may come before an edge that passes.
- If I preserve connectivity, raising my least weight can add an edge, as a connector in place of one that's now light.

### Decided by the owner
- The default correction is Benjamini-Hochberg, even though it can leave nothing of a small weighted network.
- A weighted edge counts as two tests. With memberships, with strata or without, every pair of items counts as one, even a pair that shares nothing.
- A node's only edge doesn't always survive. Only its other end can speak for it, or preserving connectivity keeps it as a connector.
- A repeated edge and an edge from a node to itself are both refused.
- Rounding decides whether an edge that's exactly on the threshold passes. It can also split a tie, and so rank the lighter edge first.
- P-values below about 1e-323 aren't told apart. They're all 0, so they rank by weight, and pass even a threshold of 0.
- A weight is a 64-bit float. From Python, 2^53 + 1 comes back as 2^53, with no warning.
- No network is refused for its size. A call takes memory until there's none.
- A survivor keeps its expected number as its seventh field, `expected_shared`.
- A connector may be lighter than my least weight, but only where no edges that are heavy enough connect its ends. A heavy enough edge is preferred even to a more surprising light one.
- Connectors ignore direction, so a directed network may lose its route from one node to another.
- Python's `True` is a least weight of 1.
