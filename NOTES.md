# Notes

## Open questions
- **Should chance allow for popular groups?** The hypergeometric test that SPEC.md asks for doesn't. When 300 items each make 50 independent picks among 5,000 groups, and the nth group is 1/n as popular as the first, 44,778 of the 44,850 pairs pass 0.05. With equally popular groups, none does. A second test that also keeps each group's size would allow for it, and would be slower.
- **Which correction is meant?** SPEC.md names none. The default is Benjamini-Hochberg, since it's the kindest to small nodes. Holm, Bonferroni and no correction can be chosen. Even the default can leave nothing of a small weighted network: at 0.05, the 254 edges of Les Misérables keep none, where no correction keeps 9.
- **How many tests are there?** A weighted edge can pass at either end, so it counts as two tests. With memberships, every pair of items counts as a test, even a pair that shares nothing. Tools that count one test for each edge keep more edges than this package does, and more flukes than their threshold allows.
- **Should a node's only edge always survive?** It doesn't here. One edge holds all of its node's weight whatever chance does, so only its other end can speak for it. Preserving connectivity keeps it, marked as a connector.
- **What do a repeated edge and an edge from a node to itself mean?** Both are refused. Adding repeats up would return a weight that the user never gave, and counting or dropping a loop changes the scores of its node's other edges.
- **Should an edge that's exactly on the threshold always pass?** Rounding decides. Of a node's weights 18, 1 and 1, the first has a p-value of exactly 0.01, but gets 0.010000000000000002 and fails an uncorrected 0.01. Rounding can also split a tie, and so rank the lighter edge first. Rounding the scores to 12 digits would mend nearly all such cases, and would lose the other digits.
- **Should p-values below 1e-323 be told apart?** They're all 0, so they rank by weight, and no threshold removes them. An edge with half the weight at a node of 2,000 edges is one. Ranking and reporting by logarithms would tell them apart.
- **Is a 64-bit float exact enough for a weight?** From Python, 2^53 + 1 comes back as 2^53, with no warning. Keeping such weights would take a second kind of edge, or a survivor that gives its place in the input.
- **Should a network that's too large be refused?** None is, since SPEC.md gives no limit. One group of 100,000 items makes 5 billion edges, and the call takes memory until there's none. An optional limit on the number of edges could fail it early.

## Rules that always hold
1. Tightening my threshold never adds an edge, even when I preserve connectivity.
2. Every surviving edge is one that I gave, with exactly the weight that I gave it, and none comes back twice.
3. Shared-group counts are exact, and the edges are just the pairs that share a group.
4. An edge is marked as a connector exactly when it's kept without passing my threshold, and that happens only if I asked to preserve connectivity.
5. If I preserve connectivity, nodes that were connected stay connected, by as few connectors as possible.
6. An edge's scores are those of the test and the correction that I chose, and it survives if it passes.
7. The curve tells me what I'd really get at each threshold.

## Other rules
- Names are compared byte for byte, so "Ann" and "ann" are different nodes.
- An edge of weight 0 is never a repeat, a loop or a connector, but its ends count as nodes.
- When an edge is given twice, the refusal names the later one.
- A weighted survivor has its source and target the way round that they were given. In a pair of items, the source is the name that sorts first.
- A repeated membership counts once. Only the groups and items that some membership names exist, and a group with one member counts.
- Of edges with the same p-value, the heavier ranks first, and then the first by its ends' names. A directed edge's source is compared first, and otherwise the end that sorts first.
- P-values are floats. One that's within rounding of the threshold may fall on either side, and one below about 1e-323 is 0, which passes even a threshold of 0.
