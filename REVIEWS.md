# Reviews

## 2027-01-08, at 8bc320e

**No bug found.**

### What I tried
Most of it ran from Python.

- 24,000 random weighted networks and 42,000 of memberships, against a new model whose p-values are exact fractions. They had both directions, every correction and kind of strata, many ties, weights from 5e-324 to the largest float, repeated memberships and odd names (empty, NUL, emoji, combining accents). Thresholds and least weights were on an edge's own value, and one float past it. Scores, order, connectors, marks and the curve all agreed.
- 400 pairs built from known counts in 2 to 400 strata, 70 of them with p-values from 1e-200 to 1e-300. The worst relative error was 5e-15. One pair in 500,000 strata was right too, in 11 seconds.
- Paths, stars and two hubs, of a million edges each. Each scored in under a second. slow/baskets.stet passed in 21 seconds.
- Bad least weights, half a surrogate pair in a name, four threads on one network, and a memory limit, after which the network was still usable.
- README.md's examples, the Stet one from a new project by `stet add`. The libraries for C, Rust, Go and JavaScript build, but I didn't call them.

### For the owner to decide
1. **Are strata fast enough where pairs share thousands of groups?** Take 2,000 items that each join each of 10,000 groups with a chance of one half. Their 2 million pairs score in 14 seconds without strata, 5 minutes with 10 labels, and 14 minutes by size. Or take 700 voters in two blocs, and 20,000 votes that each draw 90% of one bloc and 10% of the other. They take 7 seconds without strata, and 105 by size, though every p-value comes out as 0 or 1. I don't count it as a bug, since you asked for exact p-values, and your target for baskets is met.
2. **May a connector be lighter than the least weight?** This is NOTES.md's open question. With README.md's first network, a threshold of 0.05, a least weight of 100 and connectivity preserved, town-farm comes back with a weight of 0.5. It's marked, but a caller who ignores the mark would act on it.
3. **Should connectors keep a directed network's routes?** With a to b, b to c and c to a, each of weight 1, preserving connectivity at 0.05 keeps only the first two, so c can no longer reach a. README.md says that direction is ignored.

### Small things in the Python wrapper that Stet writes
- The refusal of a least weight of -1 ends "(F64.max_value is 9218868437227405311)". The real limit is about 1.8e308, and 1e300 is rightly accepted.
- `curve_with_least_weight(True)` takes True as a least weight of 1, though `curve(True)` preserves connectivity.
