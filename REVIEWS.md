# Reviews

## 2027-01-08, at 8bc320e

**No bug found.**

### What I tried
Most of it ran from Python.

- 24,000 random weighted networks and 42,000 of memberships, against a new model whose p-values are exact fractions. They had both directions, every correction and kind of strata, many ties, weights from 5e-324 to the largest float, repeated memberships and odd names (empty, NUL, emoji, combining accents). Thresholds and least weights were on an edge's own value, and one float past it. Scores, order, connectors, marks and the curve all agreed.
- 400 pairs built from known counts in 2 to 400 strata, 70 of them with p-values from 1e-200 to 1e-300. The worst relative error was 5e-15. One pair in 500,000 strata was right too, in 11 seconds.
- Paths, stars and two hubs, of a million edges each. Each scored in under a second. slow/baskets.stet passed in 21 seconds.
- Bad least weights, half a surrogate pair in a name, four threads on one network, and a memory limit, after which the network was still usable.
- README.md's examples, the Stet one from a new project by `stet add`. The libraries for C, Rust, Go and JavaScript build, but I didn't call them.

### For the owner to decide
1. **Are strata fast enough where pairs share thousands of groups?** Take 2,000 items that each join each of 10,000 groups with a chance of one half. Their 2 million pairs score in 14 seconds without strata, 5 minutes with 10 labels, and 14 minutes by size. Or take 700 voters in two blocs, and 20,000 votes that each draw 90% of one bloc and 10% of the other. They take 7 seconds without strata, and 105 by size, though every p-value comes out as 0 or 1. I don't count it as a bug, since you asked for exact p-values, and your target for baskets is met.
2. **May a connector be lighter than the least weight?** This is NOTES.md's open question. With README.md's first network, a threshold of 0.05, a least weight of 100 and connectivity preserved, town-farm comes back with a weight of 0.5. It's marked, but a caller who ignores the mark would act on it.
3. **Should connectors keep a directed network's routes?** With a to b, b to c and c to a, each of weight 1, preserving connectivity at 0.05 keeps only the first two, so c can no longer reach a. README.md says that direction is ignored.

### Small things in the Python wrapper that Stet writes
- The refusal of a least weight of -1 ends "(F64.max_value is 9218868437227405311)". The real limit is about 1.8e308, and 1e300 is rightly accepted.
- `curve_with_least_weight(True)` takes True as a least weight of 1, though `curve(True)` preserves connectivity.

## 2027-01-08, second review, at f4941ea

**One bug, of speed.** I found no wrong score.

### Bug: with many labels, 19,900 pairs take 17 minutes where seconds would do
**Input.** A million baskets of 200 products, with 10,000 labels of 100 baskets each, as when a chain labels them by store and week.

```python
import random
from stet_backbone import GroupLabel, Membership, Network, Strata

draw = random.Random(1)
products = [f"q{n}" for n in range(200)]
popularity = [1 / (n + 5) for n in range(200)]
memberships, labels = [], []
for n in range(1_000_000):
    size = 1 + min(int(draw.expovariate(1 / 9)), 80)
    memberships += [Membership(item, f"r{n}") for item in draw.choices(products, popularity, k=size)]
    labels.append(GroupLabel(f"r{n}", str(n % 10_000)))
Network.from_stratified_memberships(memberships, Strata.by_label(labels))
```

**The right answer** is the same scores, in seconds. Without strata, this input takes 5 seconds. Given the counts, a throwaway C program worked out all 19,900 stratified p-values in 3.4 seconds on one core, with no sampling or approximate distribution (it inverted each total's generating function). I compared 231 pairs with the package's. The 154 above 1e-300 agreed to 11 digits, and the rest were below 1e-300 in both.

**What the program did.** A release took 1,050 seconds, with other work on some of the other cores. With 365 labels it took 134 seconds, and with 100,000 I stopped it after 9 minutes. For a quicker case, 100,000 baskets with 10,000 labels take 52 seconds, against 0.4 without strata.

This is the slowness of the last review's first question, which put it down to exact p-values. I count it as a bug because they don't need that time, and because a small network suffers too. README.md does say that time grows with strata, but its slow cases all have millions of pairs. I didn't time the C program on those.

### What else I tried
- 6,000 random networks through releases for C, Rust, Go, JavaScript, Wasm and Python. They had every kind of network and correction, least weights, refusals, subnormal and huge weights, and odd names (a byte-order mark, `__proto__`, names that UTF-16 sorts differently). All six gave the same answers, to the bit.
- Wrong types and bad least weights from JavaScript, Go and Python, and names that aren't UTF-8 from Go. A Stet caller that catches bad labels and checks a least weight. Eight goroutines on one network. From Python, a fork, Ctrl-C, a time limit, a generator that fails, and 200 rounds of scoring with no leak.
- Two strata of up to 600,000 groups, against 50-digit arithmetic, down to 1e-284. The worst relative error was 1e-14. At a hub of 2 million edges it was 1.5e-9.
- 1,500 weighted networks of pure noise for each correction. The three that correct let any edge through in under 5% of them.
- A million edges with long, nearly equal names or in awkward orders, 3 million lone items, and a hub in 500,000 strata. Each scored in under 7 seconds.

### For the owner to decide
1. **Should chance let two items share a group that has only one member?** Take 100 papers with two authors each: ann and bo wrote 10 together, and the other 90 are by 90 other pairs. By size, ann-bo has a p-value of 6e-14, with 1 expected. Now add 20 solo papers by ann and 20 by bo. It becomes 0.79, with 11 expected, and 10 of those 11 are solo papers. Small groups do the same more mildly. Among 20 products in baskets of two, let one pair be bought 1,800 times and every other 1,000 times. That pair gets a p-value of almost 1, with 2,055 expected. This is the model that you asked for, so it's no bug. But real links are missed, and README.md's two limits of strata don't warn of it.
2. **Should JavaScript refuse a name with half a surrogate pair?** Cutting a name in the middle of an emoji leaves one. Stet's wrapper turns each into U+FFFD, as its manual says, so different names can silently merge. With `"ann\ud83d"` and bo in group 1, and `"ann\ud83c"` and bo in group 2, there's one pair of weight 2, and not two of weight 1. Wasm does the same. Go refuses a name that isn't valid text.
3. **Should README.md give sizes for JavaScript and Wasm?** Its group of 10,000 items runs out of memory in both. Wasm throws, and stays usable, but JavaScript ends the node process at its default 4 GB. The 100,000 baskets fit in both, and take 55 seconds in JavaScript and 10 in Wasm without strata.
