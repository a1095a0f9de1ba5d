# backbone

This package finds the backbone of a dense network: the edges that carry surprisingly much weight for their endpoints. When everything is linked to everything, one cutoff on weight erases the small nodes. So it tests each edge against what chance would give its own endpoints, and a village keeps its main road.

You give it weighted edges, or a list of items and the groups that they belong to, such as authors and their papers. It scores every edge once. You then choose a threshold, such as 0.05, and get back the edges that survive it. It's written in Stet, and you can also call it from Python and JavaScript.

It's [proved](#whats-proved) that survivors keep their exact weights, that shared groups are counted exactly, that a tighter threshold never adds an edge, and that, if you ask, connected nodes stay connected, ignoring direction. The scores themselves are [only tested](#whats-only-tested).

## Getting started

### Weighted edges, from Stet

Make a program, and add the package to it.

```sh
stet new trips tool empty
cd trips
stet add PATH/TO/THIS/FOLDER networks/backbone
```

Put this in src/main.stet, and run it with `stet run src/main.stet`. It prints the four lines below it.

```stet
import networks/backbone { Edge, Network }

fn main() {
  network = Network.from_edges([
    Edge { source: "city", target: "port", weight: 90000.0 },
    Edge { source: "city", target: "town", weight: 200.0 },
    Edge { source: "port", target: "town", weight: 300.0 },
    Edge { source: "town", target: "farm", weight: 0.5 },
    Edge { source: "farm", target: "mill", weight: 99.5 },
  ])

  for edge in network.survivors(0.05, preserve_connectivity: true) {
    reason = if edge.is_connector { "connector" } else { "significant" }
    Console.print("{edge.source}-{edge.target} {edge.weight} {reason}")
  }
}
```
```text
city-port 90000 significant
farm-mill 99.5 significant
port-town 300 connector
town-farm 0.5 connector
```

Two edges are significant, though one of them is far lighter than the road from the city to the town, which is dropped. The other two are *connectors*, which are kept only so that the network stays in one piece. demo/main.stet is a longer example, which also shows memberships and how much remains at each threshold.

### Memberships, from Python

In this folder, build the package and install it.

```sh
stet build --lib python backbone.stet -o dist/python
pip install dist/python/*.whl
```

Here, Ann and Bo wrote nearly all their papers together. Bo shares as many with a third author, but that one is on almost every paper, so it's no surprise.

```python
from stet_backbone import Membership, Network

papers = {"ann": range(0, 5), "bo": range(0, 6), "prolific": range(1, 20)}
network = Network.from_memberships(
    Membership(author, f"paper {number}") for author in papers for number in papers[author]
)
for pair in network.survivors(0.05):
    print(pair.source, pair.target, pair.weight)  # ann bo 5.0
```

To call it from JavaScript, see [JavaScript and Wasm](#javascript-and-wasm), which has a warning about names that you should read first.

## Calls

These three calls score a network. Each can take a [correction](#scores) for testing many edges.

| Call | What it does |
|-|-|
| `Network.from_edges(edges, correction, direction)` | It scores each `Edge { source, target, weight }` with the disparity filter. The direction is `:undirected` unless you pass `:directed`. It fails with `InvalidEdge` for a negative, infinite or NaN weight, a repeated edge, or an edge from a node to itself. |
| `Network.from_memberships(memberships, correction)` | It takes each `Membership { item, group }`, joins the items that share groups, and scores the pairs with the hypergeometric test. A pair's weight is the number of groups that it shares. |
| `Network.from_stratified_memberships(memberships, strata, correction)` | It finds the same pairs and weights, and scores them within [strata](#strata). It fails with `InvalidLabels` if you give labels and a group has none or several. |

A weight of 0 is no edge, though its ends count as nodes. A weight is a 64-bit float, so Python rounds a `Decimal`, or an integer above 2^53, on the way in, with no warning.

These methods read a network that has been scored.

| Method | What it does |
|-|-|
| `survivors(threshold, preserve_connectivity)` | It returns the edges whose `adjusted_p_value` is at most the threshold, most surprising first. A threshold is from 0 to 1, and 1 returns every edge. |
| `curve(preserve_connectivity)` | It returns the `edges`, `connectors`, `nodes`, `components` and `weight_share` that remain at 0, at 1, and at each `threshold` where more edges pass. |
| `survivors_with_least_weight(threshold, least_weight, preserve_connectivity)`, `curve_with_least_weight(least_weight, preserve_connectivity)` | These are the same two calls, where an edge passes only if it also has the [least weight](#a-least-weight). |
| `node_count()`, `edge_count()` | They give the size of the whole network. |
| `stratum_count()`, `lone_group_count()` | They give the number of strata, and of groups that are alone in theirs. Memberships without strata have one stratum. Both are 0 for weighted edges, and for no memberships. |

A survivor's fields are `source`, `target`, `weight`, `p_value`, `adjusted_p_value`, `is_connector` and `expected_shared`, in that order. The last is the number of groups that chance would have a pair of items share on average, and is none for a weighted edge.

With `preserve_connectivity: true`, nodes that were connected stay connected, ignoring direction. The fewest edges that will do it are added, the most surprising first, and are marked as connectors.

## Scores

- **Weights.** An edge with a share s of the weight at a node with k edges has the p-value (1 - s)^(k - 1) there, and takes the smaller of its two ends' p-values. A directed edge is compared with what its source sends, and with what its target receives. That's two tests, so a correction doubles the p-value, and then corrects for the number of edges.
- **Memberships.** A pair's p-value is the chance of sharing at least as many groups, if each item had joined the same number of groups at random. The correction counts a test for every pair of items, even one that shares nothing. Chance here makes every group equally popular. If some groups are far larger than others, most pairs may pass just because they're in those, so use strata.

| Correction | What a threshold of 0.05 means |
|-|-|
| `:benjamini_hochberg` (the default) | On average, about 5% or fewer of the edges that pass are flukes. |
| `:holm` | There's at most a 5% chance that any edge passes by a fluke. |
| `:bonferroni` | It means the same as Holm's, by a simpler rule that may keep fewer edges. |
| `:uncorrected` | Each test by itself lets 5% of flukes through. A weighted edge has two, so up to 10% get through. |

The corrected disparity filter is strict, and may keep nothing if weights are fairly even. Look at the curve, or use `:uncorrected`, which is the filter as it was first published.

## A least weight

Some edges are surprising but too slight to act on. With a least weight, an edge passes only if its adjusted p-value is at most the threshold, and its weight is at least the least weight. You can try several without scoring again.

```python
from stet_backbone import Membership, Network

papers = {"ann": [1, 2], "bo": [1, 2], "cy": [3, 4, 5], "dee": [3, 4, 5], "eve": range(6, 21)}
network = Network.from_memberships(
    Membership(author, f"paper {number}") for author in papers for number in papers[author]
)
print(len(network.survivors(0.05)))  # 2
for pair in network.survivors_with_least_weight(0.05, 3):
    print(pair.source, pair.target, pair.weight)  # cy dee 3.0
print(network.curve_with_least_weight(3)[-1].weight_share)  # 0.6
```

In Stet, write `network.survivors_with_least_weight(0.05, 3.0)`. A least weight is any finite number from 0 up, and any other is refused, as a threshold above 1 is.

Light edges still count in the scoring, in the correction, in `node_count()` and `edge_count()`, and in the total that `weight_share` is a share of. They add no point to the curve.

If you preserve connectivity, **a connector may be lighter than your least weight.** That happens only where no edges that are heavy enough connect its ends. Those are chosen first, even over a light edge that's more surprising, so that tightening the threshold still never adds an edge.

## Strata

Strata are sets of groups that are alike, and chance then compares each group only with those in its own stratum. Use strata when your groups differ in a way that would bring items together by itself. Any two items meet in the big baskets, and two products look linked if only one store sells them. In 3,000 baskets of very uneven size, filled at random from 300 items, all 44,850 pairs pass 0.05 without strata. By size, none passed in 196 draws of 200.

| Strata | Which groups are in the same stratum |
|-|-|
| `:by_size` | They have exactly the same number of different members. |
| `:by_label(labels)` | They have the same label, such as a store or a year. `labels` is a list of `GroupLabel { group, label }`. |
| `:by_both(labels)` | They have the same label and the same size. |

In Stet, write `Network.from_stratified_memberships(memberships, :by_size)`. In this Python example, every basket at the beach store has sunscreen and a towel, so only the pasta and the sauce are a surprise.

```python
from stet_backbone import GroupLabel, Membership, Network, Strata

baskets = {f"beach {n}": ["sunscreen", "towel"] for n in range(20)}
baskets |= {f"city {n}": ["pasta", "sauce"] if n < 10 else ["bread"] for n in range(20)}
memberships = [Membership(item, basket) for basket in baskets for item in baskets[basket]]
stores = [GroupLabel(basket, basket.split()[0]) for basket in baskets]

network = Network.from_stratified_memberships(memberships, Strata.by_label(stores))
print(network.stratum_count(), network.lone_group_count())  # 2 0
for pair in network.survivors(0.05):
    print(pair.source, pair.target, pair.weight, pair.expected_shared)  # pasta sauce 10.0 5.0
```

By chance, each item joins as many of each stratum's groups as it really did, at random, and independently in each stratum. A pair's p-value is the chance that it would then share at least as many groups in total. That's worked out with no sampling or approximate distribution, and is good to nine significant digits down to 1e-300. A pair that couldn't have shared fewer gets exactly 1.

Nobody can share a group with one member, such as a solo paper. So by size or by both, it adds nothing to any pair's `p_value` or `expected_shared`. It still counts among the strata and the lone groups, and its item counts as a node and in the correction. Without strata, and by label alone, it's a group like any other.

If you give labels, every group needs exactly one, or the call names the first group in sorted order that has none or several. Labels are compared byte for byte. A repeated one counts once, and those for a group that no membership names are ignored.

Strata have three limits:

- **Small data may leave most groups alone in their strata.** Such a group adds to a pair's weight, but is never evidence. Check `lone_group_count()`, and if it's most of your groups, use fewer labels, or label them with ranges of sizes.
- **They allow for no difference between groups but the ones that you chose.** By size, two products that only one store sells still look linked. By store, the big baskets still link everything.
- **Small groups can hide a link.** Chance has each item pick its groups alone, so it may put more items in a group than it really has room for, and expect a pair to share too many. Among 20 products in baskets of two, a pair that's bought 1,800 times, while every other is bought 1,000 times, has 2,055 expected, and doesn't pass. For the same reason, scores by size are cautious when groups hold a large part of the items. In 20,000 random baskets of 2 to 10 among 30 items, the weights totalled 89% of the expected numbers, and none of the 435 pairs had an uncorrected p-value of 0.05 or less.

## What's proved

These hold at any size, whatever strata or least weight you choose, unless a rule says otherwise. An edge *passes* if its adjusted p-value is at most the threshold, and its weight is at least any least weight that you gave. The claims about input, labels and a single stratum are in backbone.stet, and the rest are in proved.stet, in this order.

- **Input.** A list of edges is refused exactly when it has a bad weight, an edge from a node to itself, or a repeated edge. An edge of weight 0 is never at fault. The refusal names an edge that you gave, and that has that flaw. The nodes are just the ends or the items that you named.
- **Labels.** A call with strata is refused exactly when you give labels and some group has none or several. The refusal names the first such group in sorted order, and says whether it has none or several.
- **A least weight.** It changes no survivor's weight, p-values or `expected_shared`. A least weight of 0 gives exactly the answers that you get without one.
- **Nothing is lost or doubled.** Every edge that passes survives, and none is returned twice. Without a least weight, a threshold of 1 returns every edge that weighs more than 0, and every pair that shares a group.
- **Weights.** Every survivor of weighted edges is an edge that you gave, with exactly its weight. Every survivor of memberships joins two items that share a group, and is weighted by exactly the number of different groups that they share.
- **Strata.** They change neither the network's pairs nor their weights. If `stratum_count()` is 1, every call gives exactly the answer that it gives without strata.
- **Order.** Survivors come in ascending order of both p-values. Tightening the threshold never adds an edge, with or without connectors.
- **Marks.** A survivor is marked as a connector exactly when it didn't pass, and there are none unless you ask.
- **Connectivity.** If you preserve it, nodes that were connected stay connected, by the fewest connectors that will do. That ignores direction, so a directed network may lose its route from one node to another.
- **Which edges are connectors.** Without a least weight, an edge is a connector only if the edges before it in `survivors(1.0)` don't connect its ends. With one, an edge that's too light is a connector only if the edges that are heavy enough don't connect its ends.
- **The curve.** Its thresholds rise from 0 to 1, with a point between them only where more edges pass. At any threshold, the last point that isn't above it has the survivors' exact `edges`, `connectors`, `nodes` and `components`.

The scores themselves aren't proved: every rule above would still hold with a wrong p-value or the wrong correction. Nor do the proofs show that a call finishes, without a panic and without running out of memory. They stop at the Stet calls, so they don't cover the wrappers for Python or other languages.

## What's only tested

Tests check the following, but nothing proves it.

- The p-values and the corrections are compared with textbook versions and exact arithmetic, and tried on pure noise, with strata and without. Drawn networks have up to 100 nodes, and one hub has 50,000 edges. Single pairs have up to 100 million strata.
- Groups are sorted into the right strata, and `stratum_count`, `lone_group_count` and `expected_shared` are right.
- Taking out a group that's alone in its stratum changes no uncorrected p-value, even in its last bit.
- By size or by both, adding or taking out a group with one member changes no uncorrected p-value or `expected_shared`, even in its last bit.
- The curve's `weight_share` is right.
- Edges with the same p-value come in the right order, which decides between equally good connectors.
- With a least weight, the connectors are the most surprising heavy edges that will do, and then the most surprising light ones.
- The order of the input makes no difference.
- The defaults are as given here. A refusal has the right wording, names no false limit, and names the later of two repeats.
- Calls work from Python, JavaScript and Wasm, and the [check for names](#check-your-names) stops just those that would change. No test calls the package from C, Rust or Go.
- The million baskets with 10,000 labels, under [Size](#size), are scored in under a minute. Strata take at most 12 times as long as none on some drawn networks whose pairs share thousands of groups.
- Networks of 2 million edges work, and so do the 100,000 baskets. The baskets are run by hand, from slow/baskets.stet.
- JavaScript and Wasm hold as many edges as this page says, and fail as it says beyond that. Those checks are run by hand, from slow/javascript_sizes.mjs.

## What's checked at run time

A call is stopped if any of these is false: that a threshold is from 0 to 1, that a least weight is finite and at least 0, that every p-value is from 0 to 1 before it's corrected, that no item is in more of a stratum's groups than there are, that the search inside a stratified p-value finds its target, and that indexes and integer arithmetic are in range.

## Size

These figures are for native code, as from Stet or Python. [JavaScript and Wasm](#javascript-and-wasm) hold less, and are slower.

Scoring 2 million edges takes about half a second, and 50 million about 11 seconds. Allow 100 bytes for each edge while it's scored, beside your input, or up to 300 for weighted edges from Python.

At 50 million edges, a call with a least weight takes about half a second or less, unless it returns most of them. For the curve, or to preserve connectivity, it needs another 40 bytes for each edge while it runs.

By size, 100,000 baskets of 2 to 40 among 5,000 items make 11 million edges, and take about 40 seconds on one core, against 4 without strata. The whole program peaks at 1.3 GB, or 1.7 GB from Python. With some items far more popular than others, it took 17 to 34 seconds. Time grows with the number of strata that a pair's items are both in: the same baskets take 15 seconds with 10 labels, and two minutes with 1,000 labels, or by size and 10 labels together.

Where pairs share many groups, scoring takes about this long on one core:

| Memberships | Pairs | Strata | Time | Without strata |
|-|-|-|-|-|
| A million baskets of 200 products | 19,900 | 365 or 10,000 labels of equal size | 6 s | 3 s |
| | | 10,000 labels of very uneven size | 18 s | |
| | | By both, with 365 labels | 16 s | |
| | | By both, with 10,000 labels | 13 s | |
| 700 voters in two blocs, and 20,000 votes | 244,650 | By size | 5 s | 6 s |
| 2,000 items that are each in half of 10,000 groups | 2 million | 10 labels | 46 s | 16 s |
| | | By size, in 149 strata | 2.5 min | |

Every pair that shares a group is an edge, so one group of 10,000 items makes 50 million, and one of 100,000 needs some 500 GB. Nothing is refused for its size. In Python, a call inside `with stet_backbone.limits(memory=10**9):` raises `TooLarge` before it can use more bytes than that.

## JavaScript and Wasm

`stet build --lib js backbone.stet -o dist/js` writes an npm package, and `--lib wasm` writes one with the same calls. Their names are in camelCase, and strata are written as `"by_size"` or `{ tag: "by_label", value: labels }`.

### Check your names

**In JavaScript and Wasm, each half of a surrogate pair that stands alone is read as U+FFFD, so different names can silently merge.** Cutting a name in the middle of an emoji leaves such a half. The groups `"g\ud83d"` and `"g\ud83c"` are then one group, and their members look linked. So check every item, group, label, source and target before the call. This check needs node 20 or a recent browser, and lets through a name that really holds U+FFFD.

```js
import { Network } from "stet-backbone";

function checked(name) {
  if (!name.isWellFormed()) throw new RangeError(`half a surrogate pair: ${JSON.stringify(name)}`);
  return name;
}

const rows = [["ann", "g😀"], ["bo", "g😀"]];
const network = Network.fromMemberships(
  rows.map(([item, group]) => ({ item: checked(item), group: checked(group) })),
);
console.log(network.edgeCount()); // 1
```

### What fits, and how long it takes

These were measured in node 20, with short names and its default heap of 4 GB, which is less on a small machine. Your input, and whatever else you keep, share that heap. Wasm has its own 4 GB as well, and can't have more.

| | JavaScript | Wasm |
|-|-|-|
| Pairs of items that fit | 15 million | 35 million |
| Pairs that fit if a call returns them all | 10 million | 15 million |
| Weighted edges that fit | 7 million | 15 million |
| Weighted edges that fit if a call returns them all | 7 million | 7 million |
| Scoring 10 million pairs from one group, against 0.7 seconds in native code | 16 seconds | 3 seconds |
| Scoring 2 million weighted edges, against 0.7 seconds | 12 seconds | 3 seconds |
| Scoring the million baskets with 10,000 labels, against 6 seconds | 65 seconds | 16 seconds |

So JavaScript is about 10 to 20 times slower, and more as its heap fills, and Wasm about 2 to 4 times. One group of 5,400 items is about the most for JavaScript, and one of 8,300 for Wasm. A group of 10,000 fits in neither.

Nothing is refused for its size here either. Beyond these sizes, **JavaScript ends the whole node process,** with an error that you can't catch. A larger heap helps: with `node --max-old-space-size=12000`, 30 million pairs fit. Wasm throws `Aborted` when its own memory runs out, and stays usable, though your input or the survivors can still fill node's heap. Call `free()` on a Wasm network when you're done with it, to get its memory back.
