# backbone

Finds the backbone of a dense network: the edges that carry surprisingly much weight for their endpoints. One cutoff on weight erases the small nodes. This package tests each edge against what chance would give its own endpoints, so a village keeps its main road.

To use it from a Stet program, run `stet add PATH/TO/THIS/FOLDER networks/backbone`.

```stet
import networks/backbone { Edge, Network }

fn main() {
  network = Network.from_edges([
    Edge { source: "city", target: "port", weight: 90000.0 },
    Edge { source: "city", target: "town", weight: 200.0 },
    Edge { source: "port", target: "town", weight: 300.0 },
    Edge { source: "town", target: "farm", weight: 0.5 },
    Edge { source: "farm", target: "mill", weight: 99.5 },
  ])

  for edge in network.survivors(0.05, preserve_connectivity: true) {
    reason = if edge.is_connector { "connector" } else { "significant" }
    Console.print("{edge.source}-{edge.target} {edge.weight} {reason}")
  }
}
```
```text
city-port 90000 significant
farm-mill 99.5 significant
port-town 300 connector
town-farm 0.5 connector
```

demo/main.stet also shows memberships and the curve. For Python, `stet build --lib python backbone.stet -o dist/python` writes a wheel to install.

```python
from stet_backbone import Membership, Network

papers = {"ann": range(0, 5), "bo": range(0, 6), "prolific": range(1, 20)}
network = Network.from_memberships(
    Membership(author, f"paper {number}") for author in papers for number in papers[author]
)
for pair in network.survivors(0.05):
    print(pair.source, pair.target, pair.weight)  # ann bo 5.0
```

## Calls

| Call | What it does |
|-|-|
| `Network.from_edges(edges, correction, direction)` | Scores each `Edge { source, target, weight }` with the disparity filter. The direction is `:undirected` unless you pass `:directed`. A weight is a 64-bit float, so Python rounds a `Decimal`, or an integer above 2^53, on the way in. A weight of 0 is no edge. It fails with `InvalidEdge` for a negative, infinite or NaN weight, a repeated edge, or an edge from a node to itself. |
| `Network.from_memberships(memberships, correction)` | Takes each `Membership { item, group }`, joins the items that share groups, and scores the pairs with the hypergeometric test. A pair's weight is the number of groups that it shares. |
| `survivors(threshold, preserve_connectivity)` | Returns the edges whose `adjusted_p_value` is at most the threshold, most surprising first. Each also has its `source`, `target`, `weight`, `p_value` and `is_connector`. A threshold is from 0 to 1, and 1 returns every edge. |
| `curve(preserve_connectivity)` | Returns the `edges`, `connectors`, `nodes`, `components` and `weight_share` that remain at 0, at 1, and at each `threshold` where more edges pass. |
| `node_count()`, `edge_count()` | Give the size of the whole network. |

With `preserve_connectivity: true`, nodes that were connected stay connected, ignoring direction. The fewest edges that will do it are added, the most surprising first, and are marked as connectors.

## Scores

- **Weights.** An edge with a share s of the weight at a node with k edges has the p-value (1 - s)^(k - 1) there, and takes the smaller of its two ends' p-values. A directed edge is compared with what its source sends, and with what its target receives. That's two tests, so a correction doubles the p-value, and then corrects for the number of edges.
- **Memberships.** A pair's p-value is the chance of sharing at least as many groups, if each item had joined the same number of groups at random. The correction counts a test for every pair of items, even one that shares nothing. Chance here makes every group equally popular. If some groups are far larger than others, most pairs may pass just because they're in those.

| Correction | What a threshold of 0.05 means |
|-|-|
| `:benjamini_hochberg` (the default) | On average, about 5% or fewer of the edges that pass are flukes. |
| `:holm` | There's at most a 5% chance that any edge passes by a fluke. |
| `:bonferroni` | The same, by a simpler rule that may keep fewer edges. |
| `:uncorrected` | Each test by itself lets 5% of flukes through. A weighted edge has two, so up to 10% get through. |

The corrected disparity filter is strict, and may keep nothing if weights are fairly even. Look at the curve, or use `:uncorrected`, which is the filter as it was first published.

## Size

Scoring 2 million edges takes about half a second, and 50 million about 11 seconds. Allow 100 bytes for each edge while it's scored, beside your input, or up to 300 for weighted edges from Python.

Every pair that shares a group is an edge, so one group of 10,000 items makes 50 million, and one of 100,000 needs some 500 GB. Nothing is refused for its size. In Python, a call inside `with stet_backbone.limits(memory=10**9):` raises `TooLarge` before it can use more bytes than that. Pairs that share many groups take longer: 2 million pairs that share 2,500 each take about 20 seconds.

## What's proved

These hold for every call that returns, at any size. The claims are in proved.stet and backbone.stet.

- **Input.** A list of edges is refused exactly when it has a bad weight, a loop or a repeat. The refusal names an edge that you gave, and that has that flaw. The nodes are just the names that you gave.
- **Nothing is lost or doubled.** A threshold of 1 returns every edge with weight, and every pair that shares a group. At any threshold, an edge survives if its adjusted p-value passes, and none is returned twice.
- **Weights.** Every survivor of weighted edges is an edge that you gave, with exactly its weight. Every survivor of memberships joins two items that share a group, and is weighted by exactly the number of different groups that they share.
- **Order.** Survivors come in ascending order of both p-values. Tightening the threshold never adds an edge, with or without connectors.
- **Marks.** A survivor is marked as a connector exactly when it didn't pass, and there are none unless you ask.
- **Connectivity.** If you preserve it, nodes that your edges or memberships connected stay connected. No smaller choice of edges would join up those that pass, and an edge is a connector only if all those ranked above it leave its ends apart.
- **The curve.** Its thresholds rise from 0 to 1, with a point between them only where more edges pass. At any threshold, the last point that isn't above it has the survivors' exact `edges`, `connectors`, `nodes` and `components`.

The proofs take the scores as they come. They'd all hold with a wrong p-value or the wrong correction, and they don't show that a call can't panic or run out of memory. They stop at the Stet calls, so they don't cover the Python wrapper.

## What's only tested

- The p-values and the corrections, against textbook versions, exact arithmetic and pure noise. Drawn networks have up to 100 nodes, and one hub has 50,000 edges.
- The curve's `weight_share`.
- The order of edges with the same p-value, which decides between equally good connectors.
- That the order of the input makes no difference.
- The defaults, a refusal's wording, and that it names the later of two repeats.
- Calls from Python, and networks of 2 million edges.

## What's checked at run time

A call is stopped if any of these is false: that a threshold is from 0 to 1, that every p-value is from 0 to 1 before it's corrected, and that indexes and integer arithmetic are in range.
