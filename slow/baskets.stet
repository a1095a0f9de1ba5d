// Scores 100,000 baskets of 2 to 40, among 5,000 items, by size, and prints how long that takes.
// The gate leaves it out, since it can take over a minute. Build it with `stet build`, and run it.
import backbone { Membership, Network }
import random

const item_count = 5000

// The baskets are filled at random, except that the first two items are often bought together.
fn baskets() -> List<Membership> {
  var rng = random.new(1), memberships = List<Membership>()
  for basket in 0..100_000 {
    size = 2 + rng.below(39)
    var items = Set<Int>()
    if basket % 1000 == 0 { items.extend([0, 1]) }
    while items.size < size { items.add(rng.below(item_count)) }
    for item in items {
      memberships.push(Membership { item: "{item}", group: "{basket}" })
    }
  }

  memberships
}

fn main() {
  memberships = baskets()
  start = Clock.monotonic()
  network = Network.from_stratified_memberships(memberships, :by_size)
  Console.print("baskets: {network.edge_count()} edges, scored in {Clock.monotonic() - start}")

  if network.stratum_count() != 39 or network.lone_group_count() != 0 {
    panic("each size should be a stratum")
  }

  if network.survivors(0.05).map(pair => "{pair.source}-{pair.target}") != ["0-1"] {
    panic("only the planted pair should pass")
  }
}
