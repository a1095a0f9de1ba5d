// Checks that pairs that share many groups, in many strata, are still scored quickly.
import backbone { GroupLabel, Membership, Network }
import random

// Each basket makes about 10 draws from 200 products, some far more popular than others.
fn baskets(count: Int) -> List<Membership> {
  var bounds = List<F64>(), total = 0.0
  for product in 0..200 {
    total += 1.0 / F64(product + 5)
    bounds.push(total)
  }

  var rng = random.new(1), memberships = List<Membership>()
  for basket in 0..count {
    draws = 1 + (-9.0 * (1.0 - rng.float()).ln()).floor().to_int_clamped(0, 80)
    for _ in 0..draws {
      drawn = rng.float() * total
      product = bounds.partition_point(bound => bound < drawn)
      memberships.push(Membership { item: "{product}", group: "{basket}" })
    }
  }

  memberships
}

fn check_a_million_baskets() {
  memberships = baskets(1_000_000)
  labels = List.filled_by(1_000_000, at => GroupLabel { group: "{at}", label: "{at % 10_000}" })
  start = Clock.monotonic()
  network = Network.from_stratified_memberships(memberships, :by_label(labels))
  taken = Clock.monotonic() - start
  Console.print("a million baskets with 10,000 labels: scored in {taken}")

  if network.edge_count() != 19_900 or network.stratum_count() != 10_000 {
    panic("every pair should be an edge, and every label a stratum")
  }

  if taken >= 1m { panic("they should be scored in under a minute") }
}

fn main() { check_a_million_baskets() }
