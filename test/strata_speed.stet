// Checks that pairs that share many groups, in many strata, are still scored quickly.
import backbone { GroupLabel, Membership, Network, Strata }
import random

// Each basket makes about 10 draws from 200 products, some far more popular than others.
fn baskets(count: Int) -> List<Membership> {
  var bounds = List<F64>(), total = 0.0
  for product in 0..200 {
    total += 1.0 / F64(product + 5)
    bounds.push(total)
  }

  var rng = random.new(1), memberships = List<Membership>()
  for basket in 0..count {
    draws = 1 + (-9.0 * (1.0 - rng.float()).ln()).floor().to_int_clamped(0, 80)
    for _ in 0..draws {
      drawn = rng.float() * total
      product = bounds.partition_point(bound => bound < drawn)
      memberships.push(Membership { item: "{product}", group: "{basket}" })
    }
  }

  memberships
}

fn check_a_million_baskets() {
  memberships = baskets(1_000_000)
  labels = List.filled_by(1_000_000, at => GroupLabel { group: "{at}", label: "{at % 10_000}" })
  start = Clock.monotonic()
  network = Network.from_stratified_memberships(memberships, :by_label(labels))
  taken = Clock.monotonic() - start
  Console.print("a million baskets with 10,000 labels: scored in {taken}")

  if network.edge_count() != 19_900 or network.stratum_count() != 10_000 {
    panic("every pair should be an edge, and every label a stratum")
  }

  if taken >= 1m { panic("they should be scored in under a minute") }
}

// Draws 40 items in two blocs. Each group favors one bloc, by anything from nothing to 9 to 1.
fn draw_memberships(edit rng: random.Rng, group_count: Int) -> List<Membership> {
  density = 0.1 + 0.4 * rng.float()
  lean = 0.8 * rng.float().powi(3)
  var memberships = List<Membership>()
  for group in 0..group_count {
    for item in 0..40 {
      chance = density * if item % 2 == group % 2 { 1.0 + lean } else { 1.0 - lean }
      if rng.float() < chance {
        memberships.push(Membership { item: "{item}", group: "{group}" })
      }
    }
  }

  memberships
}

// Labels with low numbers get more of the groups.
fn draw_labels(edit rng: random.Rng, group_count: Int, label_count: Int) -> List<GroupLabel> {
  List.filled_by(group_count, at => GroupLabel {
    group: "{at}",
    label: "{rng.below(1 + rng.below(label_count))}",
  })
}

// A ratio of two times holds on a slow machine too. It has three tries, since a busy one may hold
// up either call.
fn check_against_no_strata(memberships: [Membership], strata: Strata) {
  for _ in 0..3 {
    start = Clock.monotonic()
    plain = Network.from_memberships(memberships)
    middle = Clock.monotonic()
    network = Network.from_stratified_memberships(memberships, strata)
    (without, within) = (middle - start, Clock.monotonic() - middle)
    Console.print(
      "{plain.edge_count()} edges in {network.stratum_count()} strata: {within}, against {without}"
    )
    if within <= without * 12 { return }
  }

  panic("strata should take at most 12 times as long as none")
}

fn main() {
  var rng = random.new(2)
  for label_count in [3, 30, 365, 3000, 30_000] {
    memberships = draw_memberships(edit rng, 100_000)
    labels = draw_labels(edit rng, 100_000, label_count)
    check_against_no_strata(memberships, :by_size)
    check_against_no_strata(memberships, :by_label(labels))
    check_against_no_strata(memberships, :by_both(labels))
  }

  check_a_million_baskets()
}
