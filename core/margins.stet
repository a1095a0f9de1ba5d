// All that chance keeps as it really was: how many groups each stratum has, and how many of those
// each item joined.
import ./hypergeometric { Picks }
import ./links { Link, NodeId }
import ./sharing { CommonStrata }

// Strata are numbered from 0, with no gaps.
pub type StratumId = u32

// Where a group stands. One that isn't shareable still counts in its stratum's size, but chance
// puts no item in it. A stratum's groups are all shareable, or none is.
pub data Place { stratum: StratumId, is_shareable: Bool }

// How many of a stratum's groups an item joined.
type Tally { stratum: StratumId, joined: u32 }

pub type Margins {
  stratum_sizes: List<Size>,
  // Each item has a tally for each shareable stratum that it's in, in ascending order.
  tallies: List<Tally>,
  // Where each item's tallies begin, and then where the last one's end.
  starts: List<Size>,
}
  where every tally in tallies {
    tally.stratum < stratum_sizes.size and tally.joined <= stratum_sizes[tally.stratum]
  },
    every at in 1..starts.size { starts[at - 1] <= starts[at] <= tallies.size }

// Takes each item's groups, and each group's place.
pub fn Margins.new(groups_of: [List<NodeId>], places: [Place]) -> Margins {
  claim result.item_count() == groups_of.size
  claim result.has_sizes_of(places)

  stratum_sizes = sizes_of(places)
  var tallies = List<Tally>(), starts: List<Size> = [0], strata = List<StratumId>()
  for groups in groups_of {
    strata.clear()
    for group in groups {
      if places[group].is_shareable { strata.push(places[group].stratum) }
    }

    strata.sort()
    for at, stratum in strata {
      if at == 0 or strata[at - 1] != stratum { tallies.push(Tally { stratum, joined: 0 }) }
      tallies[tallies.size - 1].joined += 1
    }

    starts.push(tallies.size)
  }

  Margins { stratum_sizes, tallies, starts }
}

fn sizes_of(places: [Place]) -> List<Size> {
  claim are_sizes_of(result, places)

  var sizes = List<Size>()
  for place in places {
    sizes.grow_to(Int(place.stratum) + 1, 0)
    sizes[place.stratum] += 1
  }

  sizes
}

fn Margins.tallies_of(self, item: Int) -> [Tally] { @tallies[@starts[item]..@starts[item + 1]] }

pub fn Margins.stratum_count(self) -> Int { @stratum_sizes.size }

pub fn Margins.lone_group_count(self) -> Int { @stratum_sizes.count(size => size == 1) }

// Returns the p-value of each link, whose weight is the number of groups that its items share.
pub fn Margins.p_values(self, found: [Link]) -> List<F64> {
  // This gives the same answers sooner, so that those who don't use strata don't pay for them.
  // With one stratum, no item has two tallies. So if there are as many tallies as items, each has
  // just one, which is at the item's own index.
  if @stratum_count() == 1 and @tallies.size == @starts.size - 1 {
    return found.map(
      link => @picks(@tallies[link.source], @tallies[link.target]).p_value(shared(link))
    )
  }

  var strata = CommonStrata.new()
  found.map(link => {
    strata.clear()
    @each_common_stratum(link, picks => strata.add(picks))
    strata.p_value(shared(link))
  })
}

fn shared(link: Link) -> Int {
  link.weight.to_int() else panic("the weight of a roster's link is a count")
}

// Returns the number of groups that chance would have a link's items share, on average.
pub fn Margins.expected_shared(self, link: Link) -> F64 {
  proved require max(link.source, link.target) < @item_count()

  claim never panics
  claim terminates

  var expected = 0.0
  @each_common_stratum(link, picks => { expected += picks.mean() })
  expected
}

// Visits the strata that both of a link's items are in. They can share nothing in the others.
fn Margins.each_common_stratum(self, link: Link, visit: fn(Picks)) {
  first = @tallies_of(link.source)
  second = @tallies_of(link.target)
  var first_at = 0, second_at = 0
  while first_at < first.size and second_at < second.size {
    decreases first.size - first_at + second.size - second_at

    (ours, theirs) = (first[first_at], second[second_at])
    if ours.stratum < theirs.stratum {
      first_at += count_before(first[first_at..], theirs.stratum)
    } else if theirs.stratum < ours.stratum {
      second_at += count_before(second[second_at..], ours.stratum)
    } else {
      visit(@picks(ours, theirs))
      first_at += 1
      second_at += 1
    }
  }
}

fn Margins.picks(self, first: Tally, second: Tally) -> Picks {
  Picks { groups: @stratum_sizes[first.stratum], first: first.joined, second: second.joined }
}

// The search widens as it goes. The answer is usually small, but an item that's in a million strata
// mustn't be read through for each of its partners.
fn count_before(sorted: [Tally], stratum: StratumId) -> Int {
  require not sorted.is_empty() and sorted[0].stratum < stratum

  claim 0 < result <= sorted.size

  var end = 1
  while end < sorted.size and sorted[end].stratum < stratum { end *= 2 }
  1 + sorted[1..min(end, sorted.size)].partition_point(tally => tally.stratum < stratum)
}

// The rest of this file is only for proofs.

pub spec fn Margins.item_count(self) -> Int { @starts.size - 1 }

pub spec fn Margins.has_sizes_of(self, places: [Place]) -> Bool {
  are_sizes_of(@stratum_sizes, places)
}

// Whether it counts the groups of each stratum, up to the last that has any.
spec fn are_sizes_of(sizes: [Size], places: [Place]) -> Bool {
  (every place in places { place.stratum < sizes.size })
    and (every stratum, size in sizes { size == places.count(place => place.stratum == stratum) })
    and (sizes.is_empty() or any place in places { place.stratum == sizes.size - 1 })
}
