// The chance that two items would share so many groups in all, if they picked at random in each of
// their strata. margins.stet finds a pair's picks, and this file chooses how to add them up.
//
// There are three methods, and each works out the chance itself:
// - hypergeometric.stet has the chances within one stratum. The other two are built on those.
// - convolution.stet adds up several strata, one after another.
// - inversion.stet is quicker where a pair shares many groups in many strata. It starts from
//   census.stet, which counts like strata together, and has tilting.stet move the total that's
//   wanted to the middle of the distribution, where it keeps its digits.
import ./census { Census }
import ./convolution
import ./hypergeometric { Picks }
import ./inversion

// The strata that both of a pair's items are in. One that leaves nothing to chance is set aside, so
// that it can't change the method, or even the rounding.
pub type CommonStrata {
  // The picks in the strata that do leave something to chance.
  open: List<Picks> = [],
  // The number of groups that the items have to share in the others.
  forced: Int = 0,
}

pub fn CommonStrata.new() -> CommonStrata { CommonStrata {} }

// This keeps the memory for the next pair.
pub fn CommonStrata.clear(edit self) {
  @open.clear()
  @forced = 0
}

pub fn CommonStrata.add(edit self, picks: Picks) {
  if picks.is_forced() { @forced += picks.most() } else { @open.push(picks) }
}

// Returns the probability of sharing at least this many groups.
pub fn CommonStrata.p_value(self, shared: Int) -> F64 {
  by_chance = shared - @forced
  if @open.size == 1 { return @open[0].p_value(by_chance) }

  above_fewest = by_chance - @open.sum(picks => picks.fewest())
  if is_quicker_to_invert(@open.size, above_fewest) {
    return inversion.p_value(Census.new(@open), by_chance)
  }

  convolution.p_value(@open, by_chance)
}

// For each stratum after the first, convolution goes through the totals from the fewest possible up
// to the pair's own. Inversion doesn't, but starts slowly. These limits are about where the two
// take the same time in JavaScript, where inversion gains least.
fn is_quicker_to_invert(stratum_count: Int, above_fewest: Int) -> Bool {
  above_fewest >= 100 and (stratum_count - 1) * above_fewest >= 12_000
}
