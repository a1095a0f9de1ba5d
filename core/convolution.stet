// Adds up the chances of sharing groups, one stratum after another. sharing.stet says when it's
// used.
import ./hypergeometric { Picks, negligible }
import ./vectors { add_scaled }

// Chances are scaled to add up to this, so that those far too small for a float keep their digits.
const certainty = 2.0.powi(1000)

// This stands for 2^-1100, which is too small to change even the smallest float.
const vanishing = 2.0.powi(-100)

// Returns the probability of sharing at least this many groups, given the picks in each stratum.
pub fn p_value(strata: [Picks], shared: Int) -> F64 {
  var total = Total { cap: shared }
  for picks in strata { total.add(picks) }

  total.chance_of_cap()
}

// How many groups chance would have two items share in the strata so far. Any total above the cap
// is taken to be the cap, so the last chance may be that of a whole tail.
type Total {
  cap: Int,
  // The chances of the totals that matter, beginning with that of `lowest`.
  chances: List<F64> = [certainty],
  lowest: Int = 0,
  // These two only save `add` from allocating.
  in_stratum: List<F64> = [],
  next: List<F64> = [],
}

// Chances are only ever multiplied and added, so even the smallest keep their digits.
simd fn Total.add(edit self, picks: Picks) {
  @lowest += picks.list_chances(@cap - @lowest, edit @in_stratum)
  cap_at = @cap - @lowest
  scale = 1.0 / @in_stratum.sum()
  @next.clear()
  @next.grow_to(min(@chances.size + @in_stratum.size - 1, cap_at + 1), 0.0)

  // The higher the total so far, the more of the stratum's counts take it to the cap.
  var short_count = @in_stratum.size, enough = 0.0, capped = 0.0
  for at, chance in @chances {
    while short_count > max(cap_at - at, 0) {
      short_count -= 1
      enough += @in_stratum[short_count]
    }

    factor = chance * scale
    capped += factor * enough
    if short_count > 0 {
      add_scaled(edit @next[at..at + short_count], @in_stratum[..short_count], factor)
    }
  }

  if cap_at < @next.size { @next[cap_at] = capped }
  swap(edit @chances, edit @next)
  @trim()
}

// An unlikely low total can go much sooner than a high one, since the likelier totals above it are
// also closer to the cap.
fn Total.trim(edit self) {
  while @chances[@chances.size - 1] < vanishing { _ = @chances.pop() }

  var dropped = 0
  while @chances[dropped] < certainty * negligible { dropped += 1 }
  @chances.remove_range(0, dropped)
  @lowest += dropped
}

fn Total.chance_of_cap(self) -> F64 {
  if @lowest >= @cap { return 1.0 }

  // The list stops short of the cap if its chance has vanished.
  (@chances.get(@cap - @lowest) else 0.0) / @chances.sum()
}
