// Drawn strata, and a slow, plain way to find the chance of each total in them.
import ../core/hypergeometric { Picks }
import ./model { choose }

// Generated values that describe up to 12 like strata of up to 40 groups.
pub data Draw { groups: u8, first: u8, second: u8, repeats: u8 }

// Uses the first six draws, so that no chance is too small for a float.
pub fn strata_from(draws: [Draw]) -> List<Picks> {
  draws.first_items(6).flat_map(draw => {
    groups = 1 + Int(draw.groups) % 40
    (first, second) = (Int(draw.first) % (groups + 1), Int(draw.second) % (groups + 1))
    List.filled(1 + Int(draw.repeats) % min(12, 160 / groups), Picks { groups, first, second })
  })
}

// Returns the chance of each total, from 0 up to the most.
pub fn chances_of(strata: [Picks]) -> List<F64> {
  var chances: List<F64> = [1.0]
  for picks in strata {
    most = min(picks.first, picks.second)
    var next = List.filled(chances.size + most, 0.0)
    for count in 0..=most {
      ways = choose(picks.first, count) * choose(picks.groups - picks.first, picks.second - count)
      share = F64(ways) / F64(choose(picks.groups, picks.second))
      for total, chance in chances { next[total + count] += chance * share }
    }

    chances = next
  }

  chances
}

pub fn mean_and_variance(chances: [F64]) -> (F64, F64) {
  totals = List.filled_by(chances.size, total => total)
  mean = totals.sum(total => F64(total) * chances[total])
  (mean, totals.sum(total => (F64(total) - mean).powi(2) * chances[total]))
}
