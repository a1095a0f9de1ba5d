// Tilts the chances of sharing groups toward high totals, so that a far tail becomes their middle.
// Each total's chance is multiplied by e^(tilt * total), and they're all scaled to add up to 1
// again. Tilting each stratum does just that, and `undo` takes it back, so nothing is approximated.
import ./census { Census, Kind }
import ./hypergeometric { Picks, negligible }

// A stratum's untilted chances can be over 2^1024 times that of its center, so that starts low.
const center_chance = 2.0.powi(-800)

// With this tilt, any strata that fit in memory are all but sure to share the most that they can.
const steepest = 100.0

// The tilted chances of the two counts at one distance from a stratum's center, which is the count
// that's likeliest after the tilt.
pub data Step { above: F64, below: F64 }

pub type Tilted {
  pub readonly tilt: F64,
  // The sum of the strata's centers.
  pub readonly center: Int = 0,
  pub readonly mean: F64 = 0.0,
  pub readonly variance: F64 = 0.0,
  // The logarithm of that sum's tilted chance over its real one.
  log_gain: F64 = 0.0,
  steps: List<Step> = [],
  // Where each kind's steps begin, and then where the last one's end.
  starts: List<Size> = [0],
}

// Finds a tilt that brings the mean within a standard deviation of the target, which is no less
// than the untilted mean, and at least a half below the most.
pub fn Tilted.toward(census: Census, target: F64) -> Tilted {
  (fewest, most) = (F64(census.fewest), F64(census.most))
  var tilt = 0.0, mean = census.mean, variance = census.variance, low = 0.0, high = steepest
  for round in 0..100 {
    // Newton's method, on the log odds of the mean's place in its range, usually needs one round.
    // Halving takes over if it strays or stalls.
    miss = ((target - fewest) * (most - mean) / ((most - target) * (mean - fewest))).ln()
    guess = max(tilt + miss / (variance / (mean - fewest) + variance / (most - mean)), 0.0)
    tilt = if round < 8 and low <= guess < high { guess } else { (low + high) / 2.0 }

    tilted = Tilted.new(census, tilt)
    (mean, variance) = (tilted.mean, tilted.variance)
    if (mean - target).abs() <= variance.sqrt() { return tilted }
    if mean < target { low = tilt } else { high = tilt }
  }

  panic("the mean rises with the tilt, so halving finds the target")
}

fn Tilted.new(census: Census, tilt: F64) -> Tilted {
  // The tilt is rounded to agree with the discount, which loses digits when it's close to 1.
  discount = (-tilt).exp()
  var tilted = Tilted { tilt: -discount.ln() }
  for kind in census.kinds { tilted.add(kind, discount) }

  tilted
}

// Returns the steps of one of the census's kinds, from a distance of 1 up.
pub fn Tilted.steps_of(self, kind: Int) -> [Step] { @steps[@starts[kind]..@starts[kind + 1]] }

// Returns the chance that a total really has, given its tilted one.
pub fn Tilted.undo(self, total: Int, chance: F64) -> F64 {
  (chance.ln() - @log_gain - @tilt * F64(total - @center)).exp()
}

fn Tilted.add(edit self, kind: Kind, discount: F64) {
  var center = kind.picks.likeliest()
  while center < kind.picks.most() and kind.picks.next_ratio(center) > discount { center += 1 }

  start = @steps.size
  (sum, excess) = walk(kind.picks, center, discount, edit @steps)
  scale = 1.0 / sum
  var offset = 0.0, square = 0.0, distance = 0.0
  for edit step in @steps[start..] {
    step = Step { above: step.above * scale, below: step.below * scale }
    distance += 1.0
    offset += distance * (step.above - step.below)
    square += distance * distance * (step.above + step.below)
  }

  share = excess * scale
  log_gain = if share.is_finite() { share.log1p() } else { excess.ln() - sum.ln() }
  @log_gain += F64(kind.count) * log_gain
  @center += kind.count * center
  @mean += F64(kind.count) * (F64(center) + offset)
  @variance += F64(kind.count) * (square - offset * offset)
  @starts.push(@steps.size)
}

// Adds the steps that matter, with chances relative to the center's. Returns the sum of the tilted
// chances, and how much more the untilted ones add up to. That excess is kept as a sum of its own,
// since a subtraction would lose digits, and a million like strata would multiply the loss.
fn walk(picks: Picks, center: Int, discount: F64, edit steps: List<Step>) -> (F64, F64) {
  // The gap is 1 - discount^distance.
  var sum = center_chance, excess = 0.0, chance = center_chance, gap = 0.0, at = steps.size
  for count in center..picks.most() {
    chance *= picks.next_ratio(count) / discount
    if chance <= center_chance * negligible { break }
    steps.push(Step { above: chance, below: 0.0 })
    gap = gap * discount + (1.0 - discount)
    sum += chance
    excess -= chance * gap
  }

  // The untilted chances peak below the center, so they still matter after the tilted ones.
  var untilted = center_chance
  (chance, gap) = (center_chance, 0.0)
  for count in reverse picks.fewest()..center {
    ratio = 1.0 / picks.next_ratio(count)
    untilted *= ratio
    if untilted <= (sum + excess) * negligible { break }
    gap = gap * discount + (1.0 - discount)
    excess += untilted * gap
    if chance <= center_chance * negligible { continue }

    chance *= ratio * discount
    if at == steps.size { steps.push(Step { above: 0.0, below: 0.0 }) }
    steps[at].below = chance
    sum += chance
    at += 1
  }

  (sum, excess)
}
