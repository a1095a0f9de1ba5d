// The chance that two items would share so many groups if each had picked its groups at random.

// A term this much smaller than a sum no longer changes it.
pub const negligible = 1e-18

// Chances are scaled up, so that a walk can stop before they're subnormal and still lose nothing. A
// subnormal chance can round back to itself at each step, and so never reach 0.
const likeliest_chance = 2.0.powi(200)

// Two items, which belong to `first` and `second` of the groups.
pub data Picks { groups: Int, first: Int, second: Int }
  where 0 <= first <= groups, 0 <= second <= groups

// The items can't share fewer groups than this, whichever they pick.
pub fn Picks.fewest(self) -> Int { max(0, @first + @second - @groups) }

pub fn Picks.most(self) -> Int { min(@first, @second) }

// Whether the items would share the same number of groups whichever they picked.
pub fn Picks.is_forced(self) -> Bool { @fewest() == @most() }

pub fn Picks.mean(self) -> F64 { F64(@first) * F64(@second) / F64(@groups) }

pub fn Picks.variance(self) -> F64 {
  if @is_forced() { return 0.0 }
  @mean() * F64(@groups - @first) * F64(@groups - @second) / (F64(@groups) * F64(@groups - 1))
}

pub fn Picks.likeliest(self) -> Int { Int(i128(@first + 1) * (@second + 1) / (@groups + 2)) }

// Returns the probability of sharing at least this many groups.
//
// It walks outward from the likeliest count, and finds each count's chance relative to that one's.
// Factorials would overflow, and their logarithms lose digits when there are many groups.
pub fn Picks.p_value(self, shared: Int) -> F64 {
  likeliest = @likeliest()
  var fewer = 0.0, at_least = 0.0, chance = likeliest_chance
  for count in likeliest..=@most() {
    if count < shared { fewer += chance } else { at_least += chance }
    chance *= @next_ratio(count)
    if chance <= at_least * negligible or chance < F64.smallest_normal() { break }
  }

  chance = likeliest_chance
  for count in reverse @fewest()..likeliest {
    chance /= @next_ratio(count)
    if chance <= likeliest_chance * negligible { break }
    if count < shared { fewer += chance } else { at_least += chance }
  }

  at_least / (fewer + at_least)
}

// Lists the chances of the counts that matter, relative to each other, and returns the first of
// those counts. Any count above the cap is taken to be the cap.
pub fn Picks.list_chances(self, cap: Int, edit chances: List<F64>) -> Int {
  likeliest = @likeliest()
  var lowest = likeliest, chance = likeliest_chance, capped = 0.0
  chances.clear()
  for count in reverse @fewest()..likeliest {
    chance /= @next_ratio(count)
    if chance <= likeliest_chance * negligible { break }
    if count < cap { chances.push(chance) } else { capped += chance }
    lowest = count
  }

  chances.reverse()
  chance = likeliest_chance
  for count in likeliest..=@most() {
    if count < cap { chances.push(chance) } else { capped += chance }
    chance *= @next_ratio(count)
    if chance <= capped * negligible or chance < F64.smallest_normal() { break }
  }

  if capped > 0.0 { chances.push(capped) }
  min(lowest, cap)
}

// Returns the chance of sharing exactly count + 1 groups, over that of sharing exactly count.
pub fn Picks.next_ratio(self, count: Int) -> F64 {
  in_neither = @groups - @first - @second + count
  F64(@first - count) * F64(@second - count) / (F64(count + 1) * F64(in_neither + 1))
}
