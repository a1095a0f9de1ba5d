// The same chance as convolution.stet's, in a time that doesn't grow with the square of the counts.
// sharing.stet says when it's used.
//
// The total's generating function is the product of the strata's. Once it's tilted, a few dozen of
// its values on the unit circle give back the sum of a tail, as in an inverse Fourier transform.
//
// A hypergeometric generating function has only real roots. So, tilted or not, the total is
// distributed exactly as a sum of tosses of unlike coins, and the bounds here are those for coins.
import math { pi }
import ./census { Census }
import ./tilting { Tilted }
import ./vectors { add_scaled }

// What's left out is at most about e^-32, or 1e-14, of the answer.
const depth = 32.0

// A chance below e^-746 rounds to 0, and 1 less a chance below e^-38 rounds to 1.
const depth_of_zero = 746.0
const depth_of_one = 38.0

// Returns the probability of sharing at least this many groups.
pub fn p_value(census: Census, shared: Int) -> F64 {
  if F64(shared) - 0.5 >= census.mean { return upper_tail(census, shared, depth_of_zero) }

  // Going by the smaller tail keeps rounding from ranking the pairs whose p-values are close to 1.
  opposite = census.opposite()
  1.0 - upper_tail(opposite, opposite.most - (shared - 1 - census.fewest), depth_of_one)
}

// The total has to be at least a half above the mean. A chance below e^-cutoff may be given as 0.
fn upper_tail(census: Census, shared: Int, cutoff: F64) -> F64 {
  if shared > census.most { return 0.0 }

  // This is Bennett's inequality.
  surplus = F64(shared) - census.mean
  if (census.variance + surplus) * (surplus / census.variance).log1p() - surplus > cutoff {
    return 0.0
  }

  target = F64(shared) - 0.5
  tilted = Tilted.toward(census, target)
  circle = Circle.around(tilted, target)
  values = sample(census, tilted, circle)
  tilted.undo(shared, discounted_tail(values, tilted, circle, shared))
}

// Points that are evenly spaced around the unit circle, `reach` of them on its upper half. They
// tell apart the totals within `reach` of the target. Only the first `count` are needed.
data Circle { reach: Int, count: Size }

fn Circle.around(tilted: Tilted, target: F64) -> Circle {
  // By Bernstein's inequality, no total that matters is further than this from the mean.
  spread = depth / 3.0 + (depth * depth / 9.0 + 2.0 * depth * tilted.variance).sqrt()
  reach = whole((spread + (tilted.mean - target).abs()).ceil())

  // The function's size at an angle is at most e^(-variance * (1 - cos angle)).
  widest = max(1.0 - depth / tilted.variance, -1.0).acos()
  Circle { reach, count: whole((widest / pi * F64(reach)).round()) }
}

fn whole(number: F64) -> Int {
  number.to_int() else panic("a mean and a variance are finite")
}

// Returns the angle of a power of a point. The first point is half a space from 1, so that a
// geometric series of its powers never divides by 0.
fn Circle.angle(self, point: Int, power: Int = 1) -> F64 {
  pi * F64((2 * point + 1) * power % (4 * @reach)) / F64(2 * @reach)
}

// Returns the sum of the tilted chances from `shared` up, each times e^-tilt for every group beyond
// it. That undoes the tilt among them, and makes a geometric series at each point.
fn discounted_tail(values: Samples, tilted: Tilted, circle: Circle, shared: Int) -> F64 {
  discount = (-tilted.tilt).exp()
  var sum = 0.0, beyond_reach = (-tilted.tilt * F64(circle.reach)).exp()
  for point in 0..circle.count {
    (angle, shift) = (circle.angle(point), circle.angle(point, tilted.center - shared))
    value = times((1.0 + values.real[point], values.imaginary[point]), (shift.cos(), shift.sin()))
    top = times(value, (1.0, beyond_reach))
    bottom = (1.0 - discount - discount * cos_less_one(angle), discount * angle.sin())

    // Each point's mirror image, on the lower half, cancels the quotient's imaginary part.
    sum += (top.0 * bottom.0 + top.1 * bottom.1) / (bottom.0 * bottom.0 + bottom.1 * bottom.1)
    beyond_reach = -beyond_reach
  }

  sum / F64(circle.reach)
}

// Multiplies two complex numbers.
fn times(a: (F64, F64), b: (F64, F64)) -> (F64, F64) {
  (a.0 * b.0 - a.1 * b.1, a.0 * b.1 + a.1 * b.0)
}

fn cos_less_one(angle: F64) -> F64 { -2.0 * (angle / 2.0).sin().powi(2) }

// A complex value for each point, less 1. A stratum's values are very close to 1, so they'd
// otherwise lose digits, and a million like strata would multiply the loss.
type Samples { real: List<F64>, imaginary: List<F64> } where real.size == imaginary.size

fn Samples.ones(count: Size) -> Samples {
  Samples { real: List.filled(count, 0.0), imaginary: List.filled(count, 0.0) }
}

fn Samples.append(edit self, other: Samples) {
  @real.extend(other.real)
  @imaginary.extend(other.imaginary)
}

inline fn Samples.multiply(edit self, other: Samples) {
  require other.real.size == @real.size

  for at in 0..@real.size {
    (@real[at], @imaginary[at]) =
      product_less_one((@real[at], @imaginary[at]), (other.real[at], other.imaginary[at]))
  }
}

inline fn Samples.square(edit self) {
  for at in 0..@real.size {
    value = (@real[at], @imaginary[at])
    (@real[at], @imaginary[at]) = product_less_one(value, value)
  }
}

inline fn product_less_one(a: (F64, F64), b: (F64, F64)) -> (F64, F64) {
  both = times(a, b)
  (a.0 + b.0 + both.0, a.1 + b.1 + both.1)
}

// Returns the generating function of the tilted total less its center, at each point.
simd fn sample(census: Census, tilted: Tilted, circle: Circle) -> Samples {
  count = circle.count
  points = Samples {
    real: List.filled_by(count, point => cos_less_one(circle.angle(point))),
    imaginary: List.filled_by(count, point => circle.angle(point).sin()),
  }

  // `powers` has a row for each distance that's been needed, and `power` is the last.
  var powers = Samples.ones(0), power = Samples.ones(count)
  var product = Samples.ones(count), factor = Samples.ones(count)
  for at, kind in census.kinds {
    factor.real.fill(0.0)
    factor.imaginary.fill(0.0)
    for row, step in tilted.steps_of(at) {
      if row * count == powers.real.size {
        power.multiply(points)
        powers.append(power)
      }

      (start, end) = (row * count, row * count + count)
      add_scaled(edit factor.real, powers.real[start..end], step.above + step.below)
      add_scaled(edit factor.imaginary, powers.imaginary[start..end], step.above - step.below)
    }

    var left = kind.count
    while left > 0 {
      if left % 2 == 1 { product.multiply(factor) }
      left /= 2
      if left > 0 { factor.square() }
    }
  }

  product
}
