// The Variance of a ratio that isn't known until all of its draws have arrived. A Spread gives the
// total of what the draws add. This also keeps their squares, which say how evenly they share it.
//
// A draw's variance is a quadratic in the ratio, so the sum of their squares is a quartic. That's
// kept around the slope that fits best, for the same reason that a Spread is.

import bytes { Bytes }
import ./fine_sum { FineSum }
import ./spread { Spread }
import ./variance { Variance }

pub type RatioVariance {
  pub readonly spread: Spread = Spread.new(),
  // The coefficients of the powers of (ratio - center), lowest first.
  quartic: [F64; 5] = [0.0; 5],
  // The sums of the squares of the variances that the draws add to each total by itself.
  x_squares: FineSum = FineSum.of(0.0),
  y_squares: FineSum = FineSum.of(0.0),
  // This only bounds what rounding has lost. As a float, it can't overflow partway through a merge.
  draws: F64 = 0.0,
}

pub RatioVariance is Bytes

// A float can't hold the square of anything much smaller.
const least_to_square = 1e-150

pub fn RatioVariance.new() -> RatioVariance { RatioVariance {} }

// `draw` is of all the decisions that were made about one bundle or one kept tally.
pub fn RatioVariance.add_draw(edit self, draw: Spread) {
  old_center = @center()
  @spread.merge(draw)
  center = @center()

  earlier = moved(@quartic, center - old_center)
  (a, b, c) = draw.quadratic_around(center)
  square = [c * c, 2.0 * b * c, b * b + 2.0 * a * c, 2.0 * a * b, a * a]
  for power in 0..5 { @quartic[power] = earlier[power] + square[power] }

  @x_squares.add(FineSum.of(draw.xx.rounded * draw.xx.rounded))
  @y_squares.add(FineSum.of(draw.yy.rounded * draw.yy.rounded))
  @draws += 1.0
}

// Adds all of another's draws.
pub fn RatioVariance.merge(edit self, other: RatioVariance) {
  old_center = @center()
  @spread.merge(other.spread)
  center = @center()

  ours = moved(@quartic, center - old_center)
  theirs = moved(other.quartic, center - other.center())
  for power in 0..5 { @quartic[power] = ours[power] + theirs[power] }

  @x_squares.add(other.x_squares)
  @y_squares.add(other.y_squares)
  @draws += other.draws
}

// For two totals that have all of their draws in common.
pub fn RatioVariance.variance(self, ratio: F64) -> Variance {
  Variance { total: @spread.around(ratio), squares: moved(@quartic, ratio - @center())[0] }
}

// For two totals that have only these draws in common. `all_y` is of every draw that has the
// numerator, and `all_x` of every draw that has the denominator.
pub fn RatioVariance.variance_with_unpaired(
  self,
  all_y: RatioVariance,
  all_x: RatioVariance,
  ratio: F64,
) -> Variance {
  var spread = @spread
  spread.add_unpaired(all_y.spread, all_x.spread)

  only_y =
    unpaired_squares(all_y.y_squares, @y_squares, all_y.draws, all_y.spread.yy.without(@spread.yy))
  only_x =
    unpaired_squares(all_x.x_squares, @x_squares, all_x.draws, all_x.spread.xx.without(@spread.xx))
  Variance {
    total: spread.around(ratio),
    squares: @variance(ratio).squares + only_y + only_x * ratio * ratio * ratio * ratio,
  }
}

// Squares that are too small would pass a few draws off as many. So this adds what rounding may
// have lost, up to what a single draw with all of the unpaired variance would give.
fn unpaired_squares(all: FineSum, paired: FineSum, draws: F64, unpaired_variance: F64) -> F64 {
  most_lost = draws * F64.epsilon() * F64.epsilon() * all.rounded
  min(all.without(paired) + most_lost, unpaired_variance * unpaired_variance)
}

// Tiny denominators give a huge slope, and the quartic would lack the terms to come back from it.
fn RatioVariance.center(self) -> F64 {
  if @spread.xx.rounded < least_to_square { 0.0 } else { @spread.slope() }
}

// Turns the polynomial p(t) into p(t + d).
inline fn moved(p: [F64; 5], d: F64) -> [F64; 5] {
  [
    p[0] + d * (p[1] + d * (p[2] + d * (p[3] + d * p[4]))),
    p[1] + d * (2.0 * p[2] + d * (3.0 * p[3] + d * 4.0 * p[4])),
    p[2] + d * (3.0 * p[3] + d * 6.0 * p[4]),
    p[3] + d * 4.0 * p[4],
    p[4],
  ]
}
