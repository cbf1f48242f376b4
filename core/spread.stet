// How far draws stray from a ratio that isn't known until they have all arrived.
//
// A ratio r's variance depends on the sum of weight × (y - r × x)², where y and x are what each
// draw adds to the numerator and the denominator. Multiplying that out gives three large sums that
// nearly cancel, and for values such as timestamps nothing but rounding is left. So this keeps the
// slope that fits best and the squares around it, as Welford's method does for a mean.

import bytes { Bytes }
import ./fine_sum { FineSum }
import ./variance { variance_term }

pub type Spread {
  // The weighted sums of x × x, x × y and y × y. Any rounding that built up in these would tilt the
  // slope, and be taken for spread.
  pub readonly xx: FineSum = FineSum.of(0.0),
  xy: FineSum = FineSum.of(0.0),
  pub readonly yy: FineSum = FineSum.of(0.0),
  // The weighted sum of (y - slope × x)².
  residual: F64 = 0.0,
}

pub Spread is Bytes

pub fn Spread.new() -> Spread { Spread {} }

pub fn Spread.of_draw(numerator: F64, denominator: F64, weight: F64) -> Spread {
  xx = FineSum.of(variance_term(weight, denominator, denominator))
  yy = FineSum.of(variance_term(weight, numerator, numerator))
  if xx.rounded == 0.0 {
    Spread { yy, residual: yy.rounded }
  } else {
    Spread { xx, xy: FineSum.of(variance_term(weight, denominator, numerator)), yy }
  }
}

pub fn Spread.merge(edit self, other: Spread) {
  ours = @xx.rounded
  theirs = other.xx.rounded
  if ours > 0.0 and theirs > 0.0 {
    // This is ours × theirs / (ours + theirs) × gap², in an order that doesn't lose a tiny weight,
    // whose gap may be huge.
    gap = @slope() - other.slope()
    @residual += min(ours, theirs) * gap * (max(ours, theirs) / (ours + theirs)) * gap
  }

  @xx.add(other.xx)
  @xy.add(other.xy)
  @yy.add(other.yy)
  @residual += other.residual
}

// The same draws, with each one's weight multiplied by `factor`.
pub fn Spread.times(self, factor: F64) -> Spread {
  Spread {
    xx: @xx.times(factor),
    xy: @xy.times(factor),
    yy: @yy.times(factor),
    residual: @residual * factor,
  }
}

// Takes a spread of the draws that have both y and x, and adds those that have only one of them.
// `all_y` is of every draw that has y, and `all_x` of every draw that has x.
pub fn Spread.add_unpaired(edit self, all_y: Spread, all_x: Spread) {
  // The larger sums add the same terms in the same order, with others between them. So these
  // differences are exactly zero if every draw has both.
  xx = all_x.xx.without(@xx)
  yy = all_y.yy.without(@yy)
  @merge(Spread { xx: FineSum.of(xx), yy: FineSum.of(yy), residual: yy })
}

// Returns the sum of weight × (y - ratio × x)².
pub fn Spread.around(self, ratio: F64) -> F64 {
  if @xx.rounded == 0.0 { return @residual }
  gap = @slope() - ratio
  @residual + @xx.rounded * gap * gap
}

// Returns a, b and c, where `around(center + t)` is a × t² + b × t + c.
pub fn Spread.quadratic_around(self, center: F64) -> (F64, F64, F64) {
  if @xx.rounded == 0.0 { return (0.0, 0.0, @residual) }
  (@xx.rounded, 2.0 * @xx.rounded * (center - @slope()), @around(center))
}

pub fn Spread.slope(self) -> F64 { @xy.rounded / @xx.rounded }
