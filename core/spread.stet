// How far draws stray from a ratio that isn't known until they have all arrived.
//
// A ratio r's variance depends on the sum of weight × (y - r × x)², where y and x are what each
// draw adds to the numerator and the denominator. Multiplying that out gives three large sums that
// nearly cancel, and for values such as timestamps nothing but rounding is left. So this keeps the
// slope that fits best and the squares around it, as Welford's method does for a mean.

pub type Spread {
  // The weighted sums of x × x and x × y.
  xx: F64,
  xy: F64,
  // The weighted sum of (y - slope × x)².
  residual: F64,
}

pub fn Spread.new() -> Spread { Spread { xx: 0.0, xy: 0.0, residual: 0.0 } }

pub fn Spread.of_draw(numerator: F64, denominator: F64, weight: F64) -> Spread {
  xx = weight * denominator * denominator
  if xx == 0.0 {
    Spread { xx, xy: 0.0, residual: weight * numerator * numerator }
  } else {
    Spread { xx, xy: weight * denominator * numerator, residual: 0.0 }
  }
}

pub fn Spread.merge(edit self, other: Spread) {
  if @xx > 0.0 and other.xx > 0.0 {
    gap = @slope() - other.slope()
    @residual += @xx / (@xx + other.xx) * other.xx * gap * gap
  }

  @xx += other.xx
  @xy += other.xy
  @residual += other.residual
}

// Returns the sum of weight × (y - ratio × x)².
pub fn Spread.around(self, ratio: F64) -> F64 {
  if @xx == 0.0 { return @residual }
  gap = @slope() - ratio
  @residual + @xx * gap * gap
}

fn Spread.slope(self) -> F64 { @xy / @xx }
