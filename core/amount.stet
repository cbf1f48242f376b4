// A scaled-up total and its variance, by the Horvitz–Thompson estimator.
//
// Two operations cover every design. `kept_at` takes an amount back through one decision to keep
// it, and `plus` joins amounts that were decided on separately. So a bundle is the sum of its
// events, kept at the bundle's odds, and a label's total is the sum of its draws.

import bytes { Bytes }
import ./event { Value }
import ./fine_sum { FineSum }
import ./odds { Odds }
import ./variance { variance_term }

pub type Amount {
  // The total of the values as they were recorded, and the total once they're scaled up.
  unscaled: FineSum = FineSum.of(0.0),
  scaled_up: FineSum = FineSum.of(0.0),
  pub readonly variance: F64 = 0.0,
  // The total itself, for as long as every value is whole and was certain to be kept.
  pub readonly exact: i128? = 0,
  pub readonly is_sampled: Bool = false,
  // Whether anything other than zero was scaled up, even if its variance is too small for a float.
  pub readonly has_error: Bool = false,
}
  claim if @is_sampled { @exact is none }
  claim if @has_error { @is_sampled }
  claim if not @is_sampled { identical(@variance, 0.0) }
  // This says the same, in a way that loading can test.
  claim if not @is_sampled { @variance.bits() == 0 }

pub Amount is Bytes

pub fn Amount.zero() -> Amount { Amount {} }

pub fn Amount.of(value: Value) -> Amount {
  number = match value {
    :whole(whole) => FineSum.of_whole(whole)
    :real(real) => FineSum.of(real)
  }

  Amount { unscaled: number, scaled_up: number, exact: value.to_int().map(whole => i128(whole)) }
}

pub fn Amount.recorded(self) -> F64 { @unscaled.rounded }

pub fn Amount.scaled(self) -> F64 {
  if @exact is some(whole) { F64(whole) } else { @scaled_up.rounded }
}

pub fn Amount.added_by_scaling(self) -> F64 { @scaled_up.minus(@unscaled) }

fn Amount.is_zero(self) -> Bool {
  if @exact is some(whole) { whole == 0 } else { @scaled() == 0.0 }
}

pub fn Amount.kept_at(self, odds: Odds) -> Amount {
  if odds.is_certain() { return self }

  // The variance from inner stages is scaled once, and not squared, because the square of the
  // total already holds the rest of it.
  total = @scaled()
  Amount {
    unscaled: @unscaled,
    scaled_up: FineSum.of(odds.scale() * total),
    variance: odds.scale() * @variance + variance_term(odds.unit_variance(), total, total),
    exact: none,
    is_sampled: true,
    has_error: @has_error or not @is_zero(),
  }
}

// It stops being exact, and keeps the very same value.
pub fn Amount.as_sampled(self) -> Amount {
  Amount { ..self, scaled_up: FineSum.of(@scaled()), exact: none, is_sampled: true }
}

// Whether the exact total of the two would fit, if they have one.
pub fn Amount.has_room_for(self, other: Amount) -> Bool {
  ours = @exact else return true
  theirs = other.exact else return true
  ours.checked_add(theirs) is not none
}

pub fn Amount.plus(self, other: Amount) -> Amount {
  Amount {
    unscaled: @unscaled.plus(other.unscaled),
    scaled_up: @scaled_up.plus(other.scaled_up),
    variance: @variance + other.variance,
    // It takes 2^64 events to overflow this, which only merges can gather.
    exact: if @exact is some(ours) and other.exact is some(theirs) { ours + theirs } else { none },
    is_sampled: @is_sampled or other.is_sampled,
    has_error: @has_error or other.has_error,
  }
}
