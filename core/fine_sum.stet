// A sum with twice a float's precision, so that the small terms are still there when the large ones
// are taken out again.

import bytes { Bytes }

pub type FineSum { pub readonly rounded: F64, rounding: F64 }

pub FineSum is Bytes

pub fn FineSum.of(term: F64) -> FineSum { FineSum { rounded: term, rounding: 0.0 } }

// A float can't hold every Int, but it can hold each half of one.
pub fn FineSum.of_whole(term: Int) -> FineSum {
  low = term % (1 << 32)
  high = F64(term - low)
  FineSum { rounded: high + F64(low), rounding: lost_in_adding(high, F64(low)) }
}

// Each addition loses about epsilon² of its larger side.
pub fn FineSum.plus(self, other: FineSum) -> FineSum {
  rough = @rounded + other.rounded
  rest = lost_in_adding(@rounded, other.rounded) + @rounding + other.rounding
  rounded = rough + rest
  FineSum { rounded, rounding: rest - (rounded - rough) }
}

pub fn FineSum.add(edit self, other: FineSum) { self = @plus(other) }

pub fn FineSum.times(self, factor: F64) -> FineSum {
  rounded = @rounded * factor
  FineSum { rounded, rounding: @rounded.mul_add(factor, -rounded) + @rounding * factor }
}

pub fn FineSum.minus(self, other: FineSum) -> F64 {
  (@rounded - other.rounded) + (@rounding - other.rounding)
}

// The sum of the terms that aren't also in `part`. None of them may be negative.
pub fn FineSum.without(self, part: FineSum) -> F64 {
  // Rounding can leave a difference of nearly nothing just below zero.
  max(@minus(part), 0.0)
}

// The part of a + b that rounding drops, as in Neumaier's summation.
fn lost_in_adding(a: F64, b: F64) -> F64 {
  if a.abs() >= b.abs() { (a - (a + b)) + b } else { (b - (a + b)) + a }
}
