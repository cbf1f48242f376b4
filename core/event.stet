// What a caller records.

import ./odds { Odds }

// An event's measurement. Totals of whole numbers can be exact, even where a float would round.
pub type Value = whole(Int) | real(F64)

pub data Event {
  // The event counts once toward each of these, even one that's listed twice.
  labels: List<Text>,
  value: Value = :whole(0),
  // The odds of any stage that decided on this event alone, apart from the rest of its bundle.
  // They don't include the bundle's odds.
  own_odds: Odds = Odds.certain(),
}

pub fn Value.is_finite(self) -> Bool {
  match self {
    :whole(_) => true
    :real(number) => number.is_finite()
  }
}

pub fn Value.to_float(self) -> F64 {
  match self {
    :whole(number) => F64(number)
    :real(number) => number
  }
}

// Returns none for a fraction, or for a float that's outside an Int's range.
pub fn Value.to_int(self) -> Int? {
  claim if self is :whole(number) { result == number }

  match self {
    :whole(number) => number
    :real(number) => if number == number.trunc() { number.to_int() } else { none }
  }
}
