// Divides one total by another. The error comes from the usual first-order (Taylor) approximation.

import ./answer { Answer, Warning, estimate_around, is_fairly_judged, judge }
import ./standards { Standards }
import ./total { Total }
import ./variance { Variance }

// An error that's a smaller share of its ratio than this could be nothing but rounding.
const rounding_share = 1e-12

// Returns none if the denominator is zero.
// - `variance_at(r)` is that of numerator - r × denominator, or none if the ratio has no error.
// - `may_have_missed_events_at(r)` says whether a ratio of r should have that warning.
pub fn divide(
  numerator: Total,
  denominator: Total,
  variance_at: fn(F64) -> Variance?,
  may_have_missed_events_at: fn(F64) -> Bool,
  standards: Standards,
) -> Answer? {
  claim (result is none) == (denominator.amount.scaled() == 0.0)
  claim if result is some(:reliable(_)) {
    numerator.amount.scaled().is_finite() and denominator.amount.scaled().is_finite()
  }

  claim if result is some(answer) {
    answer.even_if_unreliable().draws == min(numerator.draws(), denominator.draws())
      and is_fairly_judged(
        answer,
        numerator.amount.is_sampled or denominator.amount.is_sampled,
        standards,
      )
  }

  claim if result?.even_if_unreliable() is some(estimate) {
    divisor = denominator.amount.scaled()
    identical(estimate.value, quotient(numerator.amount.scaled(), divisor))
      and identical(
        estimate.standard_error,
        if variance_at(estimate.value) is some(found) {
          found.total.sqrt() / divisor.abs()
        } else {
          0.0
        },
      )
  }

  claim if result is some(answer) and answer.warnings().has(:may_have_missed_events) {
    may_have_missed_events_at(answer.even_if_unreliable().value)
  }

  above = numerator.estimate(standards)
  below = denominator.estimate(standards)
  if below.value == 0.0 { return none }

  value = quotient(above.value, below.value)
  prove if value.is_finite() { above.value.is_finite() and below.value.is_finite() }

  is_sampled = numerator.amount.is_sampled or denominator.amount.is_sampled
  variance = variance_at(value)
  standard_error = if variance is some(found) {
    found.total.sqrt() / below.value.abs()
  } else {
    0.0
  }

  // A ratio is no more reliable than either of its totals.
  var doubts = numerator.doubts(standards)
  for doubt in denominator.doubts(standards) { doubts.push_unique(doubt) }
  if below.low <= 0.0 <= below.high { doubts.push(:denominator_near_zero) }
  draws = min(above.draws, below.draws)
  var effective_draws = min(above.effective_draws, below.effective_draws)

  // Its own error may come from fewer draws than theirs do, as a success rate's comes from the
  // failures.
  if is_sampled {
    if standard_error <= rounding_share * value.abs() {
      doubts.push(:no_spread)
    } else if variance is some(found) {
      effective_draws = found.effective_draws(at_most: effective_draws)
    }
  }

  judge(
    estimate_around(value, standard_error, draws, effective_draws, standards),
    doubts,
    may_have_missed_events: is_sampled and may_have_missed_events_at(value),
    standards,
  )
}

// Dividing by a total that has overflowed would give a zero that looked sound.
fn quotient(above: F64, below: F64) -> F64 {
  if below.is_finite() { above / below } else { F64.nan() }
}
