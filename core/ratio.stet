// Divides one total by another. The error comes from the usual first-order (Taylor) approximation.

import ./answer { Answer, Warning, estimate_around, judge }
import ./spread { Spread }
import ./standards { Standards }
import ./total { Total }

// An error that's a smaller share of its ratio than this could be nothing but rounding.
const rounding_share = 1e-12

// Returns none if the denominator is zero.
pub fn divide(
  numerator: Total,
  denominator: Total,
  spread: Spread,
  standards: Standards,
) -> Answer? {
  above = numerator.estimate(standards)
  below = denominator.estimate(standards)
  if below.value == 0.0 { return none }

  value = above.value / below.value
  is_sampled = numerator.amount.is_sampled or denominator.amount.is_sampled
  standard_error = if is_sampled { spread.around(value).sqrt() / below.value.abs() } else { 0.0 }

  // A ratio is no more reliable than either of its totals.
  var doubts = numerator.doubts(standards)
  for doubt in denominator.doubts(standards) { doubts.push_unique(doubt) }
  if below.low <= 0.0 <= below.high { doubts.push(:denominator_near_zero) }
  if is_sampled and standard_error <= rounding_share * value.abs() { doubts.push(:no_spread) }

  draws = min(above.draws, below.draws)
  effective_draws = min(above.effective_draws, below.effective_draws)
  judge(
    estimate_around(value, standard_error, draws, effective_draws, standards),
    doubts,
    standards,
  )
}
