// The running count or sum of one label.

import bytes { Bytes }
import ./amount { Amount }
import ./answer { Estimate, Warning, estimate_around }
import ./heaviest { Heaviest }
import ./odds { Odds }
import ./standards { Standards }
import ./variance { Variance }

pub type Total {
  pub readonly amount: Amount = Amount.zero(),
  // A draw is a bundle, or a whole tally that was merged at uncertain odds.
  pub readonly all_draws: Int = 0,
  // The draws that added to the variance.
  pub readonly uncertain_draws: Int = 0,
  // The sum of the squares of what each of those added.
  squared_variances: F64 = 0.0,
  // A draw is weighed by what scaling added to it, so a large value that was certain weighs
  // nothing.
  heaviest: Heaviest = Heaviest.new(),
}
  claim 0 <= @uncertain_draws <= @all_draws
  claim @amount.is_sampled or @heaviest.sum() == 0.0

// Saved tallies have these fields under their earlier names.
pub Total is Bytes {
  all_draws as "bundles"
  uncertain_draws as "uncertain_bundles"
}

pub fn Total.new() -> Total { Total {} }

// Adds all that one draw holds for this total, already scaled up.
pub fn Total.add_draw(edit self, draw: Amount) {
  @amount = @amount.plus(draw)
  @all_draws += 1
  if draw.has_error { @uncertain_draws += 1 }
  @squared_variances += draw.variance * draw.variance
  if draw.is_sampled { @heaviest.offer(draw.added_by_scaling().abs()) }
}

// The same total as a single draw, for when one decision kept all of its draws.
pub fn Total.as_one_draw(self, odds: Odds) -> Total {
  var kept = Total.new()
  kept.add_draw(@amount.kept_at(odds))
  kept
}

// Whether the draws of the two would fit, and their exact total too.
pub fn Total.has_room_for(self, other: Total) -> Bool {
  @all_draws.checked_add(other.all_draws) is not none and @amount.has_room_for(other.amount)
}

// Adds all of another total's draws.
pub fn Total.merge(edit self, other: Total) {
  require @has_room_for(other)

  @amount = @amount.plus(other.amount)
  @all_draws += other.all_draws
  @uncertain_draws += other.uncertain_draws
  @squared_variances += other.squared_variances
  if other.amount.is_sampled { @heaviest.merge(other.heaviest) }
}

// The same total, for a label that may have had events dropped.
pub fn Total.as_sampled(self) -> Total { Total { ..self, amount: @amount.as_sampled() } }

pub fn Total.variance(self) -> Variance {
  Variance { total: @amount.variance, squares: @squared_variances }
}

pub fn Total.estimate(self, standards: Standards) -> Estimate {
  claim identical(result.value, @amount.scaled())
  claim identical(result.standard_error, @amount.variance.sqrt())
  claim result.draws == @draws()
  claim min(1, result.draws) <= result.effective_draws <= result.draws

  value = @amount.scaled()
  if @amount.is_sampled {
    variance = @variance()
    effective_draws = variance.effective_draws(at_most: @uncertain_draws)
    estimate_around(value, variance.total.sqrt(), @uncertain_draws, effective_draws, standards)
  } else {
    prove identical(F64.sqrt(0.0), 0.0)
    Estimate {
      value,
      exact: @amount.exact,
      standard_error: 0.0,
      low: value,
      high: value,
      draws: @all_draws,
      effective_draws: @all_draws,
    }
  }
}

pub fn Total.doubts(self, standards: Standards) -> List<Warning> {
  claim result.is_empty() or (result == [:dominated] and @amount.is_sampled)

  if @heaviest.sum() > standards.max_heavy_share * @amount.scaled().abs() {
    [:dominated]
  } else {
    []
  }
}

// The draws that an answer rests on.
pub spec fn Total.draws(self) -> Int {
  if @amount.is_sampled { @uncertain_draws } else { @all_draws }
}
