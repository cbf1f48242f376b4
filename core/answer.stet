// An estimate, and whether it can be relied on.

import ./standards { Standards, effective_minimum, z_score }

pub data Estimate {
  value: F64,
  // The total itself, if it's of whole numbers and nothing in it was sampled. Past 2^53, `value`
  // is only the nearest float to this.
  exact: i128? = none,
  standard_error: F64,
  // The error range, at the confidence that the tally was given.
  low: F64,
  high: F64,
  // How many draws it rests on. If anything in it was sampled, only those that add to its error
  // count, since no number of certain events says anything about the ones that were dropped.
  draws: Int,
  // How many equal draws those are worth. It's far fewer if a few of them make most of the error.
  effective_draws: Int,
}

pub table Warning        | reason: Str {
  too_few_draws          | "too few draws"
  dominated              | "dominated by a few heavily scaled draws"
  denominator_near_zero  | "the denominator's range includes zero"
  no_spread              | "the draws are too alike to show the error"
  overflow               | "too large for a float"
  may_have_missed_events | "events at the longest odds may have been missed"
}

// This is a variant, and not a flag beside the estimate, so that a caller can't overlook it.
pub type Answer = reliable(Estimate) | unreliable(Estimate, List<Warning>)

// Returns an estimate with its error range.
pub fn estimate_around(
  value: F64,
  standard_error: F64,
  draws: Int,
  effective_draws: Int,
  standards: Standards,
) -> Estimate {
  claim if result.low.is_finite() { value.is_finite() }

  margin = z_score(standards.confidence) * standard_error
  Estimate {
    value,
    standard_error,
    low: value - margin,
    high: value + margin,
    draws,
    effective_draws,
  }
}

// Every answer is made here. `doubts` are the warnings that the estimate doesn't show by itself.
pub fn judge(
  estimate: Estimate,
  doubts: [Warning],
  may_have_missed_events: Bool,
  standards: Standards,
) -> Answer {
  proved require estimate.effective_draws <= estimate.draws

  claim identical(result.even_if_unreliable(), estimate)
  claim result.warnings().has(:too_few_draws)
    == (not has_enough_draws(estimate, standards) or doubts.has(:too_few_draws))
  claim result.warnings().has(:may_have_missed_events)
    == ((may_have_missed_events and has_enough_draws(estimate, standards))
      or doubts.has(:may_have_missed_events))
  claim every doubt in doubts { result.warnings().has(doubt) }
  claim (result is :reliable(_))
    == (has_enough_draws(estimate, standards)
      and doubts.is_empty()
      and not may_have_missed_events
      and estimate.low.is_finite()
      and estimate.high.is_finite())

  has_too_few =
    estimate.draws < standards.min_draws or estimate.effective_draws < effective_minimum(standards)

  var warnings = List<Warning>()
  if has_too_few { warnings.push(:too_few_draws) }
  warnings.extend(doubts)
  if not (estimate.low.is_finite() and estimate.high.is_finite()) { warnings.push(:overflow) }
  if may_have_missed_events and not has_too_few { warnings.push(:may_have_missed_events) }
  if warnings.is_empty() { :reliable(estimate) } else { :unreliable(estimate, warnings) }
}

pub fn Answer.even_if_unreliable(self) -> Estimate {
  match self {
    :reliable(estimate) | :unreliable(estimate, _) => estimate
  }
}

pub fn Answer.warnings(self) -> List<Warning> {
  match self {
    :reliable(_) => []
    :unreliable(_, warnings) => warnings
  }
}

pub Estimate is Shown {
  fn text(self) -> Text {
    if @exact is some(whole) { return "exactly {whole}" }
    if not (0.0 < @standard_error < F64.infinity()) { return "{@value}" }

    // Digits past the error's first two would be noise, but `to_fixed` only goes up to 100 places.
    needed = max(1.0 - @standard_error.log10().floor(), 0.0)
    places = needed.to_int(0, 100) else return "{@value} ({@low} to {@high})"
    "{@value.to_fixed(places)} ({@low.to_fixed(places)} to {@high.to_fixed(places)})"
  }
}

pub Answer is Shown {
  fn text(self) -> Text {
    match self {
      :reliable(estimate) => "{estimate}"
      :unreliable(estimate, warnings) => {
        reasons = warnings.map(warning => warning.reason).join(", ")
        "{estimate} [unreliable: {reasons}]"
      }
    }
  }
}

spec fn has_enough_draws(estimate: Estimate, standards: Standards) -> Bool {
  estimate.draws >= standards.min_draws
    and estimate.effective_draws >= (standards.min_effective_draws else standards.min_draws)
}

// Whether an answer is marked as having too few draws just when it should be, and then not for
// missed events too, and has no other warning that it doesn't deserve if nothing in it was sampled.
pub spec fn is_fairly_judged(answer: Answer, is_sampled: Bool, standards: Standards) -> Bool {
  estimate = answer.even_if_unreliable()
  has_enough = has_enough_draws(estimate, standards)
  fits = estimate.low.is_finite() and estimate.high.is_finite()

  min(1, estimate.draws) <= estimate.effective_draws <= estimate.draws
    and (answer is :unreliable(_, warnings) and warnings.has(:too_few_draws)) == not has_enough
    and (has_enough or not answer.warnings().has(:may_have_missed_events))
    and if not is_sampled {
      estimate.effective_draws == estimate.draws
        and (answer is :reliable(_)) == (has_enough and fits)
    }
}
