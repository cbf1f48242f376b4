// Whether a total counts as sampled. It does if one of its recorded events was sampled, or if
// `may_have_dropped_events` says that others may have been dropped without a trace.
//
// That one rule is asked in two ways:
// - `total` asks it with the label's longest odds. This decides whether an answer is exact, which
//   draws it rests on, and its warnings.
// - `is_sampled_without_odds` asks it as if no odds had been declared. This only decides whether a
//   ratio's error is worked out or is zero, so that declaring odds can't change that error, even
//   if it has overflowed.
//
// They can only differ for a label with no sampled event. Uncertain odds make it sampled by the
// first alone. If it never arrived and other labels were sampled, certain odds leave it sampled by
// the second alone.

part of sampled

fn Tally.may_have_dropped_events(self, label: Str, longest_odds: Odds?) -> Bool {
  if @declared_sampled.has(label) { return true }
  if longest_odds is some(odds) { return not odds.is_certain() }

  // With nothing declared, only a label that never arrived is in doubt.
  @has_seen_sampling and not @by_label.has(label)
}

fn Tally.total(self, quantity: Quantity) -> Total {
  label = quantity.label()
  total = @stored(label, quantity.measure())
  if @may_have_dropped_events(label, @longest_odds.of(label)) { total.as_sampled() } else { total }
}

fn Tally.is_sampled_without_odds(self, quantity: Quantity) -> Bool {
  label = quantity.label()
  @stored(label, quantity.measure()).amount.is_sampled or @may_have_dropped_events(label, none)
}

// Returns the variance of numerator - ratio × denominator, or none if the ratio has no error.
fn Tally.variance_of_ratio(
  self,
  numerator: Quantity,
  denominator: Quantity,
  ratio: F64,
) -> Variance? {
  if @is_sampled_without_odds(numerator) or @is_sampled_without_odds(denominator) {
    @pairs.variance(numerator, denominator, ratio)
  } else {
    none
  }
}
