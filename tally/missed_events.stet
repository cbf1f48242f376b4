// The rule for the warning `:may_have_missed_events`. Every event at a label's longest odds may
// have been dropped, so this imagines one, and asks whether the answer would still have enough
// effective draws. The imagined event changes no number in the answer.

part of sampled

// A label's sum and average go by its count, since a missed event could have any value.
fn Tally.count_may_have_missed_events(self, label: Str) -> Bool {
  @missed_event_leaves_too_few(label, 1.0, @stored(label, :count).variance())
}

// A ratio goes by the counts of both its labels. If it divides one of those by the other, it goes
// by its own error too.
fn Tally.ratio_may_have_missed_events(
  self,
  numerator: Quantity,
  denominator: Quantity,
  ratio: F64,
) -> Bool {
  if @count_may_have_missed_events(numerator.label()) { return true }
  if @count_may_have_missed_events(denominator.label()) { return true }

  :count(above) = numerator else return false
  :count(below) = denominator else return false
  if above == below { return false }

  // An event with only one of the labels moves numerator - ratio × denominator by 1 or by -ratio.
  variance = @pairs.variance(numerator, denominator, ratio)
  @missed_event_leaves_too_few(above, 1.0, variance)
    or @missed_event_leaves_too_few(below, -ratio, variance)
}

// Whether an event of this size, at the label's longest odds, would leave `variance` with too few
// effective draws. None is imagined unless those odds are declared and aren't certain.
fn Tally.missed_event_leaves_too_few(self, label: Str, size: F64, variance: Variance) -> Bool {
  odds = @longest_odds.of(label) else return false
  if odds.is_certain() { return false }

  minimum = standards_types.effective_minimum(@standards)
  added = variance_term(odds.unit_variance(), size, size)
  variance.with_draw(added).effective_draws(at_most: minimum) < minimum
}
