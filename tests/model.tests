// Compares the package with the textbook estimator, which keeps every event and visits every pair
// of them. That is a different formula for the variance than the one that the package uses.

import sampled { Estimate, Event, Odds, Quantity, Tally }

type Label = a | b | c
type OneIn = Int where 1 <= it <= 4
data Row { labels: List<Label>, halves: i8, one_in: OneIn }
data Bundle { rows: List<Row>, one_in: OneIn }
data Question { label: Label, is_sum: Bool }

fn tally_of(bundles: [Bundle]) -> Tally {
  var tally = Tally.new()
  for label in Label.all { tally.declare_denominator(label.name) }
  for bundle in bundles {
    tally.add_bundle(bundle.rows.map(event_of), Odds.one_in(bundle.one_in))
  }

  tally
}

fn event_of(row: Row) -> Event {
  Event {
    labels: row.labels.map(label => "{label.name}"),
    value: :real(F64(row.halves) / 2.0),
    own_odds: Odds.one_in(row.one_in),
  }
}

fn Question.quantity(self) -> Quantity {
  if @is_sum { :sum(@label.name) } else { :count(@label.name) }
}

fn Question.of(self, row: Row) -> F64 {
  if not row.labels.has(@label) { 0.0 } else if @is_sum { F64(row.halves) / 2.0 } else { 1.0 }
}

fn model_total(bundles: [Bundle], question: Question) -> F64 {
  bundles.sum(bundle => bundle.rows.sum(row => question.of(row) * F64(bundle.one_in * row.one_in)))
}

// The sum over pairs of (1 / (p_i × p_j) - 1 / p_ij) × y_i × y_j, where p_ij is the chance that
// both are kept. A pair from different bundles adds nothing.
fn model_variance(bundles: [Bundle], value: fn(Row) -> F64) -> F64 {
  var variance = 0.0
  for bundle in bundles {
    for i, first in bundle.rows {
      for j, second in bundle.rows {
        if_independent = bundle.one_in * first.one_in * bundle.one_in * second.one_in
        both = bundle.one_in * first.one_in * (if i == j { 1 } else { second.one_in })
        variance += F64(if_independent - both) * value(first) * value(second)
      }
    }
  }

  variance
}

fn expect_matches(estimate: Estimate, value: F64, variance: F64) {
  expect estimate.value == value
  expect (estimate.standard_error.powi(2) - variance).abs() <= 1e-9 * variance + 1e-15
}

test "counts and sums match the model" (bundles: List<Bundle>, question: Question) {
  tally = tally_of(bundles)
  label = question.label.name
  answer = if question.is_sum { tally.sum(label) } else { tally.count(label) }
  variance = model_variance(bundles, row => question.of(row))
  expect_matches(answer.even_if_unreliable(), model_total(bundles, question), variance)
}

test "ratios match the model" (bundles: List<Bundle>, above: Question, below: Question) {
  found = tally_of(bundles).ratio(above.quantity(), below.quantity())
  denominator = model_total(bundles, below)
  expect (found is none) == (denominator == 0.0)
  answer = found else return

  ratio = model_total(bundles, above) / denominator
  variance = model_variance(bundles, row => (above.of(row) - ratio * below.of(row)) / denominator)
  expect_matches(answer.even_if_unreliable(), ratio, variance)
}

test "a count rests on its sampled bundles, or on all of them if none was sampled" (
  bundles: List<Bundle>,
) {
  labeled = bundles.count(bundle => bundle.rows.any(row => row.labels.has(:a)))
  uncertain = bundles.count(bundle => {
    bundle.rows.any(row => row.labels.has(:a) and bundle.one_in * row.one_in > 1)
  })

  draws = tally_of(bundles).count("a").even_if_unreliable().draws
  expect draws == if uncertain > 0 { uncertain } else { labeled }
}
