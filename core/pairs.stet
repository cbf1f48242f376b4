// How totals move together. A ratio's error can't be worked out from the errors of its two totals,
// since a draw that adds to both moves the ratio less than it moves either.

import ./bundle { Subtotal }
import ./event { Event }
import ./odds { Odds }
import ./quantity { Measure, Quantity }
import ./spread { Spread }

// Following every pair of labels would cost the square of the labels in a bundle, so a label is
// paired only with itself and with the denominators that were declared.
pub type Pairs {
  within_label: Map<Text, Spreads>,
  // For each denominator, the other labels that have been sampled together with it.
  by_denominator: Map<Text, Map<Text, Spreads>>,
}

// One for each measure of a numerator's label, over each measure of a denominator's.
type Spreads { by_measures: [[Spread; 2]; 2] = [[Spread.new(); 2]; 2] }

pub fn Pairs.new() -> Pairs { Pairs { within_label: Map(), by_denominator: Map() } }

pub fn Pairs.declare_denominator(edit self, label: Str) {
  if not @is_denominator(label) { @by_denominator[label] = Map() }
}

pub fn Pairs.is_denominator(self, label: Str) -> Bool { @by_denominator.has(label) }

// `subtotals` are those of `events`.
pub fn Pairs.add_bundle(edit self, events: [Event], subtotals: Map<Text, Subtotal>, odds: Odds) {
  // These weights are the two terms of the variance in `Amount.kept_at`.
  if not odds.is_certain() { @add_decision(subtotals, odds.unit_variance()) }
  for event in events {
    if event.own_odds.is_certain() { continue }
    weight = odds.scale() * event.own_odds.unit_variance()
    @add_decision(Map.of(event.labels, label => (label, Subtotal.unscaled(event))), weight)
  }
}

// Adds what one decision of a sampler kept.
fn Pairs.add_decision(edit self, kept: Map<Text, Subtotal>, weight: F64) {
  for label, subtotal in kept {
    @within_label.get_or_insert(label, Spreads {}).add(subtotal, subtotal, weight)

    edit numerators = @by_denominator.get(label) else continue
    for other_label, other in kept {
      if other_label == label { continue }
      numerators.get_or_insert(other_label, Spreads {}).add(other, subtotal, weight)
    }
  }
}

fn Spreads.add(edit self, numerator: Subtotal, denominator: Subtotal, weight: F64) {
  for above in Measure.all {
    for below in Measure.all {
      draw =
        Spread.of_draw(numerator.amount(above).scaled(), denominator.amount(below).scaled(), weight)
      @by_measures[Int(above)][Int(below)].merge(draw)
    }
  }
}

// Whether it knows how the totals of these two labels move together.
pub fn Pairs.follows(self, numerator: Str, denominator: Str) -> Bool {
  numerator == denominator or @is_denominator(denominator)
}

pub fn Pairs.spread(self, numerator: Quantity, denominator: Quantity) -> Spread {
  require @follows(numerator.label(), denominator.label())

  above = numerator.measure()
  below = denominator.measure()
  all_above = pick(@within_label, numerator.label(), above, below)
  if numerator.label() == denominator.label() { return all_above }

  var spread = pick(@by_denominator[denominator.label()], numerator.label(), above, below)
  spread.add_unpaired(all_above, pick(@within_label, denominator.label(), above, below))
  spread
}

// A label has no entry until something with it has been sampled.
fn pick(by_label: Map<Text, Spreads>, label: Str, above: Measure, below: Measure) -> Spread {
  spreads = by_label.get(label) else return Spread.new()
  spreads.by_measures[Int(above)][Int(below)]
}
