// How totals move together. A ratio's error can't be worked out from the errors of its two totals,
// since a draw that adds to both moves the ratio less than it moves either.

import ./bundle { Measure, Subtotal, subtotals_by_label }
import ./event { Event }
import ./odds { Odds }
import ./spread { Spread }

// Only what was sampled has an entry.
pub type Pairs { within_label: Map<Text, Spreads> }

// One for each measure of a numerator's label, over each measure of a denominator's.
type Spreads { by_measures: [[Spread; 2]; 2] = [[Spread.new(); 2]; 2] }

pub fn Pairs.new() -> Pairs { Pairs { within_label: Map() } }

// `subtotals` are those of `events`.
pub fn Pairs.add_bundle(edit self, events: [Event], subtotals: Map<Text, Subtotal>, odds: Odds) {
  // These weights are the two terms of the variance in `Amount.kept_at`.
  if not odds.is_certain() { @add_decision(subtotals, odds.unit_variance()) }
  for at, event in events {
    if event.own_odds.is_certain() { continue }
    weight = odds.scale() * event.own_odds.unit_variance()
    @add_decision(subtotals_by_label(events[at..at + 1]), weight)
  }
}

// Adds what one decision of a sampler kept.
fn Pairs.add_decision(edit self, kept: Map<Text, Subtotal>, weight: F64) {
  for label, subtotal in kept {
    @within_label.get_or_insert(label, Spreads {}).add(subtotal, subtotal, weight)
  }
}

fn Spreads.add(edit self, numerator: Subtotal, denominator: Subtotal, weight: F64) {
  for above in Measure.all {
    for below in Measure.all {
      draw = Spread.of_draw(numerator.scaled(above), denominator.scaled(below), weight)
      @by_measures[Int(above)][Int(below)].merge(draw)
    }
  }
}

pub fn Pairs.spread(self, label: Str, above: Measure, below: Measure) -> Spread {
  spreads = @within_label.get(label) else Spreads {}
  spreads.by_measures[Int(above)][Int(below)]
}
