// The decisions that samplers made about one bundle: to keep it, and to keep each event that had
// odds of its own. Between them they're one draw.

import ./bundle { Subtotal }
import ./event { Event }
import ./odds { Odds }
import ./quantity { Measure }
import ./spread { Spread }

// One for each measure of a numerator's label, over each measure of a denominator's.
pub type Spreads { by_measures: [[Spread; 2]; 2] = [[Spread.new(); 2]; 2] }

// What one decision kept of two labels.
pub inline fn Spreads.of_decision(
  numerator: Subtotal,
  denominator: Subtotal,
  weight: F64,
) -> Spreads {
  (y_count, y_sum) = (numerator.count.scaled(), numerator.sum.scaled())
  (x_count, x_sum) = (denominator.count.scaled(), denominator.sum.scaled())
  Spreads {
    by_measures: [
      [Spread.of_draw(y_count, x_count, weight), Spread.of_draw(y_count, x_sum, weight)],
      [Spread.of_draw(y_sum, x_count, weight), Spread.of_draw(y_sum, x_sum, weight)],
    ],
  }
}

pub fn Spreads.at(self, above: Measure, below: Measure) -> edit Spread {
  @by_measures[Int(above)][Int(below)]
}

fn Spreads.merge(edit self, other: Spreads) {
  for above in Measure.all {
    for below in Measure.all { @at(above, below).merge(other.at(above, below)) }
  }
}

// The decisions that were about single events of a bundle.
pub type Thinning {
  within_label: Map<Text, Spreads> = Map(),
  // For each denominator, the other labels that were on a thinned event with it.
  by_denominator: Map<Text, Map<Text, Spreads>> = Map(),
}

pub fn Thinning.of(events: [Event], odds: Odds, is_denominator: fn(Str) -> Bool) -> Thinning {
  var thinning = Thinning {}
  for event in events {
    if event.own_odds.is_certain() { continue }

    // This weight is the first term of the variance in `Amount.kept_at`.
    kept = Subtotal.unscaled(event)
    spreads = Spreads.of_decision(kept, kept, odds.scale() * event.own_odds.unit_variance())
    labels = Set.of(event.labels)
    for label in labels {
      thinning.within_label.get_or_insert(label, Spreads {}).merge(spreads)
      if not is_denominator(label) { continue }

      edit numerators = thinning.by_denominator.get_or_insert(label, Map())
      for other in labels {
        if other != label { numerators.get_or_insert(other, Spreads {}).merge(spreads) }
      }
    }
  }

  thinning
}

// Adds the thinned events that have this label to the decision about their bundle.
pub fn Thinning.add_within(self, label: Str, edit draw: Spreads) {
  if @within_label.get(label) is some(spreads) { draw.merge(spreads) }
}

// The same, for the thinned events that have either of two labels.
pub fn Thinning.add_between(self, numerator: Str, denominator: Str, edit draw: Spreads) {
  if @within_label.is_empty() { return }

  all_above = @within_label.get(numerator) else Spreads {}
  all_below = @within_label.get(denominator) else Spreads {}
  var spreads = @by_denominator.get(denominator)?.get(numerator) else Spreads {}
  for above in Measure.all {
    for below in Measure.all {
      spreads.at(above, below).add_unpaired(all_above.at(above, below), all_below.at(above, below))
    }
  }

  draw.merge(spreads)
}
