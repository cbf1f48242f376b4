// The decisions that samplers made about one bundle: to keep it, and to keep each event that had
// odds of its own. Between them they're one draw.

import ./bundle { Subtotal }
import ./event { Event }
import ./odds { Odds }
import ./quantity { Measure, each_ratio }
import ./spread { Spread }

// What one draw adds to the ratios of a pair of labels: a Spread for each measure of the
// numerator's label, over each measure of the denominator's.
pub type PairDraw { by_measures: [[Spread; 2]; 2] = [[Spread.new(); 2]; 2] }

// What one decision kept of two labels.
pub inline fn PairDraw.of_decision(
  numerator: Subtotal,
  denominator: Subtotal,
  weight: F64,
) -> PairDraw {
  (y_count, y_sum) = (numerator.count.scaled(), numerator.sum.scaled())
  (x_count, x_sum) = (denominator.count.scaled(), denominator.sum.scaled())
  PairDraw {
    by_measures: [
      [Spread.of_draw(y_count, x_count, weight), Spread.of_draw(y_count, x_sum, weight)],
      [Spread.of_draw(y_sum, x_count, weight), Spread.of_draw(y_sum, x_sum, weight)],
    ],
  }
}

pub fn PairDraw.at(self, above: Measure, below: Measure) -> edit Spread {
  @by_measures[Int(above)][Int(below)]
}

fn PairDraw.merge(edit self, other: PairDraw) {
  each_ratio((above, below) => @at(above, below).merge(other.at(above, below)))
}

// The decisions that were about single events of a bundle. Most bundles have none, so its methods
// test for that first.
pub type Thinning { by_label: Map<Str, Thinned> = Map() }

// The thinned events that have one label.
data Thinned {
  all: PairDraw = PairDraw {},
  // If the label is a denominator, those of them that have each other label.
  with_label: Map<Text, PairDraw> = Map(),
}

pub fn Thinning.of(events: [Event], odds: Odds, is_denominator: fn(Str) -> Bool) -> Thinning {
  var thinning = Thinning {}
  for event in events {
    if event.own_odds.is_certain() { continue }

    // This weight is the first term of the variance in `Amount.kept_at`.
    kept = Subtotal.unscaled(event)
    decision = PairDraw.of_decision(kept, kept, odds.scale() * event.own_odds.unit_variance())
    labels = Set.of(event.labels.map(label => label[..]))
    for label in labels {
      edit thinned = thinning.by_label.get_or_insert(label, Thinned {})
      thinned.all.merge(decision)
      if not is_denominator(label) { continue }

      for other in labels {
        if other != label {
          thinned.with_label.get_or_insert(other, PairDraw {}).merge(decision)
        }
      }
    }
  }

  thinning
}

// Adds the thinned events that have this label to the decision about their bundle.
pub fn Thinning.add_within(self, label: Str, edit draw: PairDraw) {
  if @by_label.is_empty() { return }
  if @by_label.get(label) is some(thinned) { draw.merge(thinned.all) }
}

// The same, for the thinned events that have either of two labels.
pub fn Thinning.add_between(self, numerator: Str, denominator: Str, edit draw: PairDraw) {
  if @by_label.is_empty() { return }

  var all_above = PairDraw {}, all_below = PairDraw {}, paired = PairDraw {}
  if @by_label.get(numerator) is some(thinned) { all_above = thinned.all }
  if @by_label.get(denominator) is some(thinned) {
    all_below = thinned.all
    if thinned.with_label.get(numerator) is some(both) { paired = both }
  }

  each_ratio((above, below) => {
    paired.at(above, below).add_unpaired(all_above.at(above, below), all_below.at(above, below))
  })

  draw.merge(paired)
}
