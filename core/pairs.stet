// How totals move together. A ratio's error can't be worked out from the errors of its two totals,
// since a draw that adds to both moves the ratio less than it moves either.

import bytes { Bytes }
import ./bundle { Subtotal, is_sampled }
import ./decisions { PairDraw, Thinning }
import ./event { Event }
import ./odds { Odds }
import ./quantity { Measure, Quantity }
import ./ratio_variance { RatioVariance }
import ./variance { Variance }

// Following every pair of labels would cost the square of the labels in a bundle, so a label is
// paired only with itself and with the denominators that were declared.
pub type Pairs {
  within_label: Map<Text, Within>,
  // For each denominator, the other labels that have been sampled together with it.
  by_denominator: Map<Text, Map<Text, Between>>,
}

// Each of a label's two measures, over its other one.
type Within { by_numerator: [RatioVariance; 2] = [RatioVariance.new(); 2] }

// Each measure of a numerator's label, over each measure of a denominator's.
type Between { by_measures: [[RatioVariance; 2]; 2] = [[RatioVariance.new(); 2]; 2] }

pub Pairs is Bytes
pub Within is Bytes
pub Between is Bytes

pub fn Pairs.new() -> Pairs { Pairs { within_label: Map(), by_denominator: Map() } }

pub fn Pairs.declare_denominator(edit self, label: Str) {
  if not @is_denominator(label) { @by_denominator[label] = Map() }
}

pub fn Pairs.is_denominator(self, label: Str) -> Bool { @by_denominator.has(label) }

// `subtotals` are those of `events`.
pub fn Pairs.add_bundle(edit self, events: [Event], subtotals: Map<Text, Subtotal>, odds: Odds) {
  claim every label: Text { @is_denominator(label) == (old self).is_denominator(label) }

  if not is_sampled(events, odds) { return }

  // A label that was certain to be kept adds to no variance. So for its ratios, this draw is like
  // one that has only the other label, and those need no pair.
  if odds.is_certain() {
    @add_draw(events, subtotals.filter((_, subtotal) => subtotal.count.is_sampled), odds)
  } else {
    @add_draw(events, subtotals, odds)
  }
}

// `subtotals` are those of the labels that were sampled in `events`.
fn Pairs.add_draw(edit self, events: [Event], subtotals: Map<Text, Subtotal>, odds: Odds) {
  claim every label: Text { @is_denominator(label) == (old self).is_denominator(label) }

  thinning = Thinning.of(events, odds, label => @is_denominator(label))
  for label, subtotal in subtotals {
    var within = PairDraw.of_decision(subtotal, subtotal, odds.unit_variance())
    thinning.add_within(label, edit within)
    @within_label.get_or_insert_by(label, () => Within {}).add_draw(within)

    edit numerators = @by_denominator.get(label) else continue
    for other_label, other in subtotals {
      if other_label == label { continue }
      var between = PairDraw.of_decision(other, subtotal, odds.unit_variance())
      thinning.add_between(other_label, label, edit between)
      numerators.get_or_insert_by(other_label, () => Between {}).add_draw(between)
    }
  }
}

fn Within.add_draw(edit self, draw: PairDraw) {
  for above in Measure.all {
    @by_numerator[Int(above)].add_draw(draw.at(above, above.other()))
  }
}

fn Between.add_draw(edit self, draw: PairDraw) {
  for above in Measure.all {
    for below in Measure.all {
      @by_measures[Int(above)][Int(below)].add_draw(draw.at(above, below))
    }
  }
}

// The same pairs as a single draw, for when one decision kept all of their bundles. It pairs every
// label with every denominator, even if no bundle had both. `totals` are those of all the bundles.
pub fn Pairs.as_one_draw(self, totals: Map<Text, Subtotal>, odds: Odds) -> Pairs {
  claim every label: Text { result.is_denominator(label) == @is_denominator(label) }

  var kept = Pairs.new()
  for label, total in totals {
    decision = PairDraw.of_decision(total, total, odds.unit_variance())
    kept.within_label[label] = @within_kept_by(decision, label, odds)
  }

  for denominator, _ in @by_denominator {
    edit numerators = kept.by_denominator.get_or_insert(denominator, Map())
    below = totals.get(denominator) else continue
    for label, above in totals {
      if label == denominator { continue }
      decision = PairDraw.of_decision(above, below, odds.unit_variance())
      numerators[label] = @between_kept_by(decision, label, denominator, odds)
    }
  }

  kept
}

// As in `Amount.kept_at`, what the earlier decisions add to the variance is scaled once.
fn Pairs.within_kept_by(self, decision: PairDraw, label: Str, odds: Odds) -> Within {
  var draw = copy decision
  for above in Measure.all {
    earlier = @within(label, above).spread
    draw.at(above, above.other()).merge(earlier.times(odds.scale()))
  }

  var kept = Within {}
  kept.add_draw(draw)
  kept
}

fn Pairs.between_kept_by(
  self,
  decision: PairDraw,
  numerator: Str,
  denominator: Str,
  odds: Odds,
) -> Between {
  paired = @between(numerator, denominator)
  var draw = copy decision
  for above in Measure.all {
    for below in Measure.all {
      var earlier = copy paired.by_measures[Int(above)][Int(below)].spread
      earlier.add_unpaired(
        @within(numerator, above).spread,
        @within(denominator, below.other()).spread,
      )
      draw.at(above, below).merge(earlier.times(odds.scale()))
    }
  }

  var kept = Between {}
  kept.add_draw(draw)
  kept
}

// A label stops being a denominator if either side recorded it without declaring it, since that
// side can't say which labels were sampled with it. The Maps' keys are the labels that each
// recorded.
pub fn Pairs.merge<T>(
  edit self,
  other: Pairs,
  recorded: Map<Text, T>,
  other_recorded: Map<Text, T>,
) {
  claim every label: Text {
    @is_denominator(label)
      == (((old self).is_denominator(label) or other.is_denominator(label))
        and ((old self).is_denominator(label) or not recorded.has(label))
        and (other.is_denominator(label) or not other_recorded.has(label)))
  }

  for label, within in other.within_label {
    @within_label.get_or_insert_by(label, () => Within {}).merge(within)
  }

  for label, _ in other_recorded {
    invariant every each: Text {
      @is_denominator(each)
        == ((old self).is_denominator(each)
          and (other.is_denominator(each) or not other_recorded.has(each) or _rest.has(each)))
    }

    if not other.is_denominator(label) { @by_denominator.swap_remove(label) }
  }

  spec before = self
  for denominator, theirs in other.by_denominator {
    invariant every each: Text {
      @is_denominator(each)
        == (before.is_denominator(each)
          or (other.is_denominator(each) and not recorded.has(each) and not _rest.has(each)))
    }

    if recorded.has(denominator) and not @is_denominator(denominator) { continue }

    edit ours = @by_denominator.get_or_insert(denominator, Map())
    for label, between in theirs {
      ours.get_or_insert_by(label, () => Between {}).merge(between)
    }
  }
}

fn Within.merge(edit self, other: Within) {
  for above in Measure.all {
    @by_numerator[Int(above)].merge(other.by_numerator[Int(above)])
  }
}

fn Between.merge(edit self, other: Between) {
  for above in Measure.all {
    for below in Measure.all {
      @by_measures[Int(above)][Int(below)].merge(other.by_measures[Int(above)][Int(below)])
    }
  }
}

// Whether it knows how the totals of these two labels move together.
pub fn Pairs.follows(self, numerator: Str, denominator: Str) -> Bool {
  numerator == denominator or @is_denominator(denominator)
}

// Returns the variance of numerator - ratio × denominator.
pub fn Pairs.variance(self, numerator: Quantity, denominator: Quantity, ratio: F64) -> Variance {
  require @follows(numerator.label(), denominator.label())

  if numerator == denominator { return Variance { total: 0.0, squares: 0.0 } }

  above = numerator.measure()
  below = denominator.measure()
  all_above = @within(numerator.label(), above)
  if numerator.label() == denominator.label() { return all_above.variance(ratio) }

  all_below = @within(denominator.label(), below.other())
  paired = @between(numerator.label(), denominator.label())
  paired.by_measures[Int(above)][Int(below)].variance_with_unpaired(all_above, all_below, ratio)
}

// A label has no entry until it has been sampled.
fn Pairs.within(self, label: Str, numerator: Measure) -> RatioVariance {
  within = @within_label.get(label) else return RatioVariance.new()
  within.by_numerator[Int(numerator)]
}

// Two labels have no entry until they have been sampled in the same draw.
fn Pairs.between(self, numerator: Str, denominator: Str) -> Between {
  @by_denominator[denominator].get(numerator) else Between {}
}
