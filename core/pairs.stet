// How totals move together. A ratio's error can't be worked out from the errors of its two totals,
// since a draw that adds to both moves the ratio less than it moves either.

import bytes { Bytes }
import ./bundle { Subtotal, is_sampled }
import ./decisions { PairDraw, Thinning }
import ./event { Event }
import ./odds { Odds }
import ./pair_variances { Between, PairVariances, Within }
import ./quantity { Quantity }
import ./variance { Variance }

// Following every pair of labels would cost the square of the labels in a bundle, so a label is
// paired only with itself and with the denominators that were declared.
pub type Pairs {
  within_label: Map<Text, Within>,
  // For each denominator, the other labels that have been sampled together with it.
  by_denominator: Map<Text, Map<Text, Between>>,
}

pub Pairs is Bytes

pub fn Pairs.new() -> Pairs { Pairs { within_label: Map(), by_denominator: Map() } }

pub fn Pairs.declare_denominator(edit self, label: Str) {
  if not @is_denominator(label) { @by_denominator[label] = Map() }
}

// Drops all that was paired with this label as a denominator.
pub fn Pairs.forget_denominator(edit self, label: Str) { @by_denominator.swap_remove(label) }

pub fn Pairs.is_denominator(self, label: Str) -> Bool { @by_denominator.has(label) }

// `subtotals` are those of `events`.
pub fn Pairs.add_bundle(edit self, events: [Event], subtotals: Map<Text, Subtotal>, odds: Odds) {
  claim every label: Text { @is_denominator(label) == (old self).is_denominator(label) }

  if not is_sampled(events, odds) { return }

  // A label that was certain to be kept adds to no variance. So for its ratios, this draw is like
  // one that has only the other label, and those need no pair.
  if odds.is_certain() {
    @add_draw(events, subtotals.filter((_, subtotal) => subtotal.count.is_sampled), odds)
  } else {
    @add_draw(events, subtotals, odds)
  }
}

// `subtotals` are those of the labels that were sampled in `events`.
fn Pairs.add_draw(edit self, events: [Event], subtotals: Map<Text, Subtotal>, odds: Odds) {
  claim every label: Text { @is_denominator(label) == (old self).is_denominator(label) }

  thinning = Thinning.of(events, odds, label => @is_denominator(label))
  for label, subtotal in subtotals {
    var within = PairDraw.of_decision(subtotal, subtotal, odds.unit_variance())
    thinning.add_within(label, edit within)
    @within_label.get_or_insert_by(label, Within.new).add_draw(within)

    edit numerators = @by_denominator.get(label) else continue
    for other_label, other in subtotals {
      if other_label == label { continue }
      var between = PairDraw.of_decision(other, subtotal, odds.unit_variance())
      thinning.add_between(other_label, label, edit between)
      numerators.get_or_insert_by(other_label, Between.new).add_draw(between)
    }
  }
}

// The same pairs as a single draw, for when one decision kept all of their draws. It pairs every
// label with every denominator, even if no draw had both. `totals` are those of all the draws.
pub fn Pairs.as_one_draw(self, totals: Map<Text, Subtotal>, odds: Odds) -> Pairs {
  claim every label: Text { result.is_denominator(label) == @is_denominator(label) }

  var kept = Pairs.new()
  for label, total in totals {
    decision = PairDraw.of_decision(total, total, odds.unit_variance())
    earlier = @within(label)
    kept.within_label[label] =
      Within.of_kept_tally(decision, odds, (above, below) => earlier.at(above, below).spread)
  }

  for denominator, _ in @by_denominator {
    edit numerators = kept.by_denominator.get_or_insert(denominator, Map())
    denominator_total = totals.get(denominator) else continue
    for label, total in totals {
      if label == denominator { continue }
      decision = PairDraw.of_decision(total, denominator_total, odds.unit_variance())
      paired = @between(label, denominator)
      all_above = @within(label)
      all_below = @within(denominator)
      numerators[label] = Between.of_kept_tally(decision, odds, (above, below) => {
        var earlier = copy paired.at(above, below).spread
        earlier.add_unpaired(
          all_above.as_numerator(above).spread,
          all_below.as_denominator(below).spread,
        )
        earlier
      })
    }
  }

  kept
}

// Adds all of another's draws. The other's denominators become this one's too, except for those
// that `has_recorded` says are too late to declare here.
pub fn Pairs.merge(edit self, other: Pairs, has_recorded: fn(Str) -> Bool) {
  claim every label: Text {
    @is_denominator(label)
      == ((old self).is_denominator(label)
        or (other.is_denominator(label) and not has_recorded(label)))
  }

  for label, within in other.within_label {
    @within_label.get_or_insert_by(label, Within.new).merge(within)
  }

  for denominator, theirs in other.by_denominator {
    invariant every each: Text {
      @is_denominator(each)
        == ((old self).is_denominator(each)
          or (other.is_denominator(each) and not has_recorded(each) and not _rest.has(each)))
    }

    if has_recorded(denominator) and not @is_denominator(denominator) { continue }

    edit ours = @by_denominator.get_or_insert(denominator, Map())
    for label, between in theirs { ours.get_or_insert_by(label, Between.new).merge(between) }
  }
}

// Whether it knows how the totals of these two labels move together.
pub fn Pairs.follows(self, numerator: Str, denominator: Str) -> Bool {
  numerator == denominator or @is_denominator(denominator)
}

// Returns the variance of numerator - ratio × denominator.
pub fn Pairs.variance(self, numerator: Quantity, denominator: Quantity, ratio: F64) -> Variance {
  require @follows(numerator.label(), denominator.label())

  if numerator == denominator { return Variance { total: 0.0, squares: 0.0 } }

  (above, below) = (numerator.measure(), denominator.measure())
  all_above = @within(numerator.label())
  if numerator.label() == denominator.label() { return all_above.at(above, below).variance(ratio) }

  all_below = @within(denominator.label())
  paired = @between(numerator.label(), denominator.label())
  paired.at(above, below)
    .variance_with_unpaired(all_above.as_numerator(above), all_below.as_denominator(below), ratio)
}

// A label has no entry until it has been sampled.
fn Pairs.within(self, label: Str) -> Within { @within_label.get(label) else Within.new() }

// Two labels have no entry until they have been sampled in the same draw.
fn Pairs.between(self, numerator: Str, denominator: Str) -> Between {
  @by_denominator[denominator].get(numerator) else Between.new()
}
