// Estimates counts, sums, averages and ratios from events that were kept at differing odds.
//
//     var tally = Tally.new()
//     tally.add(Event { labels: ["request"], value: :whole(512) }, Odds.one_in(1000))
//     tally.add(Event { labels: ["request", "failed"], value: :whole(80) }, Odds.certain())
//     requests = tally.count("request")

pub module

import ./core/answer { judge }
import ./core/bundle { is_sampled, subtotals_by_label }
import ./core/event as event_types
import ./core/odds as odds_types
import ./core/pairs { Pairs }
import ./core/quantity as quantity_types
import ./core/ratio { divide }
import ./core/standards as standards_types
import ./core/total { Total }

pub type Measure = quantity_types.Measure

pub type Odds = odds_types.Odds
pub type BadOdds = odds_types.BadOdds
pub type Event = event_types.Event
pub type Value = event_types.Value
pub type Quantity = quantity_types.Quantity
pub type Standards = standards_types.Standards
pub type Confidence = standards_types.Confidence
pub type MinDraws = standards_types.MinDraws
pub type HeavyShare = standards_types.HeavyShare
pub type Answer = answer.Answer
pub type Estimate = answer.Estimate
pub type Warning = answer.Warning

// Running totals for each label. It keeps no events, so its size depends only on the labels.
pub type Tally {
  pub readonly standards: Standards,
  by_label: Map<Text, LabelTotals> = Map(),
  pairs: Pairs = Pairs.new(),
  declared_sampled: Set<Text> = Set(),
  has_seen_sampling: Bool = false,
}

type LabelTotals { count: Total = Total.new(), sum: Total = Total.new() }

// The event at this position in its bundle has a value that's infinite or not a number.
pub data NotFinite { position: Int }

NotFinite is Shown {
  fn text(self) -> Text { "the value of event {@position} isn't a finite number" }
}

// This label is needed as a denominator, and wasn't declared as one before its events arrived.
pub data Undeclared { label: Text }

Undeclared is Shown {
  fn text(self) -> Text {
    "{@label} has to be declared as a denominator before its first event"
  }
}

pub fn Tally.new(standards: Standards = Standards {}) -> Tally { Tally { standards } }

// Lets `ratio` divide other labels' totals by this label's. It has to come before the label's first
// event, since a ratio's error depends on which labels were sampled together. It can be repeated.
pub fn Tally.declare_denominator(edit self, label: Str) fails Undeclared {
  if @is_too_late_to_declare(label) { fail Undeclared { label } }
  @pairs.declare_denominator(label)
}

fn Tally.is_too_late_to_declare(self, label: Str) -> Bool {
  @by_label.has(label) and not @pairs.is_denominator(label)
}

// Says that some of this label's events are sampled. Without it, a quiet spell in which all of
// those were dropped would look like an exact total of the ones that are always kept.
pub fn Tally.declare_sampled(edit self, label: Str) { @declared_sampled.add(label) }

// Records an event that was kept by itself.
pub fn Tally.add(edit self, take event: Event, odds: Odds) fails NotFinite {
  @add_bundle([event], odds)
}

// Records events that one decision kept together, such as the spans of a trace. Pass them all in
// one call, since each call counts as a separate draw.
pub fn Tally.add_bundle(edit self, events: [Event], odds: Odds) fails NotFinite {
  if events.find_where(event => not event.value.to_float().is_finite()) is some(position) {
    fail NotFinite { position }
  }

  if is_sampled(events, odds) { @has_seen_sampling = true }
  subtotals = subtotals_by_label(events)
  @pairs.add_bundle(events, subtotals, odds)
  for label, subtotal in subtotals {
    edit totals = @by_label.get_or_insert(label, LabelTotals {})
    totals.count.add_draw(subtotal.count.kept_at(odds))
    totals.sum.add_draw(subtotal.sum.kept_at(odds))
  }
}

// Returns the labels in the order that they first arrived.
pub fn Tally.labels(self) -> List<Text> { @by_label.keys() }

// Estimates how many events had this label, including those that were dropped.
pub fn Tally.count(self, label: Str) -> Answer {
  total = @total(:count(label))
  estimate = total.estimate(@standards)

  // There can't have been fewer events than were recorded.
  low = max(estimate.low, total.amount.recorded)
  judge(Estimate { ..estimate, low }, total.doubts(@standards), @standards)
}

// Estimates the sum of the values of the events that had this label.
pub fn Tally.sum(self, label: Str) -> Answer {
  total = @total(:sum(label))
  judge(total.estimate(@standards), total.doubts(@standards), @standards)
}

// Estimates the mean value of the events that had this label. Returns none if none were recorded.
pub fn Tally.average(self, label: Str) -> Answer? { @quotient(:sum(label), :count(label)) }

// Estimates one total over another, as in `ratio(:count("failed"), :count("request"))`. If their
// labels differ, the denominator's has to have been declared. Returns none if its total is zero.
pub fn Tally.ratio(self, numerator: Quantity, denominator: Quantity) -> Answer? fails Undeclared {
  if not @pairs.follows(numerator.label(), denominator.label()) {
    fail Undeclared { label: denominator.label() }
  }

  @quotient(numerator, denominator)
}

fn Tally.quotient(self, numerator: Quantity, denominator: Quantity) -> Answer? {
  divide(@total(numerator), @total(denominator), @pairs.spread(numerator, denominator), @standards)
}

fn Tally.total(self, quantity: Quantity) -> Total {
  totals = @by_label.get(quantity.label()) else LabelTotals {}
  total = match quantity.measure() {
    :count => totals.count
    :sum => totals.sum
  }

  if @may_have_lost_events(quantity.label()) { total.as_sampled() } else { total }
}

// A dropped event leaves no trace, so a label can be sampled though none of its events show it.
fn Tally.may_have_lost_events(self, label: Str) -> Bool {
  @declared_sampled.has(label) or (@has_seen_sampling and not @by_label.has(label))
}
