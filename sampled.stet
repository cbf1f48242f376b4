// Estimates counts, sums, averages and ratios from events that were kept at differing odds.
//
//     var tally = Tally.new()
//     tally.add(Event { labels: ["request"], value: :whole(512) }, Odds.one_in(1000))
//     tally.add(Event { labels: ["request", "failed"], value: :whole(80) }, Odds.certain())
//     requests = tally.count("request")

pub module

part tally/definitions, tally/merging, tally/missed_events, tally/sampling

import bytes { Bytes }
import ./core/answer { is_fairly_judged, judge }
import ./core/bundle { Subtotal, is_sampled, subtotals_by_label }
import ./core/envelope
import ./core/event as event_types
import ./core/longest_odds { LongestOdds }
import ./core/meaning {
  has_label, is_whole_and_unthinned, may_add_error, must_add_error, samples_label, whole_total,
}
import ./core/odds as odds_types
import ./core/pairs { Pairs }
import ./core/quantity as quantity_types
import ./core/ratio { divide }
import ./core/standards as standards_types
import ./core/total { Total }
import ./core/variance { Variance, variance_term }

pub type Measure = quantity_types.Measure

pub type Odds = odds_types.Odds
pub type BadOdds = odds_types.BadOdds
pub type Event = event_types.Event
pub type Value = event_types.Value
pub type Quantity = quantity_types.Quantity
pub type Standards = standards_types.Standards
pub type Confidence = standards_types.Confidence
pub type MinDraws = standards_types.MinDraws
pub type HeavyShare = standards_types.HeavyShare
pub type Answer = answer.Answer
pub type Estimate = answer.Estimate
pub type Warning = answer.Warning
pub type BadBytes = envelope.BadBytes

// Running totals for each label. It keeps no events, so its size depends only on the labels.
pub type Tally {
  pub readonly standards: Standards,
  by_label: Map<Text, LabelTotals> = Map(),
  pairs: Pairs = Pairs.new(),
  longest_odds: LongestOdds = LongestOdds.new(),
  pub readonly declared_sampled: Set<Text> = Set(),
  pub readonly has_seen_sampling: Bool = false,
}

type LabelTotals { count: Total = Total.new(), sum: Total = Total.new() }

// These are private, so that callers can only get bytes that have a version and a checksum. If any
// type in a Tally changes, so must the version in core/envelope.stet.
Tally is Bytes
LabelTotals is Bytes

// The event at this position in its bundle has a value that's infinite or not a number.
pub data NotFinite { position: Int }

NotFinite is Shown {
  fn text(self) -> Text { "the value of event {@position} isn't a finite number" }
}

// This label is needed as a denominator, and wasn't declared as one before its events arrived.
pub data Undeclared { label: Text }

Undeclared is Shown {
  fn text(self) -> Text {
    "{@label} has to be declared as a denominator before its first event"
  }
}

// After a merge, this label's number of draws wouldn't fit in an Int, or its exact total in an
// i128.
pub data TooLarge { label: Text }

TooLarge is Shown {
  fn text(self) -> Text {
    "{@label} would have too many draws, or too large an exact total"
  }
}

pub fn Tally.new(standards: Standards = Standards {}) -> Tally { Tally { standards } }

// Lets `ratio` divide other labels' totals by this label's. It has to come before the label's first
// event, since a ratio's error depends on which labels were sampled together. It can be repeated.
pub fn Tally.declare_denominator(edit self, label: Str) fails Undeclared {
  claim if fails { identical(self, old self) }

  if @is_too_late_to_declare(label) { fail Undeclared { label } }
  @pairs.declare_denominator(label)
}

fn Tally.is_too_late_to_declare(self, label: Str) -> Bool {
  @by_label.has(label) and not @pairs.is_denominator(label)
}

// Says that some of this label's events are sampled. Without it, a quiet spell in which all of
// those were dropped would look like an exact total of the ones that are always kept.
pub fn Tally.declare_sampled(edit self, label: Str) { @declared_sampled.add(label) }

// Gives the longest odds at which this label's events are kept, over all stages. Certain odds say
// that it's always kept. This can come at any time. If it's repeated, the longer odds stand.
pub fn Tally.declare_longest_odds(edit self, label: Str, odds: Odds) {
  @longest_odds.declare(label, odds)
}

// The same, for every label that has no longest odds of its own, including those not yet seen.
pub fn Tally.declare_default_longest_odds(edit self, odds: Odds) {
  @longest_odds.declare_default(odds)
}

// Records an event that was kept by itself.
pub fn Tally.add(edit self, take event: Event, odds: Odds) fails NotFinite {
  claim if fails { identical(self, old self) }
  claim fails == not (old event).value.is_finite()
  claim every label: Text { @is_denominator(label) == (old self).is_denominator(label) }
  claim if succeeds {
    @has_seen_sampling == (old @has_seen_sampling or is_sampled([old event], odds))
  }

  claim if succeeds {
    every label: Text {
      @has_added_bundle(old self, [old event], odds, label, :count)
        and @has_added_bundle(old self, [old event], odds, label, :sum)
    }
  }

  @add_bundle([event], odds)
}

// Records events that one decision kept together, such as the spans of a trace. Pass them all in
// one call, since each call counts as a separate draw.
pub fn Tally.add_bundle(edit self, events: [Event], odds: Odds) fails NotFinite {
  claim fails == events.any(event => event.value is :real(number) and not number.is_finite())
  claim every label: Text { @is_denominator(label) == (old self).is_denominator(label) }
  claim if fails { identical(self, old self) }
  claim if succeeds {
    @has_seen_sampling == (old @has_seen_sampling or is_sampled(events, odds))
  }

  claim if succeeds {
    every label: Text {
      @has_added_bundle(old self, events, odds, label, :count)
        and @has_added_bundle(old self, events, odds, label, :sum)
    }
  }

  if events.find_where(event => not event.value.is_finite()) is some(position) {
    fail NotFinite { position }
  }

  if is_sampled(events, odds) { @has_seen_sampling = true }
  subtotals = subtotals_by_label(events)
  @pairs.add_bundle(events, subtotals, odds)
  for label, subtotal in subtotals {
    invariant every other: Text {
      if subtotals.has(other) and not _rest.has(other) {
        @has_added_bundle(old self, events, odds, other, :count)
          and @has_added_bundle(old self, events, odds, other, :sum)
      } else {
        identical(@by_label.get(other), (old @by_label).get(other))
      }
    }

    edit totals = @by_label.get_or_insert_by(label, () => LabelTotals {})
    totals.count.add_draw(subtotal.count.kept_at(odds))
    totals.sum.add_draw(subtotal.sum.kept_at(odds))
  }
}

// Takes in all of another tally's events and declarations, and keeps its own standards. The two
// have to cover separate decisions to keep events, which it can't check.
//
// `odds` are those at which the other tally was kept. If they aren't certain, its totals are scaled
// up, its longest odds are lengthened, and all of it counts as one draw, as a bundle does.
pub fn Tally.merge(edit self, other: Tally, odds: Odds = Odds.certain()) fails TooLarge {
  claim succeeds == every label: Text {
    (old self).fits_with(other, odds, label, :count)
      and (old self).fits_with(other, odds, label, :sum)
  }

  claim if fails { identical(self, old self) }
  claim identical(@standards, old @standards)
  claim if succeeds {
    @has_seen_sampling
      == (old @has_seen_sampling or other.has_seen_sampling or not odds.is_certain())
  }

  claim if succeeds {
    every label: Text { @has_declarations_of(old self, other, odds, label) }
  }

  claim if succeeds {
    every label: Text {
      @has_merged(old self, other, odds, label, :count)
        and @has_merged(old self, other, odds, label, :sum)
    }
  }

  if odds.is_certain() { @take_in(other) } else { @take_in(other.as_one_draw(odds)) }
}

// Returns bytes from which `load` makes the very same tally, in any process.
pub fn Tally.save(self) -> List<u8> {
  claim @is_saved_as(result)

  envelope.wrap(bytes.encode(self))
}

// Reads what `save` returned. It notices damage, but not a forgery.
pub fn Tally.load(saved: [u8]) -> Tally fails BadBytes {
  claim never panics
  claim every tally: Tally {
    if tally.is_saved_as(saved) { succeeds and bytes.is_copy(result, tally) }
  }

  bytes.try_decode<Tally>(envelope.unwrap(saved)) else fail :not_a_tally
}

// Returns the labels in the order that they first arrived.
pub fn Tally.labels(self) -> List<Text> { @by_label.keys() }

// Estimates how many events had this label, including those that were dropped.
pub fn Tally.count(self, label: Str) -> Answer {
  claim @has_judged(result, :count(label), :count(label))

  total = @total(:count(label))
  estimate = total.estimate(@standards)

  // There can't have been fewer events than were recorded.
  low = if total.amount.is_sampled {
    max(estimate.low, total.amount.recorded())
  } else {
    estimate.low
  }

  judge(
    Estimate { ..estimate, low },
    total.doubts(@standards),
    @count_may_have_missed_events(label),
    @standards,
  )
}

// Estimates the sum of the values of the events that had this label.
pub fn Tally.sum(self, label: Str) -> Answer {
  claim @has_judged(result, :sum(label), :sum(label))

  total = @total(:sum(label))
  judge(
    total.estimate(@standards),
    total.doubts(@standards),
    @count_may_have_missed_events(label),
    @standards,
  )
}

// Estimates the mean value of the events that had this label. Returns none if none were recorded.
pub fn Tally.average(self, label: Str) -> Answer? { @quotient(:sum(label), :count(label)) }

// Estimates one total over another, as in `ratio(:count("failed"), :count("request"))`. If their
// labels differ, the denominator's has to have been declared. Returns none if its total is zero.
pub fn Tally.ratio(self, numerator: Quantity, denominator: Quantity) -> Answer? fails Undeclared {
  if not @pairs.follows(numerator.label(), denominator.label()) {
    fail Undeclared { label: denominator.label() }
  }

  @quotient(numerator, denominator)
}

fn Tally.quotient(self, numerator: Quantity, denominator: Quantity) -> Answer? {
  claim if result is some(found) { @has_judged(found, numerator, denominator) }

  divide(
    @total(numerator),
    @total(denominator),
    ratio => @variance_of_ratio(numerator, denominator, ratio),
    ratio => @ratio_may_have_missed_events(numerator, denominator, ratio),
    @standards,
  )
}

fn Tally.stored(self, label: Str, measure: Measure) -> Total {
  totals = @by_label.get(label) else return Total.new()
  match measure {
    :count => totals.count
    :sum => totals.sum
  }
}
