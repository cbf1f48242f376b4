// The longest odds that the caller has declared to be in use. The recorded events can't show them,
// since every event at those odds may have been dropped.

import bytes { Bytes }
import ./odds { Odds, longer }

pub type LongestOdds {
  pub readonly by_label: Map<Text, Odds> = Map(),
  pub readonly for_tally: Odds? = none,
}

pub LongestOdds is Bytes

pub fn LongestOdds.new() -> LongestOdds { LongestOdds {} }

pub fn LongestOdds.declare(edit self, label: Str, odds: Odds) {
  @by_label[label] = longer(@by_label.get(label) else odds, odds)
}

pub fn LongestOdds.declare_default(edit self, odds: Odds) {
  @for_tally = longer(@for_tally else odds, odds)
}

// A label with its own odds in either gets the longer of those that apply to it in each, so that
// one tally's certain odds can't hide the other's default.
pub fn LongestOdds.merge(edit self, other: LongestOdds) {
  if other.for_tally is some(default_odds) {
    for label, edit odds in @by_label {
      if not other.by_label.has(label) { odds = longer(odds, default_odds) }
    }
  }

  for label, odds in other.by_label { @by_label[label] = longer(@of(label) else odds, odds) }

  // This comes last, since the loop above goes by the default that this tally had.
  if other.for_tally is some(default_odds) { @declare_default(default_odds) }
}

// Returns none if nothing that was declared applies to this label.
pub fn LongestOdds.of(self, label: Str) -> Odds? { @by_label.get(label) else @for_tally }
