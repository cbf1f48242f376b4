// The longest odds that the caller has declared to be in use. The recorded events can't show them,
// since every event at those odds may have been dropped.

import ./odds { Odds, longer }

pub type LongestOdds {
  pub readonly by_label: Map<Text, Odds> = Map(),
  pub readonly for_tally: Odds? = none,
}

pub fn LongestOdds.new() -> LongestOdds { LongestOdds {} }

pub fn LongestOdds.declare(edit self, label: Str, odds: Odds) {
  @by_label[label] = longer(@by_label.get(label) else odds, odds)
}

pub fn LongestOdds.declare_default(edit self, odds: Odds) {
  @for_tally = longer(@for_tally else odds, odds)
}

// Returns none if nothing that was declared applies to this label.
pub fn LongestOdds.of(self, label: Str) -> Odds? { @by_label.get(label) else @for_tally }
