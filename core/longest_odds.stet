// The longest odds that the caller has declared to be in use. The recorded events can't show them,
// since every event at those odds may have been dropped.

import bytes { Bytes }
import ./odds { Odds, lengthened, longer }

pub type LongestOdds {
  pub readonly by_label: Map<Text, Odds> = Map(),
  pub readonly for_tally: Odds? = none,
}

pub LongestOdds is Bytes

pub fn LongestOdds.new() -> LongestOdds { LongestOdds {} }

pub fn LongestOdds.declare(edit self, label: Str, odds: Odds) {
  @by_label[label] = longer(@by_label.get(label) else odds, odds)
}

pub fn LongestOdds.declare_default(edit self, odds: Odds) {
  @for_tally = longer(@for_tally else odds, odds)
}

// The same declarations, for a tally that has been through one more stage of sampling.
pub fn LongestOdds.kept_at(self, odds: Odds) -> LongestOdds {
  claim identical(result.for_tally, lengthened_given(@for_tally, odds))
  claim every label: Text {
    identical(result.by_label.get(label), lengthened_given(@by_label.get(label), odds))
  }

  var by_label = @by_label
  for _, edit declared in by_label { declared = lengthened(declared, odds) }
  LongestOdds { by_label, for_tally: @for_tally.map(declared => lengthened(declared, odds)) }
}

// A label with its own odds in either gets the longer of those that apply to it in each, so that
// one tally's certain odds can't hide the other's default.
pub fn LongestOdds.merge(edit self, other: LongestOdds) {
  claim every label: Text { @combines(old self, other, Odds.certain(), label) }

  if other.for_tally is some(default_odds) {
    for label, edit odds in @by_label {
      invariant every each: Text {
        if (old @by_label).has(each) and not other.by_label.has(each) and not _rest.has(each) {
          identical(@by_label.get(each), longer_given((old self).of(each), default_odds))
        } else {
          identical(@by_label.get(each), (old @by_label).get(each))
        }
      }

      if not other.by_label.has(label) { odds = longer(odds, default_odds) }
    }
  }

  spec before = self
  for label, odds in other.by_label {
    invariant every each: Text {
      if other.by_label.has(each) and not _rest.has(each) {
        identical(@by_label.get(each), longer_given(before.of(each), other.of(each)))
      } else {
        identical(@by_label.get(each), before.by_label.get(each))
      }
    }

    @by_label[label] = longer(@of(label) else odds, odds)
  }

  // This comes last, since the loop above goes by the default that this tally had.
  if other.for_tally is some(default_odds) { @declare_default(default_odds) }
}

// Returns none if nothing that was declared applies to this label.
pub fn LongestOdds.of(self, label: Str) -> Odds? { @by_label.get(label) else @for_tally }

// Whether the default, and one label's own odds, are what merging two others should give, if the
// second was kept at these odds.
pub spec fn LongestOdds.combines(
  self,
  first: LongestOdds,
  second: LongestOdds,
  odds: Odds,
  label: Str,
) -> Bool {
  identical(@for_tally, longer_given(first.for_tally, lengthened_given(second.for_tally, odds)))
    and if first.by_label.has(label) or second.by_label.has(label) {
      identical(
        @by_label.get(label),
        longer_given(first.of(label), lengthened_given(second.of(label), odds)),
      )
    } else {
      not @by_label.has(label)
    }
}

spec fn longer_given(first: Odds?, second: Odds?) -> Odds? {
  if first is some(ours) and second is some(theirs) {
    longer(ours, theirs)
  } else {
    first else second
  }
}

spec fn lengthened_given(declared: Odds?, next: Odds) -> Odds? {
  claim (result is none) == (declared is none)
  claim if result is some(after) and declared is some(before) {
    after.is_certain() == (before.is_certain() and next.is_certain())
  }

  if next.is_certain() { declared } else { declared.map(odds => lengthened(odds, next)) }
}
