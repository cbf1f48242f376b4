// The longest odds that the caller has declared to be in use. The recorded events can't show them,
// since every event at those odds may have been dropped.

import bytes { Bytes }
import ./odds { Odds, lengthened, longer }
import ./raises { Raises }

// A label has odds of its own, or else goes by the default.
//
// A *raise* makes every label's own odds at least as long as some others. Merging in a tally with
// default odds makes one, since that tally may have sampled any of these labels at its default.
// Visiting every label each time would make small merges slow, so raises wait. A label's own odds
// are the longest of those that it was last set to and the raises that came after.
pub type LongestOdds {
  pub readonly default_odds: Odds? = none,
  // This leaves out the raises that are waiting, so read a label's odds through `own`.
  as_last_set: Map<Text, Odds> = Map(),
  raises: Raises = Raises.new(),
  // How many raises had come when each label's odds were last set. It's left out if none had.
  raises_seen: Map<Text, Size> = Map(),
}
  claim every _, seen in @raises_seen { seen <= @raises.count() }

// Saved tallies have these fields under their earlier names.
pub LongestOdds is Bytes {
  default_odds as "for_tally"
  as_last_set as "by_label"
}

pub fn LongestOdds.new() -> LongestOdds { LongestOdds {} }

pub fn LongestOdds.declare(edit self, label: Str, odds: Odds) {
  @set(label, longer(@own(label) else odds, odds))
}

pub fn LongestOdds.declare_default(edit self, odds: Odds) {
  @default_odds = longer(@default_odds else odds, odds)
}

// The same declarations, for a tally that has been through one more stage of sampling.
pub fn LongestOdds.kept_at(self, odds: Odds) -> LongestOdds {
  claim identical(result.default_odds, lengthened_given(@default_odds, odds))
  claim every label: Text {
    identical(result.own(label), lengthened_given(@own(label), odds))
  }

  @rebuilt(@default_odds.map(declared => lengthened(declared, odds)), own => lengthened(own, odds))
}

// A label with its own odds in either gets the longer of those that apply to it in each, so that
// one tally's certain odds can't hide the other's default.
pub fn LongestOdds.merge(edit self, other: LongestOdds) {
  claim every label: Text { @combines(old self, other, Odds.certain(), label) }

  // The other's default doesn't apply to these labels, so they're worked out before it's taken in.
  var combined = other.all_own()
  for label, edit odds in combined {
    invariant every each: Text {
      if other.own(each) is none or _rest.has(each) {
        identical(combined.get(each), other.own(each))
      } else {
        identical(combined.get(each), longer_given(@of(each), other.own(each)))
      }
    }

    odds = longer(@of(label) else odds, odds)
  }

  if other.default_odds is some(their_default) {
    @raise_all(their_default)
    @declare_default(their_default)
  }

  spec before = self
  for label, odds in combined {
    invariant identical(@default_odds, before.default_odds)
    invariant every each: Text {
      identical(
        @own(each),
        if combined.has(each) and not _rest.has(each) {
          combined.get(each)
        } else {
          before.own(each)
        },
      )
    }

    @set(label, odds)
  }
}

fn LongestOdds.set(edit self, label: Str, odds: Odds) {
  claim identical(@default_odds, old @default_odds)
  claim every each: Text {
    identical(@own(each), if each == label { odds } else { (old self).own(each) })
  }

  @as_last_set[label] = odds
  if @raises.count() > 0 { @raises_seen[label] = @raises.count() }
}

// Makes every label's own odds at least this long. The raise waits, unless as many are waiting as
// there are labels. That limits both the average time of a raise and the room that they take.
fn LongestOdds.raise_all(edit self, odds: Odds) {
  claim identical(@default_odds, old @default_odds)
  claim every label: Text {
    identical(@own(label), (old self).own(label).map(before => longer(before, odds)))
  }

  if @raises.count() < @as_last_set.size {
    @raises.add(odds)
  } else {
    self = @rebuilt(@default_odds, own => longer(own, odds))
  }
}

// A table with this default and no raises waiting, in which each label's own odds have been
// changed.
fn LongestOdds.rebuilt(self, default_odds: Odds?, change: fn(Odds) -> Odds) -> LongestOdds {
  claim identical(result.default_odds, default_odds)
  claim every label: Text {
    identical(result.own(label), @own(label).map(own => change(own)))
  }

  var as_last_set = @all_own()
  for _, edit own in as_last_set { own = change(own) }
  LongestOdds { default_odds, as_last_set }
}

// Returns none if nothing that was declared applies to this label.
pub fn LongestOdds.of(self, label: Str) -> Odds? { @own(label) else @default_odds }

// Returns none if this label has no odds of its own.
pub fn LongestOdds.own(self, label: Str) -> Odds? { @raised(label, try @as_last_set.get(label)) }

fn LongestOdds.all_own(self) -> Map<Text, Odds> {
  claim every label: Text { identical(result.get(label), @own(label)) }

  var all = copy @as_last_set
  for label, edit odds in all { odds = @raised(label, odds) }
  all
}

// Applies the raises that came after the label was set to these odds.
fn LongestOdds.raised(self, label: Str, as_set: Odds) -> Odds {
  longer(as_set, @raises.longest_after(@raises_seen.get(label) else 0) else as_set)
}

// Whether the default, and one label's own odds, are what merging two others should give, if the
// second was kept at these odds.
pub spec fn LongestOdds.combines(
  self,
  first: LongestOdds,
  second: LongestOdds,
  odds: Odds,
  label: Str,
) -> Bool {
  identical(
    @default_odds,
    longer_given(first.default_odds, lengthened_given(second.default_odds, odds)),
  )
    and if first.own(label) is not none or second.own(label) is not none {
      identical(
        @own(label),
        longer_given(first.of(label), lengthened_given(second.of(label), odds)),
      )
    } else {
      @own(label) is none
    }
}

spec fn longer_given(first: Odds?, second: Odds?) -> Odds? {
  if first is some(ours) and second is some(theirs) {
    longer(ours, theirs)
  } else {
    first else second
  }
}

spec fn lengthened_given(declared: Odds?, next: Odds) -> Odds? {
  claim (result is none) == (declared is none)
  claim if result is some(after) and declared is some(before) {
    after.is_certain() == (before.is_certain() and next.is_certain())
  }

  if next.is_certain() { declared } else { declared.map(odds => lengthened(odds, next)) }
}
