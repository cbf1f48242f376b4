// The longest odds that the caller has declared to be in use. The recorded events can't show them,
// since every event at those odds may have been dropped.

import bytes { Bytes }
import ./odds { Odds, lengthened, longer }
import ./raises { Raises }

// A merge can raise the own odds of every label, and visiting them all would make small merges
// slow. So raises wait, and `own` applies those that came after a label's odds were last set.
pub type LongestOdds {
  by_label: Map<Text, Odds> = Map(),
  pub readonly for_tally: Odds? = none,
  raises: Raises = Raises.new(),
  // How many of them had come when each label's odds were set. It's left out if none had.
  raises_seen: Map<Text, Size> = Map(),
}
  claim every _, seen in @raises_seen { seen <= @raises.count() }

pub LongestOdds is Bytes

pub fn LongestOdds.new() -> LongestOdds { LongestOdds {} }

pub fn LongestOdds.declare(edit self, label: Str, odds: Odds) {
  @set(label, longer(@own(label) else odds, odds))
}

pub fn LongestOdds.declare_default(edit self, odds: Odds) {
  @for_tally = longer(@for_tally else odds, odds)
}

// The same declarations, for a tally that has been through one more stage of sampling.
pub fn LongestOdds.kept_at(self, odds: Odds) -> LongestOdds {
  claim identical(result.for_tally, lengthened_given(@for_tally, odds))
  claim every label: Text {
    identical(result.own(label), lengthened_given(@own(label), odds))
  }

  var by_label = @all_own()
  for _, edit declared in by_label { declared = lengthened(declared, odds) }
  LongestOdds { by_label, for_tally: @for_tally.map(declared => lengthened(declared, odds)) }
}

// A label with its own odds in either gets the longer of those that apply to it in each, so that
// one tally's certain odds can't hide the other's default.
pub fn LongestOdds.merge(edit self, other: LongestOdds) {
  claim every label: Text { @combines(old self, other, Odds.certain(), label) }

  // The other's default doesn't apply to these labels, so they're worked out before it's taken in.
  var combined = other.all_own()
  for label, edit odds in combined {
    invariant every each: Text {
      if other.own(each) is none or _rest.has(each) {
        identical(combined.get(each), other.own(each))
      } else {
        identical(combined.get(each), longer_given(@of(each), other.own(each)))
      }
    }

    odds = longer(@of(label) else odds, odds)
  }

  if other.for_tally is some(default_odds) {
    @raise_all(default_odds)
    @declare_default(default_odds)
  }

  spec before = self
  for label, odds in combined {
    invariant identical(@for_tally, before.for_tally)
    invariant every each: Text {
      identical(
        @own(each),
        if combined.has(each) and not _rest.has(each) {
          combined.get(each)
        } else {
          before.own(each)
        },
      )
    }

    @set(label, odds)
  }
}

fn LongestOdds.set(edit self, label: Str, odds: Odds) {
  claim identical(@for_tally, old @for_tally)
  claim every each: Text {
    identical(@own(each), if each == label { odds } else { (old self).own(each) })
  }

  @by_label[label] = odds
  if @raises.count() > 0 { @raises_seen[label] = @raises.count() }
}

// Makes every label's own odds at least this long. It visits the labels only when as many raises
// are waiting, which limits both the average time of a raise and the room that they take.
fn LongestOdds.raise_all(edit self, odds: Odds) {
  claim identical(@for_tally, old @for_tally)
  claim every label: Text {
    identical(@own(label), (old self).own(label).map(before => longer(before, odds)))
  }

  if @raises.count() < @by_label.size {
    @raises.add(odds)
  } else {
    var by_label = @all_own()
    for _, edit declared in by_label { declared = longer(declared, odds) }
    self = LongestOdds { by_label, for_tally: @for_tally }
  }
}

// Returns none if nothing that was declared applies to this label.
pub fn LongestOdds.of(self, label: Str) -> Odds? { @own(label) else @for_tally }

// Returns none if this label has no odds of its own.
pub fn LongestOdds.own(self, label: Str) -> Odds? { @raised(label, try @by_label.get(label)) }

fn LongestOdds.all_own(self) -> Map<Text, Odds> {
  claim every label: Text { identical(result.get(label), @own(label)) }

  var by_label = @by_label
  for label, edit odds in by_label { odds = @raised(label, odds) }
  by_label
}

fn LongestOdds.raised(self, label: Str, as_set: Odds) -> Odds {
  longer(as_set, @raises.longest_after(@raises_seen.get(label) else 0) else as_set)
}

// Whether the default, and one label's own odds, are what merging two others should give, if the
// second was kept at these odds.
pub spec fn LongestOdds.combines(
  self,
  first: LongestOdds,
  second: LongestOdds,
  odds: Odds,
  label: Str,
) -> Bool {
  identical(@for_tally, longer_given(first.for_tally, lengthened_given(second.for_tally, odds)))
    and if first.own(label) is not none or second.own(label) is not none {
      identical(
        @own(label),
        longer_given(first.of(label), lengthened_given(second.of(label), odds)),
      )
    } else {
      @own(label) is none
    }
}

spec fn longer_given(first: Odds?, second: Odds?) -> Odds? {
  if first is some(ours) and second is some(theirs) {
    longer(ours, theirs)
  } else {
    first else second
  }
}

spec fn lengthened_given(declared: Odds?, next: Odds) -> Odds? {
  claim (result is none) == (declared is none)
  claim if result is some(after) and declared is some(before) {
    after.is_certain() == (before.is_certain() and next.is_certain())
  }

  if next.is_certain() { declared } else { declared.map(odds => lengthened(odds, next)) }
}
