// The variances of the ratios that one pair of labels can make.

import bytes { Bytes }
import ./decisions { PairDraw }
import ./odds { Odds }
import ./quantity { Measure, each_ratio }
import ./ratio_variance { RatioVariance }
import ./spread { Spread }

// Within and Between differ only in which ratios they keep.
pub trait PairVariances {
  new() -> Self
  at(self, above: Measure, below: Measure) -> read RatioVariance
  edit_each(edit self, change: fn(Measure, Measure, edit RatioVariance))
}

// A label paired with itself. A total over itself has no variance, so this needs just two ratios.
pub type Within { by_numerator: [RatioVariance; 2] = [RatioVariance.new(); 2] }

// A numerator's label paired with a different denominator.
pub type Between { by_measures: [[RatioVariance; 2]; 2] = [[RatioVariance.new(); 2]; 2] }

pub Within is Bytes
pub Between is Bytes

pub Within is PairVariances {
  fn new() -> Within { Within {} }

  fn at(self, above: Measure, _below: Measure) -> read RatioVariance { @as_numerator(above) }

  fn edit_each(edit self, change: fn(Measure, Measure, edit RatioVariance)) {
    for above in Measure.all { change(above, above.other(), edit @by_numerator[Int(above)]) }
  }
}

pub Between is PairVariances {
  fn new() -> Between { Between {} }

  fn at(self, above: Measure, below: Measure) -> read RatioVariance {
    @by_measures[Int(above)][Int(below)]
  }

  fn edit_each(edit self, change: fn(Measure, Measure, edit RatioVariance)) {
    each_ratio((above, below) => change(above, below, edit @by_measures[Int(above)][Int(below)]))
  }
}

// Every draw of the label, with this measure as the numerator.
pub fn Within.as_numerator(self, measure: Measure) -> read RatioVariance {
  @by_numerator[Int(measure)]
}

// The same, with this measure as the denominator. Each of the two ratios divides one measure by the
// other, so that's the one with the other measure as its numerator.
pub fn Within.as_denominator(self, measure: Measure) -> read RatioVariance {
  @by_numerator[Int(measure.other())]
}

pub fn PairVariances.add_draw(edit self, draw: PairDraw) {
  @edit_each((above, below, edit variance) => variance.add_draw(draw.at(above, below)))
}

// A kept tally, as one draw. `decision` is the one that kept it at these odds, and `earlier` gives
// the spread of the draws within it. As in `Amount.kept_at`, that's scaled once.
pub fn PairVariances.of_kept_tally(
  decision: PairDraw,
  odds: Odds,
  earlier: fn(Measure, Measure) -> Spread,
) -> Self {
  var kept = Self.new()
  kept.edit_each((above, below, edit variance) => {
    var draw = copy decision.at(above, below)
    draw.merge(earlier(above, below).times(odds.scale()))
    variance.add_draw(draw)
  })

  kept
}

// Adds all of another's draws.
pub fn PairVariances.merge(edit self, other: Self) {
  @edit_each((above, below, edit variance) => variance.merge(other.at(above, below)))
}
