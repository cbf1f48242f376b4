// The odds at which an event or a bundle was kept.

import bytes { Bytes }

// It holds the odds against, and not the scale, so that odds just short of certain don't round to
// certain.
pub type Odds { dropped_per_kept: F64 } where 0.0 <= dropped_per_kept <= F64.max_value()

pub Odds is Bytes

pub type BadOdds = not_a_chance | too_long

BadOdds is Shown {
  fn text(self) -> Text {
    match self {
      :not_a_chance => "the chance of being kept has to be above 0 and at most 1"
      :too_long => "the odds are too long for a float to hold"
    }
  }
}

// The odds of something that's always kept.
pub fn Odds.certain() -> Odds {
  claim result.is_certain()

  Odds { dropped_per_kept: 0.0 }
}

pub fn Odds.one_in(offered: Int) -> Odds fails BadOdds {
  claim fails == (offered < 1)
  claim if succeeds { result.is_certain() == (offered == 1) }

  Odds.fraction(1, offered)
}

// The odds of a sampler that keeps, on average, `kept` of every `offered`.
pub fn Odds.fraction(kept: Int, offered: Int) -> Odds fails BadOdds {
  claim succeeds == (1 <= kept <= offered)
  claim if succeeds { result.is_certain() == (kept == offered) }

  if not (1 <= kept <= offered) { fail :not_a_chance }
  Odds { dropped_per_kept: F64(offered - kept) / F64(kept) }
}

pub fn Odds.probability(chance: F64) -> Odds fails BadOdds {
  if not (0.0 < chance <= 1.0) { fail :not_a_chance }
  odds_against(1.0 / chance - 1.0)
}

// The odds of getting through this stage and then another. `next` is the chance that the later
// stage keeps something that has reached it.
pub fn Odds.then(self, next: Odds) -> Odds fails BadOdds {
  claim if succeeds { result.is_certain() == (@is_certain() and next.is_certain()) }

  if next.is_certain() { return self }
  odds_against(@dropped_per_kept * next.scale() + next.dropped_per_kept)
}

// `then`, for declared odds. Answers only use their `unit_variance`, which is infinite from about 1
// in 1e155. So if they're too long for a float, the longest that it holds give the same answers.
pub fn lengthened(declared: Odds, next: Odds) -> Odds {
  claim result.is_certain() == (declared.is_certain() and next.is_certain())

  declared.then(next) catch _ { Odds { dropped_per_kept: F64.max_value() } }
}

fn odds_against(dropped_per_kept: F64) -> Odds fails BadOdds {
  if not dropped_per_kept.is_finite() { fail :too_long }
  Odds { dropped_per_kept }
}

pub fn Odds.is_certain(self) -> Bool { @dropped_per_kept == 0.0 }

pub fn Odds.is_longer_than(self, other: Odds) -> Bool { @dropped_per_kept > other.dropped_per_kept }

// Returns whichever odds keep fewer events.
pub fn longer(first: Odds, second: Odds) -> Odds {
  if second.is_longer_than(first) { second } else { first }
}

// How many events each kept one stands for, which is 1 / p for a chance of p.
pub fn Odds.scale(self) -> F64 { @dropped_per_kept + 1.0 }

// What keeping a value of 1 at these odds adds to a total's variance, which is (1 - p) / p².
pub fn Odds.unit_variance(self) -> F64 { @dropped_per_kept * @scale() }
