// How wide a range should be, and how much evidence an answer needs.

pub type Confidence = F64 where 0.0 < it < 1.0

// One draw can't show how much draws vary.
pub type MinDraws = Int where it >= 2

pub type HeavyShare = F64 where 0.0 < it <= 1.0

pub data Standards {
  // The share of samples whose range should hold the true answer.
  confidence: Confidence = 0.95,
  min_draws: MinDraws = 30,
  // The most of a total that may come from scaling up its five heaviest draws.
  max_heavy_share: HeavyShare = 0.25,
  // The fewest effective draws that an answer may have. If it's none, that's `min_draws` too.
  min_effective_draws: MinDraws? = none,
}

pub fn effective_minimum(standards: Standards) -> MinDraws {
  standards.min_effective_draws else standards.min_draws
}

// How many standard errors a range reaches to each side, which is 1.96 for 95%.
pub fn z_score(confidence: Confidence) -> F64 {
  // This bisects the normal curve's tails. The highest confidence that a float holds needs 8.3.
  var low = 0.0, high = 16.0
  for _ in 0..56 {
    middle = (low + high) / 2.0
    if (middle / F64.sqrt(2.0)).erfc() > 1.0 - confidence { low = middle } else { high = middle }
  }

  high
}
