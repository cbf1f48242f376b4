// Estimates counts, sums, averages and ratios from events that were kept at differing odds.

pub module

import ./core/odds

pub type Odds = odds.Odds
pub type BadOdds = odds.BadOdds
