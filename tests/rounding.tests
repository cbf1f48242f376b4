// Rounding mustn't build up until it changes an answer, its error or its warnings.

import sampled { Odds, Tally }
import ./helpers { add_many, event }

test "many light draws after a few heavy ones don't give equal values a spread" {
  var tally = Tally.new()
  add_many(edit tally, 40, event("bytes", 1500), one_in: 100_000)
  for _ in 0..100_000 { tally.add(event("bytes", 1500), Odds.fraction(99, 100)) }
  expect tally.average("bytes") is some(:unreliable(_, [:no_spread]))
}

test "many light draws don't hide that an average's error comes from one draw" {
  now = 1_800_000_000_000
  var tally = Tally.new()
  add_many(edit tally, 39, event("time", now), one_in: 100_000)
  tally.add(event("time", now + 100), Odds.one_in(100_000))
  for _ in 0..1_000_000 { tally.add(event("time", now), Odds.fraction(9, 10)) }
  expect tally.average("time") is some(:unreliable(mean, [:too_few_draws]))
    and mean.effective_draws == 1
}
