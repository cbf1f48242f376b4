// Whatever its odds, a draw of zero adds nothing to a sum's error.

import sampled { Event, Odds, Tally }
import ./helpers { event, tally_with }

test "a zero at very long odds changes nothing in a sum" {
  var tally = Tally.new()
  for ms in 1..=100 { tally.add(event("query", ms), Odds.one_in(10)) }
  before = tally.sum("query")
  expect before is :reliable(sum)
    and "{sum}" == "50500 (39684 to 61316)"
    and (sum.draws, sum.effective_draws) == (100, 55)

  (zero, remote) = (event("query", 0), Odds.probability(each(1e-150, 1e-200)))
  match each(0..4) {
    0 => tally.add(zero, remote)
    1 => tally.add_bundle([Event { ..zero, own_odds: remote }], Odds.certain())
    2 => tally.add_bundle([event("query", 5), event("query", -5)], remote)
    else => tally.merge(tally_with(1, zero, one_in: 1), remote)
  }

  expect tally.sum("query") == before
  expect tally.count("query") is :unreliable(_, _)
  expect tally.average("query") is some(:unreliable(_, _))
}
