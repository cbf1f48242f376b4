// Merges at certain odds, with known answers. kept_tallies.tests has those at other odds.

import sampled { Event, Odds, Standards, Tally, TooLarge, Undeclared }
import ./helpers {
  add_many, doubled, event, failure, merged, minute_on_host, over_requests, per_request, reloaded,
  tally_with,
}

test "three tallies with too few draws are reliable together" {
  host = minute_on_host()
  for answer in [host.count("request"), host.count("failed"), per_request(host, "failed")] {
    expect answer.warnings().has(:too_few_draws)
  }

  sent = each(host, reloaded(host))
  fleet = merged([Tally.new(), sent, sent, sent])
  expect "{fleet.count("request")}" == "60036 (44862 to 75210)"
  expect "{fleet.count("failed")}" == "exactly 36"
  expect "{per_request(fleet, "failed")}" == "0.000600 (0.000448 to 0.000751)"
}

test "a merged average has the receiver's confidence" {
  var usual = Tally.new(), strict = Tally.new(Standards { confidence: 0.99 })
  for ms in 1..=100 {
    usual.add(event("latency", ms), Odds.one_in(2))
    strict.add(event("latency", 100 + ms), Odds.one_in(10))
  }

  expect merged([usual, strict]).average("latency") is some(:reliable(mean))
    and "{mean}" == "133.8 (128.3 to 139.4)"
    and (mean.draws, mean.effective_draws) == (200, 59)
  expect merged([strict, usual]).average("latency") is some(:reliable(wider))
    and "{wider}" == "133.8 (126.5 to 141.1)"
}

fn bundles_of_ten(bundles: Int) -> Tally {
  var tally = Tally.new()
  for _ in 0..bundles {
    tally.add_bundle(List.filled(10, event("span")), Odds.one_in(100))
  }

  tally
}

test "a bundle is still one draw after a merge" {
  enough = merged([bundles_of_ten(15), bundles_of_ten(15)]).count("span")
  expect "{enough}" == "30000 (19319 to 40681)" and enough.even_if_unreliable().draws == 30
  expect merged([bundles_of_ten(15), bundles_of_ten(14)]).count("span")
      is :unreliable(short, [:too_few_draws])
    and (short.value, short.draws) == (29_000.0, 29)
}

test "a merged sum is exact past an Int, until a tally declares it sampled" {
  half = tally_with(20, event("bytes", Int.max_value()), one_in: 1)
  var whole = reloaded(merged([half, half]))
  expect "{whole.sum("bytes")}" == "exactly 368934881474191032280"

  var quiet = Tally.new()
  quiet.declare_sampled("bytes")
  whole.merge(quiet)
  expect whole.sum("bytes") is :unreliable(sum, [:too_few_draws]) and sum.exact is none
}

test "one host's certain odds don't hide another's sampling" {
  var host = tally_with(40, event("failed"), one_in: 1)
  host.declare_default_longest_odds(Odds.one_in(1000))
  host.declare_longest_odds("failed", Odds.certain())

  var sampling = Tally.new()
  sampling.declare_default_longest_odds(Odds.one_in(100))
  var keeping = copy sampling
  keeping.declare_longest_odds("failed", Odds.certain())

  (other, expected) = each(
    (sampling, "40 [unreliable: too few draws]"),
    (keeping, "exactly 40"),
    (Tally.new(), "exactly 40"),
  )
  expect "{merged([host, other]).count("failed")}" == expected
  expect "{merged([other, host]).count("failed")}" == expected
}

fn upgraded_host() -> Tally {
  var host = over_requests()
  add_many(edit host, 100, event("request"), one_in: 1000)
  add_many(edit host, 40, failure, one_in: 1)
  host
}

test "a denominator stands if the tally that didn't declare it never recorded it" {
  other = tally_with(50, event("failed"), one_in: 2)
  fleet = merged(each([upgraded_host(), other], [other, upgraded_host()]))
  expect "{per_request(fleet, "failed")}" == "0.00140 (0.00106 to 0.00174)"
}

test "a denominator that one tally recorded without declaring is lost for good" {
  other = tally_with(1, event("request"), one_in: 1)
  var fleet = merged(each([upgraded_host(), other], [other, upgraded_host()]))
  expect "{fleet.count("request")}" == "100041 (80451 to 119631)"
  expect per_request(fleet, "failed") fails Undeclared { label: "request" }
  expect fleet.declare_denominator("request") fails Undeclared { label: "request" }

  fleet.merge(upgraded_host())
  expect per_request(fleet, "failed") fails Undeclared { label: "request" }
}

test "a label that's lost as a denominator still has its ratios over itself" {
  var tally = Tally.new(), undeclared = Tally.new()
  tally.declare_denominator("request")
  for value in 1..=50 {
    tally.add(event("request", value), Odds.one_in(10))
    undeclared.add(event("request", 50 + value), Odds.one_in(10))
  }

  tally.merge(undeclared)
  expect per_request(tally, "failed") fails Undeclared { label: "request" }
  for answer in [tally.average("request"), tally.ratio(:sum("request"), :count("request"))] {
    expect answer is some(:reliable(mean))
      and "{mean}" == "50.5 (45.1 to 55.9)"
      and (mean.draws, mean.effective_draws) == (100, 55)
  }

  expect tally.ratio(:count("request"), :sum("request")) is some(:reliable(inverse))
    and "{inverse}" == "0.0198 (0.0177 to 0.0219)"
}

test "the receiver's labels come first, and then the other's new ones in their order" {
  ours = tally_with(1, Event { labels: ["m", "c"] }, one_in: 1)
  theirs = tally_with(1, Event { labels: ["z", "c", "a", "m"] }, one_in: 2)
  expect merged([ours, theirs]).labels() == ["m", "c", "z", "a"]
}

test "a merge is refused if the draws would no longer fit" {
  full = doubled(tally_with(1, event("tick", 0), one_in: 1), 62)
  expect "{full.count("tick")}" == "exactly 4611686018427387904"

  var receiver = copy full
  expect receiver.merge(full) fails TooLarge { label: "tick" }
  expect receiver.save() == full.save()
}

test "merges can fill a label's draws to the very last" {
  one = tally_with(1, event("tick"), one_in: each(1, 2))
  var tally = merged(List.filled_by(63, times => doubled(one, times)))
  expect tally.count("tick") is :reliable(count) and count.draws == Int.max_value()
  expect tally.merge(one) fails TooLarge { label: "tick" }
}

// Its sum is the lowest that an i128 holds, in 2^60 draws.
fn deepest_debt() -> Tally {
  var tally = Tally.new()
  tally.add_bundle(List.filled(16, event("debt", Int.min_value())), Odds.certain())
  doubled(tally, 60)
}

test "a merge is refused if an exact sum would no longer fit, and changes nothing" {
  var tally = deepest_debt()
  expect tally.sum("debt").even_if_unreliable().exact == i128.min_value()

  var other = upgraded_host()
  other.declare_sampled("other")
  other.declare_longest_odds("request", Odds.one_in(1000))
  other.add(event("debt", -1), Odds.certain())
  expect tally.merge(other) fails TooLarge { label: "debt" }
  expect tally == deepest_debt() and reloaded(tally) == tally
}

test "a sum that stops being exact in a merge doesn't have to fit" {
  fleet = merged([deepest_debt(), tally_with(1, event("debt", Int.min_value()), one_in: 2)])
  expect fleet.sum("debt").even_if_unreliable().value == F64(i128.min_value())
}

test "odds that are declared after a merge aren't raised by it, even once saved and loaded" {
  var fleet = tally_with(40, Event { labels: ["before", "after"] }, one_in: 1)
  for label in ["before", "spare", "extra"] { fleet.declare_longest_odds(label, Odds.certain()) }

  var sampling = Tally.new()
  sampling.declare_default_longest_odds(Odds.one_in(100))
  for _ in 0..each(1..=8) { fleet.merge(sampling) }
  for label in ["before", "after"] { fleet.declare_longest_odds(label, Odds.certain()) }

  var later = each(fleet, reloaded(fleet))
  expect "{later.count("before")}" == "40 [unreliable: too few draws]"
  expect "{later.count("after")}" == "exactly 40"
  later.merge(sampling)
  expect "{later.count("after")}" == "40 [unreliable: too few draws]"
}
