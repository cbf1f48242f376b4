// Averages and ratios.

import sampled { Event, Odds, Standards, Tally, Undeclared }
import ./helpers { add_many, event, failure, found, is_close, over_requests, per_request }

test "an average weighs each event by its odds" {
  var tally = Tally.new()
  add_many(edit tally, 99, event("latency", 10), one_in: 100)
  add_many(edit tally, 100, event("latency", 1010), one_in: 1)
  expect "{found(tally.average("latency"))}" == "20.00 (18.06 to 21.94)"
}

test "an average of nothing is none" { expect Tally.new().average("latency") is none }

test "an unsampled average has no error" {
  var tally = Tally.new()
  for value in 1..=40 { tally.add(event("latency", value), Odds.certain()) }
  expect found(tally.average("latency")) is :reliable(mean)
    and mean.value == 20.5
    and mean.standard_error == 0.0
}

test "an average's error isn't lost beside a large offset" {
  offset = each(0, 1_000_000_000)
  var tally = Tally.new()
  for value in [9, 11] {
    add_many(edit tally, 50, event("time", offset + value), one_in: 10)
  }

  expect found(tally.average("time")) is :reliable(mean)
    and mean.standard_error.is_near(F64.sqrt(0.009), 1e-6)
}

test "a sample whose values are all the same isn't taken to have no error" {
  var tally = Tally.new()
  size = each(0.1, -0.1, 1e-9, 123_456_789.1)
  add_many(edit tally, 1000, Event { labels: ["size"], value: :real(size) }, one_in: 7)
  expect found(tally.average("size")).warnings() == [:no_spread]
}

test "an average inherits the warnings of its sum and its count" {
  var tally = Tally.new()
  add_many(edit tally, 1000, event("rarely nonzero", 0), one_in: 2)
  add_many(edit tally, 29, event("rarely nonzero", 1), one_in: 2)
  expect found(tally.average("rarely nonzero")).warnings() == [:too_few_draws]

  for label in ["heavy sum", "heavy count"] { add_many(edit tally, 1000, event(label), one_in: 2) }
  tally.add(event("heavy sum", 5000), Odds.one_in(2))
  tally.add(event("heavy count", 0), Odds.one_in(1000))
  expect found(tally.average("heavy sum")).warnings() == [:too_few_draws, :dominated]
  expect found(tally.average("heavy count")).warnings() == [:too_few_draws, :dominated]
}

test "a failure rate is uncertain even if every failure was kept" {
  var tally = over_requests()
  add_many(edit tally, 99, event("request"), one_in: 100)
  add_many(edit tally, 100, failure, one_in: 1)
  expect "{per_request(tally, "failed")}" == "0.01000 (0.00806 to 0.01194)"
}

test "a rate's range isn't cut off at zero" {
  var tally = over_requests()
  add_many(edit tally, 99, event("request"), one_in: 10)
  tally.add(failure, Odds.one_in(10))
  expect "{per_request(tally, "failed")}"
    == "0.0100 (-0.0085 to 0.0285) [unreliable: too few draws, dominated by a few heavily scaled draws]"
}

test "labels that are kept together have a steadier ratio than labels that are kept apart" {
  var together = over_requests(), apart = over_requests()
  for trace_number in 0..100 {
    queries = List.filled(if trace_number % 2 == 0 { 4 } else { 6 }, event("query"))
    together.add_bundle(queries + [event("request")], Odds.one_in(10))
    apart.add_bundle(queries, Odds.one_in(10))
    apart.add(event("request"), Odds.one_in(10))
  }

  expect is_close(per_request(together, "query").even_if_unreliable().standard_error.powi(2), 0.009)
  expect is_close(per_request(apart, "query").even_if_unreliable().standard_error.powi(2), 0.459)
}

test "a ratio over another label needs a declaration before that label's events" {
  var tally = over_requests()
  tally.add(failure, Odds.certain())
  tally.declare_denominator("request")
  expect tally.declare_denominator("failed") fails Undeclared { label: "failed" }
  expect tally.ratio(:count("request"), :count("failed")) fails Undeclared { label: "failed" }
  expect tally.ratio(:sum("failed"), :count("failed")) == tally.average("failed")
}

test "a ratio over zero is none, and one over what may be zero is unreliable" {
  var tally = over_requests()
  expect tally.ratio(:count("failed"), :count("request")) is none
  for value in [1, -1] {
    add_many(edit tally, 5000, event("request", value), one_in: 10)
  }

  expect tally.ratio(:count("request"), :sum("request")) is none
  add_many(edit tally, 50, event("request"), one_in: 10)
  expect tally.ratio(:count("request"), :sum("request"))
    is some(:unreliable(_, [:denominator_near_zero]))
}

test "an event's own odds count once toward a ratio's error" {
  var tally = over_requests()
  thinned = Event { labels: ["query"], own_odds: Odds.one_in(2) }
  tally.add_bundle([event("request"), thinned], Odds.certain())
  expect is_close(per_request(tally, "query").even_if_unreliable().standard_error, F64.sqrt(2.0))
}

test "a negative denominator mirrors a ratio, and leaves it reliable" {
  var tally = Tally.new()
  for value in [9, 11] {
    add_many(edit tally, 50, event("gain", value), one_in: 10)
    add_many(edit tally, 50, event("loss", -value), one_in: 10)
  }

  expect tally.ratio(:count("gain"), :sum("gain")) is some(:reliable(gain))
    and tally.ratio(:count("loss"), :sum("loss")) is some(:reliable(loss))
    and loss.standard_error == gain.standard_error
    and (loss.low, loss.high) == (-gain.high, -gain.low)
    and loss.low < -0.1 < loss.high
}

test "every kind of answer has the caller's confidence" {
  var tally = Tally.new(Standards { confidence: 0.99 })
  tally.declare_denominator("request")
  for ms in 1..=100 {
    tally.add_bundle([event("request"), event("query", ms)], Odds.one_in(10))
  }

  for answer in [
    tally.count("query"),
    tally.sum("query"),
    found(tally.average("query")),
    found(tally.ratio(:sum("query"), :count("request"))),
  ] {
    estimate = answer.even_if_unreliable()
    margin = 2.575829303549 * estimate.standard_error
    expect is_close(estimate.low, estimate.value - margin)
    expect is_close(estimate.high, estimate.value + margin)
  }
}

test "small draws with just one of the labels aren't lost beside large ones with both" {
  var tally = Tally.new()
  for label in ["sent", "delivered"] { tally.declare_denominator(label) }
  large = Event { labels: ["sent", "delivered"], value: :whole(1_000_000_000) }
  add_many(edit tally, 1000, large, one_in: 2)
  add_many(edit tally, 50, event("sent", 10), one_in: 2)

  // The lost ones stray by 10 each, and the others by a half.
  expected = F64.sqrt(2.0 * (50.0 * 100.0 + 1000.0 * 0.25)) / 2e12
  (above, below) = each(("delivered", "sent"), ("sent", "delivered"))
  expect tally.ratio(:sum(above), :sum(below)) is some(share)
    and (share.even_if_unreliable().standard_error / expected).is_near(1.0, 1e-4)
}

test "a denominator that's declared after other labels' events gives the same ratio" {
  var early = over_requests(), late = Tally.new()
  add_many(edit early, 50, event("query"), one_in: 10)
  add_many(edit late, 50, event("query"), one_in: 10)
  for _ in 0..50 {
    late.declare_denominator("request")  // Repeating it mustn't lose what has been recorded.
    early.add_bundle([event("request"), event("query")], Odds.one_in(10))
    late.add_bundle([event("request"), event("query")], Odds.one_in(10))
  }

  expect per_request(late, "query") == per_request(early, "query")
}

test "a ratio over a sum that has only just outgrown a float isn't a reliable zero" {
  var tally = over_requests()
  add_many(edit tally, 30, Event { labels: ["query"], value: :real(1e306) }, one_in: 1)
  add_many(edit tally, 30, event("request", 0), one_in: 1)

  // Neither of the last two is enough to move the largest float, but together they are.
  nudge = F64.ldexp(1.5, 969)
  for size in [F64.max_value(), nudge, nudge] {
    tally.add(Event { labels: ["request"], value: :real(size) }, Odds.certain())
  }

  expect tally.sum("request").warnings() == [:overflow]
  expect tally.ratio(:sum("query"), :sum("request")) is some(:unreliable(_, [:overflow]))
}
