// An answer has too few draws if only a few of them make its error, however many it has.

import sampled { Answer, Event, Odds, Standards, Tally }
import ./helpers { add_many, event, found, over_requests }

fn effective_draws(answer: Answer) -> Int { answer.even_if_unreliable().effective_draws }

test "nearly certain events don't make up for too few at long odds" {
  heavy = each(1, 2, 10, 29, 30)
  var tally = Tally.new()
  for _ in 0..5000 { tally.add(event("request", -7), Odds.fraction(99, 100)) }
  add_many(edit tally, heavy, event("request", -7), one_in: 1000)
  for answer in [tally.count("request"), tally.sum("request")] {
    expect answer.even_if_unreliable().draws == 5000 + heavy
    expect effective_draws(answer) == heavy
    expect answer.warnings().has(:too_few_draws) == (heavy < 30)
    expect (answer is :reliable(_)) == (heavy == 30)
  }
}

test "small values don't make up for too few large ones" {
  var tally = Tally.new()
  tally.add(event("bytes", 1_000_000_000), Odds.certain())
  add_many(edit tally, 1000, event("bytes", 1), one_in: 10)
  add_many(edit tally, 3, event("bytes", 100_000), one_in: 10)
  expect tally.sum("bytes").warnings() == [:too_few_draws]
  expect tally.count("bytes") is :reliable(_)
}

test "a bundle's thinned events are one draw between them" {
  var tally = Tally.new()
  for _ in 0..5000 { tally.add(event("log"), Odds.fraction(9999, 10_000)) }
  thinned = Event { labels: ["log"], own_odds: Odds.one_in(2) }
  tally.add_bundle(List.filled(500, thinned), Odds.certain())
  expect tally.count("log").warnings() == [:too_few_draws]
  expect effective_draws(tally.count("log")) == 1
}

test "30 equal draws are enough, however their variances round" {
  odds = Odds.probability(each(0.999, 0.7, 0.3, 0.001, 1e-9))
  value = each(0.1, -3.0, 1e-60, 1e60)
  var tally = Tally.new()
  for _ in 0..30 {
    expect tally.sum("size").warnings().has(:too_few_draws)
    tally.add(Event { labels: ["size"], value: :real(value) }, odds)
  }

  expect tally.count("size") is :reliable(_) and tally.sum("size") is :reliable(_)
}

test "29 equal draws and a smaller one aren't rounded up to 30" {
  var tally = Tally.new()
  add_many(edit tally, 29, event("size", 10), one_in: 10)
  tally.add(event("size", 9), Odds.one_in(10))
  expect tally.sum("size").warnings() == [:too_few_draws]
}

test "a draw that makes nearly all of the error is noticed at any magnitude" {
  unit = F64.powi(10.0, each(-170..=170))
  var tally = Tally.new()
  add_many(edit tally, 40, Event { labels: ["size"], value: :real(unit) }, one_in: 2)
  tally.add(Event { labels: ["size"], value: :real(1000.0 * unit) }, Odds.one_in(2))
  expect tally.sum("size").warnings().has(:too_few_draws)
}

fn outcome(label: Str, bytes: Int = 1) -> Event {
  Event { labels: ["request", label], value: :whole(bytes) }
}

test "a success rate rests on as few draws as its failure rate" {
  failures = each(1, 2, 10, 29, 30)
  var tally = over_requests()
  add_many(edit tally, 199 * failures, outcome("succeeded"), one_in: 1000)
  add_many(edit tally, failures, outcome("failed"), one_in: 1000)
  for label in ["succeeded", "failed"] {
    rate = found(tally.ratio(:count(label), :count("request")))
    expect effective_draws(rate) == failures
    expect rate.warnings().has(:too_few_draws) == (failures < 30)
    expect (rate is :reliable(_)) == (failures == 30)
  }
}

test "near the minimum, only the rarer of a rate and its complement is marked" {
  var tally = over_requests()
  add_many(edit tally, 175, outcome("succeeded"), one_in: 1000)
  add_many(edit tally, 25, outcome("failed"), one_in: 1000)
  expect found(tally.ratio(:count("failed"), :count("request"))).warnings() == [:too_few_draws]
  expect tally.ratio(:count("succeeded"), :count("request")) is some(:reliable(rate))
    and rate.effective_draws == 32
}

test "a few small failures are noticed beside successes of any size, either way up" {
  size = Int.pow(10, each(0..=8))
  var tally = Tally.new()
  for label in ["request", "succeeded"] { tally.declare_denominator(label) }
  for n in 0..200 {
    tally.add(outcome("succeeded", size + n % 2), Odds.one_in(3))
    if n % 100 == 50 { tally.add(outcome("failed"), Odds.one_in(3)) }
  }

  (above, below) = each(("succeeded", "request"), ("request", "succeeded"))
  expect found(tally.ratio(:sum(above), :sum(below))).warnings() == [:too_few_draws]
}

test "a failure is noticed even where rounding loses the square of its variance" {
  size = Int.pow(10, each(7..=9))
  var tally = Tally.new()
  for label in ["request", "succeeded"] { tally.declare_denominator(label) }
  tally.add(outcome("failed"), Odds.one_in(3))
  for n in 0..200 { tally.add(outcome("succeeded", size + n), Odds.one_in(3)) }
  (above, below) = each(("succeeded", "request"), ("request", "succeeded"))
  expect effective_draws(found(tally.ratio(:sum(above), :sum(below)))) == 1
}

test "enough small failures are enough beside successes a million times their size" {
  var tally = Tally.new()
  for label in ["request", "succeeded"] { tally.declare_denominator(label) }
  add_many(edit tally, 1000, outcome("succeeded", 1_000_000), one_in: 3)
  add_many(edit tally, 30, outcome("failed"), one_in: 3)
  (above, below) = each(("succeeded", "request"), ("request", "succeeded"))
  expect tally.ratio(:sum(above), :sum(below)) is some(:reliable(_))
}

test "an average rests on the values that stand out, wherever they come and at any offset" {
  offset = each(1000, -1000, 1_000_000_000)
  unusual = each(1, 29, 30)
  before = each(0, 3000, 6000)
  var tally = Tally.new()
  add_many(edit tally, before, event("time", offset), one_in: 10)
  add_many(edit tally, unusual, event("time", offset + 100), one_in: 10)
  add_many(edit tally, 6000 - before, event("time", offset), one_in: 10)
  mean = found(tally.average("time"))
  expect effective_draws(mean) == unusual
  expect mean.warnings() == if unusual < 30 { [:too_few_draws] } else { [] }
}

test "a heavy draw isn't forgotten because it came first with a tiny denominator" {
  tiny = Event { labels: ["job"], value: :real(each(1e-30, 1e-90, 1e-160, 1e-300)) }
  var tally = Tally.new()
  tally.add(tiny, Odds.one_in(10))
  add_many(edit tally, 1000, event("job"), one_in: 10)
  expect found(tally.ratio(:count("job"), :sum("job"))).warnings() == [:too_few_draws]
}

fn average_of_1_to_40(standards: Standards) -> Answer {
  var tally = Tally.new(standards)
  for ms in 1..=40 { tally.add(event("latency", ms), Odds.one_in(1000)) }
  found(tally.average("latency"))
}

test "effective draws have their own minimum, which is min_draws unless it's given" {
  mean = average_of_1_to_40(Standards {})
  expect "{mean}" == "20.5 (16.9 to 24.1) [unreliable: too few draws]"
  expect mean.even_if_unreliable().draws == 40 and effective_draws(mean) == 22
  expect average_of_1_to_40(Standards { min_effective_draws: 22 }) is :reliable(_)
  expect average_of_1_to_40(Standards { min_effective_draws: 23 }).warnings() == [:too_few_draws]
  expect average_of_1_to_40(Standards { min_draws: 20 }) is :reliable(_)
}

test "a low effective minimum doesn't excuse too few draws, or an error that rests on one" {
  var tally = Tally.new(Standards { min_effective_draws: 5 })
  tally.declare_denominator("request")
  add_many(edit tally, 29, event("rare"), one_in: 1000)
  expect tally.count("rare").warnings() == [:too_few_draws]

  add_many(edit tally, 199, outcome("succeeded"), one_in: 1000)
  tally.add(outcome("failed"), Odds.one_in(1000))
  expect found(tally.ratio(:count("succeeded"), :count("request"))).warnings() == [:too_few_draws]

  for _ in 0..5000 { tally.add(event("uneven"), Odds.fraction(99, 100)) }
  tally.add(event("uneven"), Odds.one_in(1000))
  expect tally.count("uneven").warnings() == [:too_few_draws]
}

test "an exact total has to reach both minimums" {
  (min_draws, effective) = each((40, 2), (2, 40))
  var tally = Tally.new(Standards { min_draws, min_effective_draws: effective })
  add_many(edit tally, 39, event("failed"), one_in: 1)
  expect "{tally.count("failed")}" == "exactly 39 [unreliable: too few draws]"
  tally.add(event("failed"), Odds.certain())
  expect "{tally.count("failed")}" == "exactly 40"
}
