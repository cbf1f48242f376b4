// An answer has too few draws if only a few of them make its error, however many it has.

import sampled { Answer, Event, Odds, Tally }
import ./helpers { add_many, event }

fn effective_draws(answer: Answer) -> Int { answer.even_if_unreliable().effective_draws }

test "nearly certain events don't make up for too few at long odds" {
  heavy = each(1, 2, 10, 29, 30)
  var tally = Tally.new()
  for _ in 0..5000 { tally.add(event("request", -7), Odds.fraction(99, 100)) }
  add_many(edit tally, heavy, event("request", -7), one_in: 1000)
  for answer in [tally.count("request"), tally.sum("request")] {
    expect answer.even_if_unreliable().draws == 5000 + heavy
    expect effective_draws(answer) == heavy
    expect answer.warnings().has(:too_few_draws) == (heavy < 30)
    expect (answer is :reliable(_)) == (heavy == 30)
  }
}

test "small values don't make up for too few large ones" {
  var tally = Tally.new()
  tally.add(event("bytes", 1_000_000_000), Odds.certain())
  add_many(edit tally, 1000, event("bytes", 1), one_in: 10)
  add_many(edit tally, 3, event("bytes", 100_000), one_in: 10)
  expect tally.sum("bytes").warnings() == [:too_few_draws]
  expect tally.count("bytes") is :reliable(_)
}

test "a bundle's thinned events are one draw between them" {
  var tally = Tally.new()
  for _ in 0..5000 { tally.add(event("log"), Odds.fraction(9999, 10_000)) }
  thinned = Event { labels: ["log"], own_odds: Odds.one_in(2) }
  tally.add_bundle(List.filled(500, thinned), Odds.certain())
  expect tally.count("log").warnings() == [:too_few_draws]
  expect effective_draws(tally.count("log")) == 1
}

test "30 equal draws are enough, however their variances round" {
  odds = Odds.probability(each(0.999, 0.7, 0.3, 0.001, 1e-9))
  value = each(0.1, -3.0, 1e-60, 1e60)
  var tally = Tally.new()
  for _ in 0..30 {
    expect tally.sum("size").warnings().has(:too_few_draws)
    tally.add(Event { labels: ["size"], value: :real(value) }, odds)
  }

  expect tally.count("size") is :reliable(_) and tally.sum("size") is :reliable(_)
}

test "a draw that makes nearly all of the error is noticed at any magnitude" {
  unit = F64.powi(10.0, each(-170..=170))
  var tally = Tally.new()
  add_many(edit tally, 40, Event { labels: ["size"], value: :real(unit) }, one_in: 2)
  tally.add(Event { labels: ["size"], value: :real(1000.0 * unit) }, Odds.one_in(2))
  expect tally.sum("size").warnings().has(:too_few_draws)
}
