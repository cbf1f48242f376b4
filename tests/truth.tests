// Samples populations whose true totals are known, so these tests rely on no formula.

import random
import sampled { Answer, Event, Odds, Tally }
import ./helpers { is_close, over_requests }

// One way that the sampling could have gone so far.
data Outcome<T: Owned> { chance: F64, kept: T }

// Every subset of these events, each given as its value and its own odds.
fn thinnings(events: [(Int, Int)]) -> List<Outcome<List<Event>>> {
  var outcomes: List<Outcome<List<Event>>> = [Outcome { chance: 1.0, kept: [] }]
  for (value, one_in) in events {
    event = Event { labels: ["a"], value: :whole(value), own_odds: Odds.one_in(one_in) }
    for before in replace(edit outcomes, []) {
      chance = before.chance / F64(one_in)
      outcomes.push(Outcome { chance, kept: before.kept + [event] })
      outcomes.push(Outcome { chance: before.chance - chance, kept: before.kept })
    }
  }

  outcomes
}

fn offer_bundle(edit outcomes: List<Outcome<Tally>>, one_in: Int, events: [(Int, Int)]) {
  for before in replace(edit outcomes, []) {
    chance = before.chance / F64(one_in)
    outcomes.push(Outcome { chance: before.chance - chance, kept: before.kept })
    for thinning in thinnings(events) {
      var tally = before.kept
      tally.add_bundle(thinning.kept, Odds.one_in(one_in))
      outcomes.push(Outcome { chance: chance * thinning.chance, kept: tally })
    }
  }
}

fn offer_tally(edit outcomes: List<Outcome<Tally>>, one_in: Int, offered: [Outcome<Tally>]) {
  for before in replace(edit outcomes, []) {
    chance = before.chance / F64(one_in)
    outcomes.push(Outcome { chance: before.chance - chance, kept: before.kept })
    for other in offered {
      var tally = before.kept
      tally.merge(other.kept, Odds.one_in(one_in))
      outcomes.push(Outcome { chance: chance * other.chance, kept: tally })
    }
  }
}

fn nothing_offered() -> List<Outcome<Tally>> { [Outcome { chance: 1.0, kept: Tally.new() }] }

fn expect_unbiased(outcomes: [Outcome<Tally>], truth: F64) {
  var mean = 0.0, real_variance = 0.0, stated_variance = 0.0
  for outcome in outcomes {
    sum = outcome.kept.sum("a").even_if_unreliable()
    mean += outcome.chance * sum.value
    real_variance += outcome.chance * (sum.value - truth).powi(2)
    stated_variance += outcome.chance * sum.standard_error.powi(2)
  }

  expect is_close(mean, truth)
  expect is_close(stated_variance, real_variance)
}

test "over every possible sample, a sum and its variance average to the truth" {
  var outcomes = nothing_offered()
  offer_bundle(edit outcomes, 10, [(5, 1), (7, 3), (-2, 2)])
  offer_bundle(edit outcomes, 1, [(11, 1), (4, 5)])
  offer_bundle(edit outcomes, 3, [(20, 4), (1, 4)])
  expect_unbiased(outcomes, 46.0)
}

test "a sum and its variance average to the truth when tallies are sampled, and then sampled again" {
  var host = nothing_offered()
  offer_bundle(edit host, 10, [(5, 1), (7, 3)])
  offer_bundle(edit host, 1, [(11, 1), (-4, 5)])

  var region = nothing_offered()
  offer_tally(edit region, 3, host)
  offer_bundle(edit region, 2, [(20, 1)])

  var fleet = nothing_offered()
  offer_bundle(edit fleet, 4, [(1, 1)])
  offer_tally(edit fleet, 5, region)
  offer_tally(edit fleet, 2, host)
  expect_unbiased(fleet, 59.0)
}

// A trace's queries are all slow or all fast, which is what makes bundles matter.
fn make_trace(edit rng: random.Rng) -> List<Event> {
  labels: List<Text> = if rng.chance(0.02) { ["request", "failed"] } else { ["request"] }
  pace = 1 + rng.below(50)
  var events: List<Event> = [Event { labels }]
  for _ in 0..rng.below(8) {
    events.push(Event {
      labels: ["query"],
      value: :whole(pace + rng.below(5)),
      own_odds: Odds.one_in(2),
    })
  }

  events
}

fn sample(traces: [List<Event>], edit rng: random.Rng) -> Tally {
  var tally = over_requests()
  for events in traces {
    one_in = if events[0].labels.has("failed") { 1 } else { 20 }
    if rng.below(one_in) != 0 { continue }
    kept = events.filter(event => rng.chance(1.0 / event.own_odds.scale()))
    tally.add_bundle(kept, Odds.one_in(one_in))
  }

  tally
}

// Of 500 answers, how many have a range that holds the truth, how many are reliable, and how many
// are both.
data Score { covering: Int = 0, reliable: Int = 0, both: Int = 0 }

fn score(answers: [Answer?], truth: F64) -> Score {
  var counted = Score {}
  for found in answers {
    answer = found else continue
    estimate = answer.even_if_unreliable()
    covers = estimate.low <= truth <= estimate.high
    counted.covering += Int(covers)
    counted.reliable += Int(answer is :reliable(_))
    counted.both += Int(covers and answer is :reliable(_))
  }

  counted
}

// Samples one population 500 times, and scores five questions.
fn scores(population: Size) -> List<Score> {
  var rng = random.new(1)
  traces = List.filled_by(population, _ => make_trace(edit rng))
  requests = F64(population)
  failures = F64(traces.count(events => events[0].labels.has("failed")))
  queries = F64(traces.sum(events => events.size - 1))
  time = traces.sum(events => events.sum(event => event.value.to_float()))
  tallies = List.filled_by(500, _ => sample(traces, edit rng))
  [
    score(tallies.map(tally => some(tally.count("query"))), queries),
    score(tallies.map(tally => some(tally.sum("query"))), time),
    score(tallies.map(tally => tally.average("query")), time / queries),
    score(tallies.map(tally => tally.ratio(:sum("query"), :count("request"))), time / requests),
    score(
      tallies.map(tally => tally.ratio(:count("failed"), :count("request"))),
      failures / requests,
    ),
  ]
}

// Of 500 ranges, 475 should hold the truth, give or take three standard deviations.
test "on about 200 draws, 95% of ranges hold the truth, and nine answers in ten are reliable" {
  for counted in scores(4000) {
    expect 460 <= counted.covering <= 490 and counted.reliable >= 450
  }
}

test "on about 400 draws, 95% of answers are reliable and hold the truth" {
  set_time_limit(120s)
  for counted in scores(8000) { expect 460 <= counted.both <= 490 }
}

// A host's queries are all slow or all fast, and are recorded apart from its requests.
fn make_host(edit rng: random.Rng) -> List<Event> {
  pace = 1 + rng.below(50)
  requests = List.filled(2 + rng.below(3), Event { labels: ["request"] })
  requests + List.filled(4 + rng.below(4), Event { labels: ["query"], value: :whole(pace) })
}

fn sample_hosts(hosts: [List<Event>], edit rng: random.Rng) -> Tally {
  var fleet = Tally.new()
  for events in hosts {
    if rng.below(10) != 0 { continue }
    var host = over_requests()
    for event in events {
      if rng.chance(0.5) { host.add(event, Odds.one_in(2)) }
    }

    fleet.merge(host, Odds.one_in(10))
  }

  fleet
}

test "on about 300 kept tallies, 95% of ranges hold the truth, and nine answers in ten are reliable" {
  set_time_limit(120s)
  var rng = random.new(1)
  hosts = List.filled_by(3000, _ => make_host(edit rng))
  requests = F64(hosts.sum(events => events.count(event => event.labels.has("request"))))
  queries = F64(hosts.sum(events => events.size)) - requests
  time = hosts.sum(events => events.sum(event => event.value.to_float()))
  fleets = List.filled_by(500, _ => sample_hosts(hosts, edit rng))
  for counted in [
    score(fleets.map(fleet => some(fleet.count("query"))), queries),
    score(fleets.map(fleet => some(fleet.sum("query"))), time),
    score(fleets.map(fleet => fleet.average("query")), time / queries),
    score(fleets.map(fleet => fleet.ratio(:sum("query"), :count("request"))), time / requests),
  ] {
    expect 460 <= counted.covering <= 490 and counted.reliable >= 450
  }
}
