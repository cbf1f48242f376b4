// What declared odds say about events that may all have been dropped.

import sampled { Answer, Event, Odds, Tally }
import ./helpers { add_many, event }

fn found(answer: Answer?) -> Answer { answer else panic("the test recorded the denominator") }

fn per_request(tally: Tally, label: Str) -> Answer {
  found(tally.ratio(:count(label), :count("request")))
}

// Only the failures of "pay" were kept.
fn add_traffic(edit tally: Tally) {
  tally.declare_denominator("request")
  add_many(edit tally, 100, Event { labels: ["request", "home"] }, one_in: 1000)
  add_many(edit tally, 40, Event { labels: ["request", "failed", "pay"] }, one_in: 1)
}

fn declare_only_failures_certain(edit tally: Tally) {
  tally.declare_default_longest_odds(Odds.one_in(1000))
  tally.declare_longest_odds("failed", Odds.certain())
}

test "the tally's odds stop a route from looking exact, and leave failures exact" {
  var early = Tally.new(), late = Tally.new()
  declare_only_failures_certain(edit early)
  add_traffic(edit early)
  add_traffic(edit late)
  expect "{late.count("pay")}" == "exactly 40"
  declare_only_failures_certain(edit late)

  for tally in [early, late] {
    expect "{tally.count("pay")}" == "40 [unreliable: too few draws]"
    expect "{tally.count("failed")}" == "exactly 40"
    expect "{tally.count("request")}" == "100040 (80450 to 119630)"
    expect "{per_request(tally, "failed")}" == "0.000400 (0.000322 to 0.000478)"
  }
}

test "certain odds don't undo a sampled event or declare_sampled" {
  var tally = Tally.new()
  tally.declare_longest_odds("pay", Odds.certain())
  add_many(edit tally, 30, event("pay"), one_in: 1000)
  expect "{tally.count("pay")}" == "30000 (19270 to 40730)"

  tally.declare_sampled("home")
  tally.declare_longest_odds("home", Odds.certain())
  add_many(edit tally, 40, event("home"), one_in: 1)
  expect "{tally.count("home")}" == "40 [unreliable: too few draws]"
}

test "a label that never arrived is exactly zero just if its declared odds are certain" {
  var tally = Tally.new()
  declare_only_failures_certain(edit tally)
  add_many(edit tally, each(0, 100), event("request"), one_in: 1000)
  expect "{tally.count("failed")}" == "exactly 0 [unreliable: too few draws]"
  expect "{tally.count("pay")}" == "0 [unreliable: too few draws]"
}

test "declaring a label's odds doesn't count as its first event" {
  var tally = Tally.new()
  tally.declare_longest_odds("request", Odds.one_in(1000))
  expect tally.labels().is_empty()
  expect tally.declare_denominator("request") succeeds
}
