// Declared odds decide which totals are exact, and change no number. missed_events.tests has the
// warning that they can give.

import sampled { Event, NotFinite, Odds, Tally, Value }
import ./helpers { add_many, event, per_request }
import ./rows { Label, all_quantities, names }

// Only the failures of "pay" were kept.
fn add_traffic(edit tally: Tally) {
  tally.declare_denominator("request")
  add_many(edit tally, 100, Event { labels: ["request", "home"] }, one_in: 1000)
  add_many(edit tally, 40, Event { labels: ["request", "failed", "pay"] }, one_in: 1)
}

fn declare_only_failures_certain(edit tally: Tally) {
  tally.declare_default_longest_odds(Odds.one_in(1000))
  tally.declare_longest_odds("failed", Odds.certain())
}

test "the tally's odds stop a route from looking exact, and leave failures exact" {
  var early = Tally.new(), late = Tally.new()
  declare_only_failures_certain(edit early)
  add_traffic(edit early)
  add_traffic(edit late)
  expect "{late.count("pay")}" == "exactly 40"
  declare_only_failures_certain(edit late)

  for tally in [early, late] {
    expect "{tally.count("pay")}" == "40 [unreliable: too few draws]"
    expect "{tally.count("failed")}" == "exactly 40"
    expect "{tally.count("request")}" == "100040 (80450 to 119630)"
    expect "{per_request(tally, "failed")}" == "0.000400 (0.000322 to 0.000478)"
  }
}

test "certain odds don't undo a sampled event or declare_sampled" {
  var tally = Tally.new()
  tally.declare_longest_odds("pay", Odds.certain())
  add_many(edit tally, 30, event("pay"), one_in: 1000)
  expect "{tally.count("pay")}" == "30000 (19270 to 40730)"

  tally.declare_sampled("home")
  tally.declare_longest_odds("home", Odds.certain())
  add_many(edit tally, 40, event("home"), one_in: 1)
  expect "{tally.count("home")}" == "40 [unreliable: too few draws]"
}

test "a label that never arrived is exactly zero just if its declared odds are certain" {
  var tally = Tally.new()
  declare_only_failures_certain(edit tally)
  add_many(edit tally, each(0, 100), event("request"), one_in: 1000)
  expect "{tally.count("failed")}" == "exactly 0 [unreliable: too few draws]"
  expect "{tally.count("pay")}" == "0 [unreliable: too few draws]"
}

test "declaring a label's odds doesn't count as its first event" {
  var tally = Tally.new()
  tally.declare_longest_odds("request", Odds.one_in(1000))
  expect tally.labels().is_empty()
  expect tally.declare_denominator("request") succeeds
}

type OneIn = Int where 1 <= it <= 2
data Recorded { labels: List<Label>, value: Value, one_in: OneIn }

// The value and the standard error of every answer. They're printed so that NaN equals itself.
fn all_numbers(tally: Tally) -> List<Text> {
  var answers = Label.all.flat_map(label => [tally.count(label.name), tally.sum(label.name)])
  quantities = all_quantities()
  for above in quantities {
    answers.append(quantities.filter_map(below => tally.ratio(above, below)))
  }

  answers
    .map(answer => answer.even_if_unreliable())
    .map(estimate => "{estimate.value} ± {estimate.standard_error}")
}

fn expect_same_numbers(events: [Recorded], declared: [(Label?, OneIn)]) {
  var tally = Tally.new()
  for label in Label.all { tally.declare_denominator(label.name) }
  for recorded in events {
    labels = names(recorded.labels)
    tally.add(
      Event { labels, value: recorded.value },
      Odds.one_in(recorded.one_in),
    ) catch NotFinite(_) {}
  }

  before = all_numbers(tally)
  for (subject, one_in) in declared {
    match subject {
      some(label) => tally.declare_longest_odds(label.name, Odds.one_in(one_in))
      none => tally.declare_default_longest_odds(Odds.one_in(one_in))
    }

    expect all_numbers(tally) == before
  }
}

test "declaring odds changes no value or standard error" (
  events: List<Recorded>,
  first: (Label?, OneIn),
  second: (Label?, OneIn),
) {
  expect_same_numbers(events, [first, second])
}

test "declaring odds doesn't even change the error of a ratio that has overflowed" {
  huge = Recorded { labels: [:a], value: :real(1e308), one_in: 1 }
  other = Recorded { labels: [:b], value: :whole(1), one_in: 2 }
  expect_same_numbers([huge, huge, other], [(none, each(2, 1))])
}
