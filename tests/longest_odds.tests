// What declared odds say about events that may all have been dropped.

import sampled { Event, NotFinite, Odds, Standards, Tally, Value }
import ./helpers { add_many, event, failure, found, over_requests, per_request }
import ./rows { Label, all_quantities, names }

// Only the failures of "pay" were kept.
fn add_traffic(edit tally: Tally) {
  tally.declare_denominator("request")
  add_many(edit tally, 100, Event { labels: ["request", "home"] }, one_in: 1000)
  add_many(edit tally, 40, Event { labels: ["request", "failed", "pay"] }, one_in: 1)
}

fn declare_only_failures_certain(edit tally: Tally) {
  tally.declare_default_longest_odds(Odds.one_in(1000))
  tally.declare_longest_odds("failed", Odds.certain())
}

test "the tally's odds stop a route from looking exact, and leave failures exact" {
  var early = Tally.new(), late = Tally.new()
  declare_only_failures_certain(edit early)
  add_traffic(edit early)
  add_traffic(edit late)
  expect "{late.count("pay")}" == "exactly 40"
  declare_only_failures_certain(edit late)

  for tally in [early, late] {
    expect "{tally.count("pay")}" == "40 [unreliable: too few draws]"
    expect "{tally.count("failed")}" == "exactly 40"
    expect "{tally.count("request")}" == "100040 (80450 to 119630)"
    expect "{per_request(tally, "failed")}" == "0.000400 (0.000322 to 0.000478)"
  }
}

test "certain odds don't undo a sampled event or declare_sampled" {
  var tally = Tally.new()
  tally.declare_longest_odds("pay", Odds.certain())
  add_many(edit tally, 30, event("pay"), one_in: 1000)
  expect "{tally.count("pay")}" == "30000 (19270 to 40730)"

  tally.declare_sampled("home")
  tally.declare_longest_odds("home", Odds.certain())
  add_many(edit tally, 40, event("home"), one_in: 1)
  expect "{tally.count("home")}" == "40 [unreliable: too few draws]"
}

test "a label that never arrived is exactly zero just if its declared odds are certain" {
  var tally = Tally.new()
  declare_only_failures_certain(edit tally)
  add_many(edit tally, each(0, 100), event("request"), one_in: 1000)
  expect "{tally.count("failed")}" == "exactly 0 [unreliable: too few draws]"
  expect "{tally.count("pay")}" == "0 [unreliable: too few draws]"
}

test "declaring a label's odds doesn't count as its first event" {
  var tally = Tally.new()
  tally.declare_longest_odds("request", Odds.one_in(1000))
  expect tally.labels().is_empty()
  expect tally.declare_denominator("request") succeeds
}

const missed = "[unreliable: events at the longest odds may have been missed]"

fn add_payments(edit tally: Tally) {
  for cents in 1..=100 { tally.add(event("pay", cents), Odds.one_in(2)) }
}

fn printed_payments(tally: Tally) -> List<Text> {
  [tally.count("pay"), tally.sum("pay"), found(tally.average("pay"))].map(answer => "{answer}")
}

test "many draws at short odds don't hide that none came at a label's longest" {
  var early = Tally.new(), late = Tally.new()
  late.declare_default_longest_odds(Odds.one_in(1000))
  late.declare_longest_odds("pay", Odds.one_in(2))
  add_payments(edit late)
  numbers = printed_payments(late)
  expect numbers == ["200 (172 to 228)", "10100 (8488 to 11712)", "50.5 (46.5 to 54.5)"]
  late.declare_longest_odds("pay", Odds.one_in(1000))

  for one_in in [1000, 2] { early.declare_longest_odds("pay", Odds.one_in(one_in)) }
  add_payments(edit early)
  for tally in [early, late] {
    expect printed_payments(tally) == numbers.map(printed => "{printed} {missed}")
  }
}

test "a count is reliable once it could take one more event at its longest odds" {
  var tally = Tally.new()
  tally.declare_longest_odds("pay", Odds.one_in(10))
  add_many(edit tally, 214, event("pay"), one_in: 2)
  expect "{tally.count("pay")}" == "428 (387 to 469) {missed}"
  count = tally.count("pay").even_if_unreliable()
  expect count.draws == 214 and count.effective_draws == 214

  tally.add(event("pay"), Odds.one_in(2))
  expect "{tally.count("pay")}" == "430 (389 to 471)"
}

test "the warning goes by the minimum for effective draws" {
  (min_draws, effective) = each((30, 29), (2, 30))
  var tally = Tally.new(Standards { min_draws, min_effective_draws: effective })
  tally.declare_longest_odds("pay", Odds.one_in(10))
  add_many(edit tally, 214, event("pay"), one_in: 2)
  expect tally.count("pay").warnings()
    == if effective == 30 { [:may_have_missed_events] } else { [] }
}

test "odds whose variance is too large for a float give the warning, and no overflow" {
  var tally = Tally.new()
  tally.declare_default_longest_odds(Odds.probability(each(1e-50, 1e-100, 1e-300)))
  add_payments(edit tally)
  expect "{tally.count("pay")}" == "200 (172 to 228) {missed}"
}

// Each success has a size of its own, so that ratios of sums have some spread.
fn with_successes(successes: Int) -> Tally {
  var tally = over_requests()
  for size in 1..=successes {
    tally.add(Event { labels: ["request", "ok"], value: :whole(size) }, Odds.one_in(1000))
  }

  tally
}

test "a success rate isn't reliable if its sampled failures may all have been dropped" {
  var tally = with_successes(200)
  tally.declare_default_longest_odds(Odds.one_in(1000))
  tally.add(event("request"), Odds.certain())
  expect tally.count("ok") is :reliable(_) and tally.count("request") is :reliable(_)
  expect per_request(tally, "ok").warnings() == [:may_have_missed_events]
  expect tally.ratio(:sum("ok"), :count("request")) is some(:reliable(_))
}

test "a success rate with enough sampled failures is reliable" {
  var tally = with_successes(160)
  tally.declare_default_longest_odds(Odds.one_in(1000))
  add_many(edit tally, 40, event("request"), one_in: 1000)
  expect "{per_request(tally, "ok")}" == "0.800 (0.745 to 0.855)"
}

test "the event that a rate may have missed has the odds of either of its labels" {
  label = each("request", "ok", "other")
  var tally = with_successes(200)
  tally.declare_longest_odds(label, Odds.one_in(1000))
  tally.add(event("request"), Odds.certain())
  expect per_request(tally, "ok").warnings()
    == if label == "other" { [] } else { [:may_have_missed_events] }
}

test "a rate with no failures may have missed some, but a count over itself can't have" {
  var tally = with_successes(200)
  tally.declare_default_longest_odds(Odds.one_in(1000))
  expect per_request(tally, "ok").warnings() == [:no_spread, :may_have_missed_events]
  expect per_request(tally, "request").warnings() == [:no_spread]
}

type OneIn = Int where 1 <= it <= 2
data Recorded { labels: List<Label>, value: Value, one_in: OneIn }

// The value and the standard error of every answer. They're printed so that NaN equals itself.
fn all_numbers(tally: Tally) -> List<Text> {
  var answers = Label.all.flat_map(label => [tally.count(label.name), tally.sum(label.name)])
  quantities = all_quantities()
  for above in quantities {
    answers.append(quantities.filter_map(below => tally.ratio(above, below)))
  }

  answers
    .map(answer => answer.even_if_unreliable())
    .map(estimate => "{estimate.value} ± {estimate.standard_error}")
}

fn expect_same_numbers(events: [Recorded], declared: [(Label?, OneIn)]) {
  var tally = Tally.new()
  for label in Label.all { tally.declare_denominator(label.name) }
  for recorded in events {
    labels = names(recorded.labels)
    tally.add(
      Event { labels, value: recorded.value },
      Odds.one_in(recorded.one_in),
    ) catch NotFinite(_) {}
  }

  before = all_numbers(tally)
  for (subject, one_in) in declared {
    match subject {
      some(label) => tally.declare_longest_odds(label.name, Odds.one_in(one_in))
      none => tally.declare_default_longest_odds(Odds.one_in(one_in))
    }

    expect all_numbers(tally) == before
  }
}

test "declaring odds changes no value or standard error" (
  events: List<Recorded>,
  first: (Label?, OneIn),
  second: (Label?, OneIn),
) {
  expect_same_numbers(events, [first, second])
}

test "declaring odds doesn't even change the error of a ratio that has overflowed" {
  huge = Recorded { labels: [:a], value: :real(1e308), one_in: 1 }
  other = Recorded { labels: [:b], value: :whole(1), one_in: 2 }
  expect_same_numbers([huge, huge, other], [(none, each(2, 1))])
}

// One of the batches of a service whose lone failures, kept at 1 in 1000, were all dropped.
fn batch(failures: Int) -> List<Event> {
  List.filled_by(1000, at => {
    Event { labels: ["request", if at < failures { "failed" } else { "ok" }] }
  })
}

fn with_batches() -> Tally {
  var tally = over_requests(default_one_in: 1000)
  for n in 0..100 { tally.add_bundle(batch(38 + 4 * (n % 2)), Odds.one_in(10)) }
  tally
}

test "a failure rate isn't reliable if its lone failures may all have been dropped" {
  tally = with_batches()
  expect "{per_request(tally, "failed")}" == "0.04000 (0.03963 to 0.04037) {missed}"
  expect "{per_request(tally, "ok")}" == "0.96000 (0.95963 to 0.96037) {missed}"
  expect "{tally.count("failed")}" == "40000 (32553 to 47447)"
}

test "nor is it if each batch was a tally of its own" {
  var fleet = over_requests(default_one_in: 1000)
  for n in 0..100 {
    var host = over_requests()
    host.add_bundle(batch(38 + 4 * (n % 2)), Odds.certain())
    fleet.merge(host, Odds.one_in(10))
  }

  expect "{per_request(fleet, "failed")}" == "0.04000 (0.03963 to 0.04037) {missed}"
}

test "a failure rate is reliable if no failure has longer odds than its batches" {
  var tally = with_batches()
  tally.declare_longest_odds("failed", Odds.one_in(10))
  expect "{per_request(tally, "failed")}" == "0.04000 (0.03963 to 0.04037)"
}

test "a failure rate with enough failures at the longest odds is reliable" {
  var tally = over_requests(default_one_in: 1000)
  add_many(edit tally, 960, Event { labels: ["request", "ok"] }, one_in: 1000)
  add_many(edit tally, 40, failure, one_in: 1000)
  expect "{per_request(tally, "failed")}" == "0.0400 (0.0279 to 0.0521)"
}
