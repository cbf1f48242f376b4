// When an answer has the warning `:may_have_missed_events`: first by example, then by simulation.

import random
import sampled { Answer, Event, Odds, Standards, Tally }
import ./helpers { add_many, event, failure, found, over_requests, per_request }

const missed = "[unreliable: events at the longest odds may have been missed]"

fn add_payments(edit tally: Tally) {
  for cents in 1..=100 { tally.add(event("pay", cents), Odds.one_in(2)) }
}

fn printed_payments(tally: Tally) -> List<Text> {
  [tally.count("pay"), tally.sum("pay"), found(tally.average("pay"))].map(answer => "{answer}")
}

test "many draws at short odds don't hide that none came at a label's longest" {
  var early = Tally.new(), late = Tally.new()
  late.declare_default_longest_odds(Odds.one_in(1000))
  late.declare_longest_odds("pay", Odds.one_in(2))
  add_payments(edit late)
  numbers = printed_payments(late)
  expect numbers == ["200 (172 to 228)", "10100 (8488 to 11712)", "50.5 (46.5 to 54.5)"]
  late.declare_longest_odds("pay", Odds.one_in(1000))

  for one_in in [1000, 2] { early.declare_longest_odds("pay", Odds.one_in(one_in)) }
  add_payments(edit early)
  for tally in [early, late] {
    expect printed_payments(tally) == numbers.map(printed => "{printed} {missed}")
  }
}

test "a count is reliable once it could take one more event at its longest odds" {
  var tally = Tally.new()
  tally.declare_longest_odds("pay", Odds.one_in(10))
  add_many(edit tally, 214, event("pay"), one_in: 2)
  expect "{tally.count("pay")}" == "428 (387 to 469) {missed}"
  count = tally.count("pay").even_if_unreliable()
  expect count.draws == 214 and count.effective_draws == 214

  tally.add(event("pay"), Odds.one_in(2))
  expect "{tally.count("pay")}" == "430 (389 to 471)"
}

test "the warning goes by the minimum for effective draws" {
  (min_draws, effective) = each((30, 29), (2, 30))
  var tally = Tally.new(Standards { min_draws, min_effective_draws: effective })
  tally.declare_longest_odds("pay", Odds.one_in(10))
  add_many(edit tally, 214, event("pay"), one_in: 2)
  expect tally.count("pay").warnings()
    == if effective == 30 { [:may_have_missed_events] } else { [] }
}

test "odds whose variance is too large for a float give the warning, and no overflow" {
  var tally = Tally.new()
  tally.declare_default_longest_odds(Odds.probability(each(1e-50, 1e-100, 1e-300)))
  add_payments(edit tally)
  expect "{tally.count("pay")}" == "200 (172 to 228) {missed}"
}

// Each success has a size of its own, so that ratios of sums have some spread.
fn with_successes(successes: Int) -> Tally {
  var tally = over_requests()
  for size in 1..=successes {
    tally.add(Event { labels: ["request", "ok"], value: :whole(size) }, Odds.one_in(1000))
  }

  tally
}

test "a success rate isn't reliable if its sampled failures may all have been dropped" {
  var tally = with_successes(200)
  tally.declare_default_longest_odds(Odds.one_in(1000))
  tally.add(event("request"), Odds.certain())
  expect tally.count("ok") is :reliable(_) and tally.count("request") is :reliable(_)
  expect per_request(tally, "ok").warnings() == [:may_have_missed_events]
  expect tally.ratio(:sum("ok"), :count("request")) is some(:reliable(_))
}

test "a success rate with enough sampled failures is reliable" {
  var tally = with_successes(160)
  tally.declare_default_longest_odds(Odds.one_in(1000))
  add_many(edit tally, 40, event("request"), one_in: 1000)
  expect "{per_request(tally, "ok")}" == "0.800 (0.745 to 0.855)"
}

test "the event that a rate may have missed has the odds of either of its labels" {
  label = each("request", "ok", "other")
  var tally = with_successes(200)
  tally.declare_longest_odds(label, Odds.one_in(1000))
  tally.add(event("request"), Odds.certain())
  expect per_request(tally, "ok").warnings()
    == if label == "other" { [] } else { [:may_have_missed_events] }
}

test "a rate with no failures may have missed some, but a count over itself can't have" {
  var tally = with_successes(200)
  tally.declare_default_longest_odds(Odds.one_in(1000))
  expect per_request(tally, "ok").warnings() == [:no_spread, :may_have_missed_events]
  expect per_request(tally, "request").warnings() == [:no_spread]
}

// One of the batches of a service whose lone failures, kept at 1 in 1000, were all dropped.
fn batch(failures: Int) -> List<Event> {
  List.filled_by(1000, at => {
    Event { labels: ["request", if at < failures { "failed" } else { "ok" }] }
  })
}

fn with_batches() -> Tally {
  var tally = over_requests(default_one_in: 1000)
  for n in 0..100 { tally.add_bundle(batch(38 + 4 * (n % 2)), Odds.one_in(10)) }
  tally
}

test "a failure rate isn't reliable if its lone failures may all have been dropped" {
  tally = with_batches()
  expect "{per_request(tally, "failed")}" == "0.04000 (0.03963 to 0.04037) {missed}"
  expect "{per_request(tally, "ok")}" == "0.96000 (0.95963 to 0.96037) {missed}"
  expect "{tally.count("failed")}" == "40000 (32553 to 47447)"
}

test "a failure rate over kept tallies isn't reliable if its lone failures may all have been dropped" {
  var fleet = over_requests(default_one_in: 1000)
  for n in 0..100 {
    var host = over_requests()
    host.add_bundle(batch(38 + 4 * (n % 2)), Odds.certain())
    fleet.merge(host, Odds.one_in(10))
  }

  expect "{per_request(fleet, "failed")}" == "0.04000 (0.03963 to 0.04037) {missed}"
}

test "a failure rate is reliable if no failure has longer odds than its batches" {
  var tally = with_batches()
  tally.declare_longest_odds("failed", Odds.one_in(10))
  expect "{per_request(tally, "failed")}" == "0.04000 (0.03963 to 0.04037)"
}

test "a failure rate with enough failures at the longest odds is reliable" {
  var tally = over_requests(default_one_in: 1000)
  add_many(edit tally, 960, Event { labels: ["request", "ok"] }, one_in: 1000)
  add_many(edit tally, 40, failure, one_in: 1000)
  expect "{per_request(tally, "failed")}" == "0.0400 (0.0279 to 0.0521)"
}

// The rest sample populations whose events at the longest odds may well all be dropped. If those
// odds are declared, an answer should seldom be both reliable and wrong. They rely on no formula.

const samples = 200

// Twice the 5% of ranges that are meant to miss, which is three standard deviations above it.
const most_misleading = 20

// Samples some equal events. It skips to each one that's kept, since most are dropped.
fn offer(edit tally: Tally, edit rng: random.Rng, offered: Int, repeated: Event, one_in: Int) {
  var position = 0.0
  loop {
    position += 1.0 + ((1.0 - rng.float()).ln() / (1.0 - 1.0 / F64(one_in)).ln()).floor()
    if position > F64(offered) { return }
    tally.add(repeated, Odds.one_in(one_in))
  }
}

fn misleads(answer: Answer?, truth: F64) -> Bool {
  answer is some(:reliable(estimate)) and not (estimate.low <= truth <= estimate.high)
}

test "a count seldom misleads, however few events it expects to keep at its longest odds" {
  one_in = each(10, 30, 1000)
  failures = each(200, 1000)
  halves_kept = each(1, 4, 10, 120)
  requests = one_in * halves_kept / 2
  var rng = random.new(1), answers = List<Answer>()
  for _ in 0..samples {
    var tally = Tally.new()
    tally.declare_default_longest_odds(Odds.one_in(one_in))
    offer(edit tally, edit rng, failures, event("pay"), one_in: 2)
    offer(edit tally, edit rng, requests, event("pay"), one_in)
    answers.push(tally.count("pay"))
  }

  expect answers.count(answer => misleads(answer, F64(failures + requests))) <= most_misleading
  if halves_kept == 120 { expect answers.all(answer => answer is :reliable(_)) }
}

test "a success rate seldom misleads, however few sampled failures it expects to keep" {
  one_in = each(10, 1000)
  certain_failures = each(1, 40)
  halves_kept = each(1, 4, 10, 120)
  (successes, failures) = (200 * one_in, one_in * halves_kept / 2)
  var rng = random.new(1), answers = List<Answer?>()
  for _ in 0..samples {
    var tally = over_requests(default_one_in: one_in)
    offer(edit tally, edit rng, successes, Event { labels: ["request", "ok"] }, one_in)
    offer(edit tally, edit rng, failures, event("request"), one_in)
    add_many(edit tally, certain_failures, event("request"), one_in: 1)
    answers.push(tally.ratio(:count("ok"), :count("request")))
  }

  truth = F64(successes) / F64(successes + failures + certain_failures)
  expect answers.count(answer => misleads(answer, truth)) <= most_misleading
  if halves_kept == 120 { expect answers.all(answer => answer is some(:reliable(_))) }
}

// Twenty requests and some errors, which are kept or dropped together.
fn steady_batch(errors: Int) -> Tally {
  var tally = over_requests()
  add_many(edit tally, 20, event("request"), one_in: 1)
  add_many(edit tally, errors, event("error"), one_in: 1)
  tally
}

test "a rate over steady batches seldom misleads, whichever label also has lone events" {
  label = each("error", "request")
  halves_kept = each(1, 4, 120)
  (batches, lone) = ([steady_batch(9), steady_batch(11)], 25 * halves_kept)
  var rng = random.new(1), answers = List<Answer?>()
  for _ in 0..samples {
    var tally = Tally.new()
    tally.declare_longest_odds(label, Odds.one_in(50))
    for n in 0..200 {
      if rng.chance(0.5) { tally.merge(batches[n % 2], Odds.one_in(2)) }
    }

    offer(edit tally, edit rng, lone, event(label), one_in: 50)
    answers.push(tally.ratio(:count("error"), :count("request")))
  }

  truth = if label == "error" { F64(2000 + lone) / 4000.0 } else { 2000.0 / F64(4000 + lone) }
  expect answers.count(answer => misleads(answer, truth)) <= most_misleading
  if halves_kept == 120 { expect answers.all(answer => answer is some(:reliable(_))) }
}
