// Samples populations whose events at the longest odds may well all be dropped. If those odds are
// declared, an answer should seldom be both reliable and wrong. This relies on no formula.

import random
import sampled { Answer, Event, Odds, Tally }
import ./helpers { add_many, event, over_requests }

const samples = 200

// Twice the 5% of ranges that are meant to miss, which is three standard deviations above it.
const most_misleading = 20

// Samples some equal events. It skips to each one that's kept, since most are dropped.
fn offer(edit tally: Tally, edit rng: random.Rng, offered: Int, repeated: Event, one_in: Int) {
  var position = 0.0
  loop {
    position += 1.0 + ((1.0 - rng.float()).ln() / (1.0 - 1.0 / F64(one_in)).ln()).floor()
    if position > F64(offered) { return }
    tally.add(repeated, Odds.one_in(one_in))
  }
}

fn misleads(answer: Answer?, truth: F64) -> Bool {
  answer is some(:reliable(estimate)) and not (estimate.low <= truth <= estimate.high)
}

test "a count seldom misleads, however few events it expects to keep at its longest odds" {
  one_in = each(10, 30, 1000)
  failures = each(200, 1000)
  halves_kept = each(1, 4, 10, 120)
  requests = one_in * halves_kept / 2
  var rng = random.new(1), answers = List<Answer>()
  for _ in 0..samples {
    var tally = Tally.new()
    tally.declare_default_longest_odds(Odds.one_in(one_in))
    offer(edit tally, edit rng, failures, event("pay"), one_in: 2)
    offer(edit tally, edit rng, requests, event("pay"), one_in)
    answers.push(tally.count("pay"))
  }

  expect answers.count(answer => misleads(answer, F64(failures + requests))) <= most_misleading
  if halves_kept == 120 { expect answers.all(answer => answer is :reliable(_)) }
}

test "a success rate seldom misleads, however few sampled failures it expects to keep" {
  one_in = each(10, 1000)
  certain_failures = each(1, 40)
  halves_kept = each(1, 4, 10, 120)
  (successes, failures) = (200 * one_in, one_in * halves_kept / 2)
  var rng = random.new(1), answers = List<Answer?>()
  for _ in 0..samples {
    var tally = over_requests(default_one_in: one_in)
    offer(edit tally, edit rng, successes, Event { labels: ["request", "ok"] }, one_in)
    offer(edit tally, edit rng, failures, event("request"), one_in)
    add_many(edit tally, certain_failures, event("request"), one_in: 1)
    answers.push(tally.ratio(:count("ok"), :count("request")))
  }

  truth = F64(successes) / F64(successes + failures + certain_failures)
  expect answers.count(answer => misleads(answer, truth)) <= most_misleading
  if halves_kept == 120 { expect answers.all(answer => answer is some(:reliable(_))) }
}

// Twenty requests and some errors, which are kept or dropped together.
fn batch(errors: Int) -> Tally {
  var tally = over_requests()
  add_many(edit tally, 20, event("request"), one_in: 1)
  add_many(edit tally, errors, event("error"), one_in: 1)
  tally
}

test "a rate over steady batches seldom misleads, whichever label also has lone events" {
  label = each("error", "request")
  halves_kept = each(1, 4, 120)
  (batches, lone) = ([batch(9), batch(11)], 25 * halves_kept)
  var rng = random.new(1), answers = List<Answer?>()
  for _ in 0..samples {
    var tally = Tally.new()
    tally.declare_longest_odds(label, Odds.one_in(50))
    for n in 0..200 {
      if rng.chance(0.5) { tally.merge(batches[n % 2], Odds.one_in(2)) }
    }

    offer(edit tally, edit rng, lone, event(label), one_in: 50)
    answers.push(tally.ratio(:count("error"), :count("request")))
  }

  truth = if label == "error" { F64(2000 + lone) / 4000.0 } else { 2000.0 / F64(4000 + lone) }
  expect answers.count(answer => misleads(answer, truth)) <= most_misleading
  if halves_kept == 120 { expect answers.all(answer => answer is some(:reliable(_))) }
}
