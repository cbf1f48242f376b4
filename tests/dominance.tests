// When an answer has the warning `:dominated`.

import sampled { Odds, Standards, Tally }
import ./helpers { add_many, event }

// It estimates 2,000 requests, whose values add up to 2,000.
fn lightly_sampled(standards: Standards = Standards {}) -> Tally {
  var tally = Tally.new(standards)
  add_many(edit tally, 1000, event("request"), one_in: 2)
  tally
}

test "one event at long odds dominates a count" {
  var tally = lightly_sampled()
  expect tally.count("request") is :reliable(_)
  tally.add(event("request"), Odds.one_in(1000))
  expect tally.count("request").warnings() == [:too_few_draws, :dominated]
}

test "one large sampled value of either sign dominates a sum, but not the count" {
  var tally = lightly_sampled()
  tally.add(event("request", each(5000, -5000)), Odds.one_in(2))
  expect tally.sum("request").warnings() == [:too_few_draws, :dominated]
  expect tally.count("request") is :reliable(_)
}

test "a large value that was certain to be kept doesn't dominate" {
  var tally = lightly_sampled()
  tally.add(event("request", 1_000_000), Odds.certain())
  expect tally.sum("request") is :reliable(_)
}

test "large certain values that cancel don't hide a heavy draw" {
  var tally = lightly_sampled()
  for value in [1_000_000, -1_000_000] { tally.add(event("request", value), Odds.certain()) }
  tally.add(event("request"), Odds.one_in(1000))
  expect tally.sum("request").warnings() == [:too_few_draws, :dominated]
}

test "a bundle of light events is one heavy draw" {
  var tally = lightly_sampled()
  tally.add_bundle(List.filled(2000, event("request")), Odds.one_in(2))
  expect tally.count("request").warnings() == [:too_few_draws, :dominated]
}

test "many draws at the same long odds don't dominate" {
  var tally = lightly_sampled()
  add_many(edit tally, 30, event("request"), one_in: 1_000_000)
  expect tally.count("request") is :reliable(_)
}

test "the caller can allow a larger share" {
  var tally = lightly_sampled(Standards { max_heavy_share: 0.5 })
  tally.add(event("request"), Odds.one_in(1000))
  expect tally.count("request").warnings() == [:too_few_draws]

  // Here scaling the five heaviest supplies half, and the error is shared by enough draws.
  add_many(edit tally, 40, event("change", 100), one_in: 2)
  tally.add(event("change", -7000), Odds.certain())
  expect tally.sum("change") is :reliable(_)
}

test "the line is where scaling the five heaviest draws supplies a quarter of the total" {
  sign = each(1, -1)
  var tally = Tally.new()

  // Scaling adds 100 to each of the five heaviest, and the total is 2,000.
  add_many(edit tally, 40, event("change", 100 * sign), one_in: 2)
  tally.add(event("change", -6000 * sign), Odds.certain())
  expect tally.sum("change") is :reliable(_)
  tally.add(event("change", -sign), Odds.certain())
  expect tally.sum("change").warnings() == [:dominated]
}

test "a sum isn't dominated just because it's negative" {
  var tally = Tally.new()
  add_many(edit tally, 100, event("refund", -5), one_in: each(1, 10))
  expect tally.sum("refund") is :reliable(_)
}

test "rounding within a certain bundle isn't mistaken for scaling" {
  var tally = Tally.new()
  add_many(edit tally, 30, event("change", 0), one_in: 1)
  tally.add_bundle([1 << 60, 1, -(1 << 60)].map(value => event("change", value)), Odds.certain())
  expect "{tally.sum("change")}" == "exactly 1"
}
