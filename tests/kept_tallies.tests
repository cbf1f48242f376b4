// Merges that are given the odds at which the other tally was kept.

import sampled { Event, Odds, Tally, TooLarge, Undeclared }
import ./helpers {
  add_many, doubled, event, failure, merged, minute_on_host, over_requests, per_request, reloaded,
  tally_with,
}

fn each_kept(tallies: [Tally], one_in: Int) -> Tally {
  var receiver = Tally.new()
  for other in tallies { receiver.merge(other, Odds.one_in(one_in)) }
  receiver
}

test "a merge at certain odds is one with none" {
  host = minute_on_host()
  certain = each(Odds.certain(), Odds.one_in(1), Odds.probability(1.0))
  var fleet = Tally.new()
  for _ in 0..3 { fleet.merge(reloaded(host), certain) }
  expect "{fleet.count("request")}" == "60036 (44862 to 75210)"
  expect "{fleet.count("failed")}" == "exactly 36"
  expect "{per_request(fleet, "failed")}" == "0.000600 (0.000448 to 0.000751)"
  expect fleet.save() == merged([Tally.new(), host, host, host]).save()
}

test "a kept tally's counts and sums are scaled up" {
  fleet = each_kept(List.filled(40, tally_with(1, event("backup", 5), one_in: 1)), one_in: 10)
  expect "{fleet.count("backup")}" == "400 (282 to 518)"
  expect "{fleet.sum("backup")}" == "2000 (1412 to 2588)"
}

test "a merge's odds are one more stage, whether or not anything was saved and loaded" {
  hosts = List.filled_by(100, n => tally_with(1, event("query", n + 1), one_in: 20))
  rolled_up = each_kept(each(hosts, hosts.map(reloaded)), one_in: 50)
  fleet = each(rolled_up, reloaded(rolled_up))
  expect "{fleet.count("query")}" == "100000 (80410 to 119590)"
  expect fleet.average("query") is some(mean) and "{mean}" == "50.5 (44.8 to 56.2)"
}

test "neither what the receiver held nor the other tally itself is scaled" {
  var receiver = tally_with(40, event("failed"), one_in: 1)
  other = tally_with(1, event("backup"), one_in: 1)
  receiver.merge(other, Odds.one_in(10))
  expect "{receiver.count("failed")}" == "exactly 40"
  expect receiver.count("backup") is :unreliable(count, _)
    and count.value == 10.0
    and count.exact is none
  expect other.count("backup").even_if_unreliable().exact == 1
}

test "a label that a kept tally declared certain is no longer exact" {
  var other = Tally.new()
  other.declare_longest_odds("failed", Odds.certain())
  var receiver = copy other
  add_many(edit receiver, 40, event("failed"), one_in: 1)
  receiver.merge(other, Odds.one_in(10))
  expect "{receiver.count("failed")}" == "40 [unreliable: too few draws]"
}

test "a kept tally's default odds are lengthened" {
  var other = Tally.new()
  other.declare_default_longest_odds(Odds.one_in(10))
  var receiver = copy other
  add_many(edit receiver, 100, event("request"), one_in: 10)
  expect "{receiver.count("request")}" == "1000 (814 to 1186)"

  var told_directly = copy receiver
  told_directly.declare_default_longest_odds(Odds.one_in(100))
  receiver.merge(other, Odds.one_in(10))
  expect receiver == told_directly
  expect receiver.count("request") is :unreliable(count, [:may_have_missed_events])
    and "{count}" == "1000 (814 to 1186)"
}

test "a rate works over kept tallies, until one hasn't declared its denominator" {
  var fleet = Tally.new()
  for n in 0..100 {
    var host = over_requests()
    host.add(if n < 40 { failure } else { event("request") }, Odds.certain())
    fleet.merge(host, Odds.one_in(10))
  }

  expect "{per_request(fleet, "failed")}" == "0.400 (0.309 to 0.491)"
  fleet.merge(tally_with(1, event("request"), one_in: 1), Odds.one_in(10))
  expect per_request(fleet, "failed") fails Undeclared { label: "request" }
}

test "a rate works over kept tallies whose bundles were thinned" {
  log = Event { labels: ["log"], own_odds: Odds.one_in(4) }
  var fleet = Tally.new()
  for n in 0..60 {
    var host = over_requests()
    host.add_bundle([event("request")] + List.filled(1 + n / 20, log), Odds.certain())
    fleet.merge(host, Odds.one_in(5))
  }

  expect "{fleet.count("request")}" == "300 (232 to 368)"
  expect "{fleet.count("log")}" == "2400 (1790 to 3010)"
  expect fleet.ratio(:count("log"), :count("request")) is some(:reliable(rate))
    and "{rate}" == "8.00 (7.08 to 8.92)"
    and (rate.draws, rate.effective_draws) == (60, 40)
}

test "a kept tally is one draw, however many events it holds" {
  host = tally_with(1000, event("request"), one_in: 1)
  expect "{each_kept(List.filled(30, host), one_in: 10).count("request")}"
    == "300000 (198157 to 401843)"
  expect each_kept(List.filled(29, host), one_in: 10).count("request")
      is :unreliable(short, [:too_few_draws])
    and short.draws == 29
}

test "one kept tally of many light events can dominate" {
  var fleet = tally_with(1000, event("request"), one_in: 2)
  fleet.merge(tally_with(1000, event("request"), one_in: 1), Odds.one_in(3))
  expect fleet.count("request").warnings() == [:too_few_draws, :dominated]
}

test "a kept tally's label is never exact, even at odds just short of certain or with a sum of 0" {
  var fleet = tally_with(40, event("failed", 0), one_in: 1)
  fleet.declare_longest_odds("failed", Odds.certain())
  nearly = Odds.fraction(Int.max_value() - 1, Int.max_value())
  fleet.merge(tally_with(1, event("failed", 0), one_in: 1), each(nearly, Odds.one_in(10)))
  for answer in [fleet.count("failed"), fleet.sum("failed")] {
    expect answer.even_if_unreliable().exact is none
  }
}

test "after even an empty tally is kept at odds, a label that never arrived isn't exactly 0" {
  expect "{each_kept([Tally.new()], one_in: 10).count("failed")}" == "0 [unreliable: too few draws]"
}

test "odds that together are too long for a float don't stop a merge" {
  remote = Odds.probability(1e-200)
  var other = Tally.new()
  other.declare_default_longest_odds(remote)
  other.add(event("rare"), remote)

  var fleet = tally_with(100, event("request"), one_in: 10)
  fleet.merge(other, remote)
  loaded = reloaded(fleet)
  expect loaded.count("rare").warnings().has(:overflow)
  expect loaded.count("request") is :unreliable(count, [:may_have_missed_events])
    and "{count}" == "1000 (814 to 1186)"
}

test "a kept tally needs room for just one draw, and changes nothing if there's none" {
  one = tally_with(1, event("tick"), one_in: 1)
  full = merged(List.filled_by(63, times => doubled(one, times)))
  expect each_kept([full, full], one_in: 2).count("tick").even_if_unreliable().draws == 2

  var receiver = copy full
  expect receiver.merge(one, Odds.one_in(2)) fails TooLarge { label: "tick" }
  expect receiver.save() == full.save()
}

test "a dropped outage can't show, but one that's always kept is added as it is" {
  var fleet = Tally.new()
  fleet.declare_longest_odds("failed", Odds.one_in(10))
  for _ in 0..100 {
    fleet.merge(tally_with(5, event("failed"), one_in: 1), Odds.one_in(10))
  }

  expect "{fleet.count("failed")}" == "5000 (4070 to 5930)"

  fleet.merge(tally_with(20_000, event("failed"), one_in: 1), Odds.certain())
  expect "{fleet.count("failed")}" == "25000 (24070 to 25930)"
}
