// Counts and sums.

import sampled { Event, NotFinite, Odds, Standards, Tally }
import ./helpers { add_many, event, failure, is_close }

test "ordinary requests are scaled up, and failures that were all kept are exact" {
  var tally = Tally.new()
  add_many(edit tally, 100, event("request", 5), one_in: 1000)
  add_many(edit tally, 40, Event { labels: ["request", "failed"], value: :whole(2) }, one_in: 1)

  expect tally.labels() == ["request", "failed"]
  expect "{tally.count("request")}" == "100040 (80450 to 119630)"
  expect "{tally.sum("request")}" == "500080 (402131 to 598029)"
  expect "{tally.count("failed")}" == "exactly 40"
  expect "{tally.sum("failed")}" == "exactly 80"
}

test "an unsampled sum is exact where a float would round and an Int would overflow" {
  var tally = Tally.new()
  add_many(edit tally, 31, event("bytes", Int.max_value()), one_in: 1)
  sum = tally.sum("bytes").even_if_unreliable()
  expect sum.exact == 31 * i128(Int.max_value())
  expect sum.standard_error == 0.0 and sum.low == sum.value and sum.high == sum.value
}

test "a bundle is one draw, however many events it holds" {
  var tally = Tally.new()
  tally.add_bundle(List.filled(500, event("span")), Odds.one_in(10))
  expect tally.count("span").warnings().has(:too_few_draws)
  count = tally.count("span").even_if_unreliable()
  expect count.value == 5000.0 and count.draws == 1
  expect is_close(count.standard_error, 500.0 * F64.sqrt(90.0))
}

test "an event that was thinned out of a certain bundle is sampled" {
  var tally = Tally.new()
  thinned = Event { labels: ["log"], own_odds: Odds.one_in(4) }
  tally.add_bundle([event("request"), thinned, thinned], Odds.certain())
  logs = tally.count("log").even_if_unreliable()
  expect logs.value == 8.0 and logs.exact is none and logs.draws == 1
  expect is_close(logs.standard_error, F64.sqrt(24.0))
  expect tally.count("request").even_if_unreliable().exact == 1
}

test "many certain events don't make up for too few sampled ones" {
  var tally = Tally.new()
  add_many(edit tally, 1000, event("request"), one_in: 1)
  add_many(edit tally, 2, event("request"), one_in: 10)
  expect tally.count("request").warnings() == [:too_few_draws]
}

test "a sum doesn't rest on draws whose value is zero" {
  var tally = Tally.new()
  add_many(edit tally, 100, event("retries", 0), one_in: 10)
  expect tally.count("retries") is :reliable(_)
  expect tally.sum("retries") is :unreliable(sum, _) and sum.draws == 0 and sum.exact is none
}

test "too few draws are marked even if the total is exact" {
  var tally = Tally.new(Standards { min_draws: 4 })
  add_many(edit tally, 3, event("failed"), one_in: 1)
  expect "{tally.count("failed")}" == "exactly 3 [unreliable: too few draws]"
  tally.add(event("failed"), Odds.certain())
  expect "{tally.count("failed")}" == "exactly 4"
}

test "a count's range never goes below what was recorded" {
  var tally = Tally.new()
  add_many(edit tally, 2, event("rare"), one_in: 1000)
  expect tally.count("rare").even_if_unreliable().low == 2.0
}

test "a label that's listed twice counts once" {
  var tally = Tally.new()
  var labels: List<Text> = ["a", "b", "a"]
  for n in 0..each(0, 5, 6, 100) { labels.insert(1, "{n}") }
  tally.add(Event { labels }, Odds.certain())
  expect labels.all(label => tally.count(label).even_if_unreliable().exact == 1)
}

test "a bundle with a value that isn't finite is refused whole" {
  var tally = Tally.new()
  bad = Event { labels: ["b"], value: :real(each(F64.nan(), F64.infinity(), -F64.infinity())) }
  expect tally.add_bundle([event("a"), bad], Odds.one_in(2)) fails NotFinite { position: 1 }
  expect tally.labels().is_empty()
}

test "a sum that outgrows a float says so, and leaves the count alone" {
  var tally = Tally.new()
  add_many(edit tally, 50, Event { labels: ["huge"], value: :real(1e308) }, one_in: each(1, 10))
  expect tally.sum("huge").warnings().has(:overflow)
  expect tally.count("huge") is :reliable(_)
}

test "a label that's declared as sampled isn't exact just because only certain events arrived" {
  var tally = Tally.new()
  tally.declare_sampled("request")
  add_many(edit tally, 40, failure, one_in: 1)
  expect "{tally.count("request")}" == "40 [unreliable: too few draws]"
  expect "{tally.count("failed")}" == "exactly 40"
}

test "a label that never arrived is exactly zero only while nothing has been sampled" {
  var tally = Tally.new()
  tally.add(event("request"), Odds.certain())
  expect "{tally.count("rare")}" == "exactly 0 [unreliable: too few draws]"
  tally.add(event("request"), Odds.one_in(2))
  expect "{tally.count("rare")}" == "0 [unreliable: too few draws]"
}

test "an event with no labels adds no label, but shows whether anything is sampled" {
  var tally = Tally.new()
  tally.add(Event { labels: [] }, Odds.certain())
  expect "{tally.count("rare")}" == "exactly 0 [unreliable: too few draws]"
  tally.add(Event { labels: [] }, Odds.one_in(2))
  expect "{tally.count("rare")}" == "0 [unreliable: too few draws]"
  expect tally.labels().is_empty()
}

test "a float counts as a whole number only if an Int holds it" {
  var tally = Tally.new()
  limit = F64.powi(2.0, 63)
  tally.add(Event { labels: ["least"], value: :real(-limit) }, Odds.certain())
  tally.add(Event { labels: ["beyond"], value: :real(limit) }, Odds.certain())
  expect tally.sum("least").even_if_unreliable().exact == i128(Int.min_value())
  beyond = tally.sum("beyond").even_if_unreliable()
  expect beyond.exact is none and beyond.value == limit and beyond.standard_error == 0.0
}

test "values whose variance is too small for a float aren't taken to have no error" {
  var tally = Tally.new()
  add_many(edit tally, 50, Event { labels: ["tiny"], value: :real(1e-200) }, one_in: 10)
  expect tally.sum("tiny").warnings() == [:too_few_draws]
}

test "an empty bundle is no draw, and one with many labels is one draw for each" {
  var tally = Tally.new()
  tally.declare_denominator("all")
  tally.add_bundle([], Odds.one_in(2))
  tally.add_bundle(List.filled_by(20_000, n => Event { labels: ["all", "{n}"] }), Odds.one_in(2))
  expect tally.labels().size == 20_001
  expect tally.labels().all(label => tally.count(label).even_if_unreliable().draws == 1)
}

test "declaring a label as sampled also covers the events that came before" {
  var tally = Tally.new()
  add_many(edit tally, 40, event("request"), one_in: 1)
  tally.declare_sampled("request")
  expect "{tally.sum("request")}" == "40 [unreliable: too few draws]"
  expect tally.average("request") is some(:unreliable(_, [:too_few_draws, :no_spread]))
}

test "a fraction survives values that cancel within its bundle, in either order" {
  large = each(1e30, -1e30)
  values = each([large, 0.25, -large], [0.25, large, -large])
  var tally = Tally.new()
  tally.add_bundle(values.map(x => Event { labels: ["change"], value: :real(x) }), Odds.certain())
  expect tally.sum("change").even_if_unreliable().value == 0.25
}

test "a bundle whose values cancel is a draw for the count, but not for the sum" {
  size = each(5.0, 0.1)
  var tally = Tally.new()
  tally.add_bundle(
    [size, -size].map(x => Event { labels: ["change"], value: :real(x) }),
    Odds.one_in(2),
  )
  expect tally.count("change").even_if_unreliable().draws == 1
  expect tally.sum("change").even_if_unreliable().draws == 0
}
