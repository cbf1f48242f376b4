// How each refusal prints.

import sampled { Event, Odds, Tally }
import ./helpers { doubled, event, tally_with }

fn reason_against<E: Shown>(call: fn() fails E) -> Text {
  call() catch refusal { return "{refusal}" }
  "none"
}

test "a refused bundle says which event isn't finite" {
  var tally = Tally.new()
  events = [event("size"), Event { labels: ["size"], value: :real(F64.nan()) }]
  expect reason_against(() => tally.add_bundle(events, Odds.certain()))
    == "the value of event 1 isn't a finite number"
}

test "a refused denominator says when to declare it" {
  var tally = tally_with(1, event("request"), one_in: 1)
  expect reason_against(() => tally.declare_denominator("request"))
    == "request has to be declared as a denominator before its first event"
}

test "a refused merge says which label wouldn't fit" {
  var full = doubled(tally_with(1, event("tick"), one_in: 1), 62)
  expect reason_against(() => full.merge(copy full))
    == "tick would have too many draws, or too large an exact total"
}

test "refused odds say what's wrong with them" {
  expect reason_against(() => { _ = Odds.one_in(0) })
    == "the chance of being kept has to be above 0 and at most 1"

  remote = Odds.probability(1e-200)
  expect reason_against(() => { _ = remote.then(remote) })
    == "the odds are too long for a float to hold"
}

test "refused bytes say why they don't load" {
  var saved = Tally.new().save()
  expect reason_against(() => { _ = Tally.load(saved) }) == "none"
  expect reason_against(() => { _ = Tally.load("GIF89a") }) == "the bytes aren't a saved tally"
  saved[6] = 9
  expect reason_against(() => { _ = Tally.load(saved) })
    == "the saved tally has the unknown format version 9"
}
