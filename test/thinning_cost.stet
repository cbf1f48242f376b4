// In a certain bundle, thinning an event has to add cost only for that event's labels. Tests have
// no real clock, so this is a script.

import sampled { Answer, Event, Odds, Tally }
import ./support/answers { check }

fn main() {
  apart = recorded(thinned: ["debug"])
  check(apart.count("customer7"), "exactly 1000")
  check(apart.count("debug"), "10000 (9412 to 10588)")
  check(over_customer7(apart, "debug"), "10.00 (9.41 to 10.59)")

  shared = recorded(thinned: ["debug", "customer7"])
  check(shared.count("customer7"), "11000 (10412 to 11588)")
  check(over_customer7(shared, "debug"), "0.9091 (0.9042 to 0.9140)")
  check(over_customer7(shared, "customer8"), "0.0909 (0.0860 to 0.0958)")
}

// Records 1,000 bundles, each with an event for 1,000 customers and one that's thinned.
fn recorded(thinned: [Text]) -> Tally {
  var tally = Tally.new(), bundle = List<Event>()
  for n in 0..1000 {
    tally.declare_denominator("customer{n}")
    bundle.push(Event { labels: ["customer{n}", "customer{n}/failed"] })
  }

  bundle.push(Event { labels: thinned, own_odds: Odds.one_in(10) })
  start = Clock.monotonic()
  for n in 1..=1000 {
    tally.add_bundle(bundle, Odds.certain())
    if Clock.monotonic() - start > 30s { panic("{n} bundles took 30 seconds") }
  }

  size = tally.save().size
  Console.print("{thinned}: {Clock.monotonic() - start}, {size} bytes")
  if size >= 2_000_000 { panic("it saved as {size} bytes") }
  tally
}

fn over_customer7(tally: Tally, label: Str) -> Answer {
  tally.ratio(:count(label), :count("customer7")) else panic("that customer was recorded")
}
