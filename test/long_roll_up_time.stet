// Rolls up 500,000 small tallies into one that keeps growing, which has to take seconds and give
// the right answers. Tests have no real clock, so this is a script.

import sampled { Event, Odds, Tally }
import ./support/answers { check }

fn main() {
  with_denominators = roll_up(:denominator)
  check(with_denominators.count("customer7/failed"), "exactly 10 [unreliable: too few draws]")
  with_odds = roll_up(:odds)
  check(with_odds.count("customer7/failed"), "10 [unreliable: too few draws]")
  for fleet in [with_denominators, with_odds] {
    check(
      fleet.count("customer7"),
      "1010 (393 to 1627) [unreliable: too few draws, dominated by a few heavily scaled draws]",
    )
  }
}

type Declared = denominator | odds

// Goes round 50,000 customers ten times.
fn roll_up(declared: Declared) -> Tally {
  start = Clock.monotonic()
  var fleet = Tally.new()
  for n in 0..500_000 {
    fleet.merge(host("customer{n % 50_000}", declared))
    if Clock.monotonic() - start > 30s { panic("{declared}: {n} merges took 30 seconds") }
  }

  Console.print("{declared}: {Clock.monotonic() - start}")
  fleet
}

fn host(customer: Str, declared: Declared) -> Tally {
  var tally = Tally.new()
  match declared {
    :denominator => tally.declare_denominator(customer)
    :odds => {
      tally.declare_default_longest_odds(Odds.one_in(100))
      tally.declare_longest_odds("{customer}/failed", Odds.certain())
    }
  }

  tally.add(Event { labels: [customer] }, Odds.one_in(100))
  tally.add(Event { labels: [customer, "{customer}/failed"] }, Odds.certain())
  tally
}
