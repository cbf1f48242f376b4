// Makes the same small merges into a small tally and a large one, with each kind of declaration.
// They have to take about as long.

import sampled { Event, Odds, Tally }

// How the default longest odds go from one incoming tally to the next.
type Defaults = undeclared | steady | ever_longer | ever_shorter

data Run { defaults: Defaults, has_denominator: Bool, one_in: Int }

const merges = 20_000

fn main() -> u8 {
  (small, large) = (receiver(customers: 10), receiver(customers: 40_000))
  var slow_runs = 0
  for defaults in Defaults.all {
    for has_denominator in [true, false] {
      for one_in in [1, 10] {
        run = Run { defaults, has_denominator, one_in }

        // This leaves room for a busy machine. Visiting each label takes hundreds of times as long.
        limit = time_of(run, small, forever) * 5 + 1s
        if time_of(run, large, limit) > limit {
          Log.line("{run} took over {limit} with the large receiver")
          slow_runs += 1
        }
      }
    }
  }

  if slow_runs == 0 { 0 } else { 1 }
}

fn receiver(customers: Int) -> Tally {
  var tally = Tally.new()
  for n in 0..customers { add_customer(edit tally, n, is_denominator: true) }
  tally
}

fn add_customer(edit tally: Tally, number: Int, is_denominator: Bool) {
  (customer, failed) = ("customer{number}", "customer{number}/failed")
  if is_denominator { tally.declare_denominator(customer) }
  tally.declare_sampled(customer)
  tally.declare_longest_odds(failed, Odds.one_in(1 + number))
  tally.add(Event { labels: [customer, failed] }, Odds.one_in(100))
}

// It stops early once it's past the limit.
fn time_of(run: Run, receiver: Tally, limit: Duration) -> Duration {
  var fleet = copy receiver
  start = Clock.monotonic()
  for n in 0..merges {
    var host = Tally.new()
    add_customer(edit host, n % 10, run.has_denominator)
    match run.defaults {
      :undeclared => {}
      :steady => host.declare_default_longest_odds(Odds.one_in(100))
      :ever_longer => host.declare_default_longest_odds(Odds.one_in(100 + n))
      :ever_shorter => host.declare_default_longest_odds(Odds.one_in(100 + merges - n))
    }

    fleet.merge(host, Odds.one_in(run.one_in))
    if Clock.monotonic() - start > limit { break }
  }

  Clock.monotonic() - start
}
