// Makes up a day of a shop's traffic, samples it as a busy service would, and prints the estimates
// beside the truth.

import random
import sampled { Answer, Event, Odds, Tally }

data Request { route: Text, has_failed: Bool, query_times: List<Int> }

fn make_request(edit rng: random.Rng) -> Request {
  Request {
    route: if rng.chance(0.005) {
      "/export"
    } else if rng.chance(0.2) {
      "/checkout"
    } else {
      "/search"
    },
    has_failed: rng.chance(0.002),
    query_times: List.filled_by(rng.below(5), _ => 1 + rng.below(40)),
  }
}

// A request and its queries are one trace, which is kept or dropped as a whole.
fn events_of(request: Request) -> List<Event> {
  var labels: List<Text> = ["request", request.route]
  if request.has_failed { labels.push("failed") }
  var events = request.query_times.map(ms => Event { labels: ["query"], value: :whole(ms) })
  events.push(Event { labels })
  events
}

fn print_row(
  title: Str,
  truth: Tally,
  sample: Tally,
  ask: fn(Tally) -> Answer? fails sampled.Undeclared,
) {
  actual = ask(truth) else panic("the day has requests and queries")
  estimate = ask(sample) else panic("the sample has requests and queries")
  true_value = "{actual.even_if_unreliable().value.round_to(5)}"
  Console.print("{title.pad_end(16)}{true_value.pad_end(10)}{estimate}")
}

fn main() {
  var rng = random.new(7), truth = Tally.new(), sample = Tally.new()
  truth.declare_denominator("request")
  sample.declare_denominator("request")

  // The service keeps one ordinary trace in 50, and its collector keeps one in 20 of those.
  ordinary = Odds.one_in(50).then(Odds.one_in(20))
  sample.declare_default_longest_odds(ordinary)
  sample.declare_longest_odds("failed", Odds.certain())
  for _ in 0..300_000 {
    request = make_request(edit rng)
    events = events_of(request)
    truth.add_bundle(events, Odds.certain())
    odds = if request.has_failed { Odds.certain() } else { ordinary }
    if rng.chance(1.0 / odds.scale()) { sample.add_bundle(events, odds) }
  }

  Console.print("                truth     estimate (95% range)")
  for label in ["request", "failed", "/checkout", "/export"] {
    print_row(label, truth, sample, tally => tally.count(label))
  }

  print_row("query ms", truth, sample, tally => tally.sum("query"))
  print_row("ms per query", truth, sample, tally => tally.average("query"))
  print_row(
    "failure rate",
    truth,
    sample,
    tally => tally.ratio(:count("failed"), :count("request")),
  )
}
