import sampled { Answer, Event, Odds, Tally }

pub const failure = Event { labels: ["request", "failed"] }

pub fn event(label: Str, value: Int = 1) -> Event {
  Event { labels: [label], value: :whole(value) }
}

// Records the same event as several separate draws.
pub fn add_many(edit tally: Tally, times: Int, repeated: Event, one_in: Int) {
  for _ in 0..times { tally.add(repeated, Odds.one_in(one_in)) }
}

pub fn tally_with(times: Int, repeated: Event, one_in: Int) -> Tally {
  var tally = Tally.new()
  add_many(edit tally, times, repeated, one_in)
  tally
}

// An empty tally with "request" as a denominator, and any default longest odds.
pub fn over_requests(default_one_in: Int? = none) -> Tally {
  var tally = Tally.new()
  tally.declare_denominator("request")
  if default_one_in is some(one_in) { tally.declare_default_longest_odds(Odds.one_in(one_in)) }
  tally
}

// It has too few draws for any answer, but three like it have enough.
pub fn minute_on_host() -> Tally {
  var host = over_requests(default_one_in: 1000)
  host.declare_longest_odds("failed", Odds.certain())
  add_many(edit host, 20, event("request"), one_in: 1000)
  add_many(edit host, 12, failure, one_in: 1)
  host
}

pub fn doubled(take tally: Tally, times: Int) -> Tally {
  for _ in 0..times { tally.merge(copy tally) }
  tally
}

// The first of them, once it has taken in the rest.
pub fn merged(tallies: [Tally]) -> Tally {
  var receiver = tallies[0]
  for other in tallies[1..] { receiver.merge(other) }
  receiver
}

pub fn reloaded(tally: Tally) -> Tally { Tally.load(tally.save()) }

pub fn found(answer: Answer?) -> Answer { answer else panic("the test recorded the denominator") }

pub fn per_request(tally: Tally, label: Str) -> Answer {
  found(tally.ratio(:count(label), :count("request")))
}

pub fn is_close(actual: F64, expected: F64) -> Bool {
  (actual - expected).abs() <= 1e-9 * max(1.0, expected.abs())
}
