import sampled { Answer, Event, Odds, Tally }

pub fn event(label: Str, value: Int = 1) -> Event {
  Event { labels: [label], value: :whole(value) }
}

// Records the same event as several separate draws.
pub fn add_many(edit tally: Tally, times: Int, repeated: Event, one_in: Int) {
  for _ in 0..times { tally.add(repeated, Odds.one_in(one_in)) }
}

pub fn failure_rate(tally: Tally) -> Answer {
  tally.ratio(:count("failed"), :count("request")) else panic("the test recorded requests")
}

pub fn tally_with(times: Int, repeated: Event, one_in: Int) -> Tally {
  var tally = Tally.new()
  add_many(edit tally, times, repeated, one_in)
  tally
}

pub fn doubled(take tally: Tally, times: Int) -> Tally {
  for _ in 0..times { tally.merge(copy tally) }
  tally
}

// The first of them, once it has taken in the rest.
pub fn merged(tallies: [Tally]) -> Tally {
  var receiver = tallies[0]
  for other in tallies[1..] { receiver.merge(other) }
  receiver
}

pub fn reloaded(tally: Tally) -> Tally { Tally.load(tally.save()) }

pub fn is_close(actual: F64, expected: F64) -> Bool {
  (actual - expected).abs() <= 1e-9 * max(1.0, expected.abs())
}
