// Times the package on many events, on many labels, on one very large bundle and on roll-ups.

import sampled { Event, Odds, Tally }

fn main() {
  var tally = Tally.new()
  tally.declare_denominator("request")
  odds = Odds.one_in(1000)

  timed("10,000,000 single events over 100 routes", () => {
    for n in 0..10_000_000 { tally.add(request(n, n % 100), odds) }
  })

  timed("1,000,000 bundles of 10 events", () => {
    for n in 0..1_000_000 { tally.add_bundle(List.filled(10, request(n, n % 100)), odds) }
  })

  timed("300,000 bundles of 10 thinned events", () => {
    for n in 0..300_000 {
      thinned = Event { ..request(n, n % 100), own_odds: Odds.one_in(2) }
      tally.add_bundle(List.filled(10, thinned), odds)
    }
  })

  timed("one bundle with 1,000,000 labels", () => {
    tally.add_bundle(List.filled_by(1_000_000, n => request(n, n)), odds)
  })

  timed("a ratio for each of those labels", () => {
    reliable =
      tally.labels().count(label => tally.ratio(:sum(label), :sum("request")) is some(:reliable(_)))
    Console.print("{reliable} ratios are reliable")
  })

  var day = Tally.new()
  timed("merging those labels into an empty tally", () => day.merge(tally))
  timed("merging them again", () => day.merge(tally))
  timed("merging them at 1 in 1000", () => day.merge(tally, odds))

  var saved = List<u8>()
  timed("saving them", () => { saved = day.save() })
  timed("loading those {saved.size.with_commas()} bytes", () => { day = Tally.load(saved) })

  var minute = Tally.new()
  minute.declare_denominator("request")
  for n in 0..100 { minute.add(request(n, n), odds) }
  timed("10,000 merges of 100 routes into those labels", () => {
    for _ in 0..10_000 { day.merge(minute) }
  })

  timed("the same merges at 1 in 1000", () => {
    for _ in 0..10_000 { day.merge(minute, odds) }
  })
}

fn request(bytes: Int, route: Int) -> Event {
  Event { labels: ["request", "/route/{route}"], value: :whole(bytes) }
}

fn timed<E>(title: Str, work: fn() fails E) fails E {
  start = Clock.monotonic()
  work()
  Console.print("{title}: {Clock.monotonic() - start}")
}
