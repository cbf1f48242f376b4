// Rounding mustn't build up until it changes an answer, its error or its warnings.

import random
import sampled { Answer, Event, Odds, Standards, Tally, Warning }
import ./helpers { add_many, event, found, is_close, merged, over_requests }

test "many light draws after a few heavy ones don't give equal values a spread" {
  var tally = Tally.new()
  add_many(edit tally, 40, event("bytes", 1500), one_in: 100_000)
  for _ in 0..100_000 { tally.add(event("bytes", 1500), Odds.fraction(99, 100)) }
  expect tally.average("bytes") is some(:unreliable(_, [:no_spread]))
}

test "many light draws don't hide that an average's error comes from one draw" {
  now = 1_800_000_000_000
  var tally = Tally.new()
  add_many(edit tally, 39, event("time", now), one_in: 100_000)
  tally.add(event("time", now + 100), Odds.one_in(100_000))
  for _ in 0..1_000_000 { tally.add(event("time", now), Odds.fraction(9, 10)) }
  expect tally.average("time") is some(:unreliable(mean, [:too_few_draws]))
    and mean.effective_draws == 1
}

// Many separate draws of one value at the same odds.
data Run { times: Int, value: Int, chance: F64 }

// It has a few draws at long odds, or a great many at short ones.
fn random_run(edit rng: random.Rng) -> Run {
  value = rng.below(100)
  if rng.chance(0.5) {
    Run { times: 1 + rng.below(60), value, chance: F64.powi(0.1, 3 + rng.below(4)) }
  } else {
    Run { times: 1 + rng.below(20_000), value, chance: 0.5 + 0.49 * rng.float() }
  }
}

// The textbook error of the mean. These values are small and it adds just one term for each run,
// so it has next to no rounding of its own.
fn error_of_mean(runs: [Run]) -> F64 {
  count = runs.sum(run => F64(run.times) / run.chance)
  mean = runs.sum(run => F64(run.times * run.value) / run.chance) / count
  variance = runs.sum(
    run => F64(run.times) * (1.0 - run.chance) * ((F64(run.value) - mean) / run.chance).powi(2)
  )
  variance.sqrt() / count
}

fn add_run(edit tally: Tally, run: Run, offset: Int) {
  timed = Event { labels: ["request", "time"], value: :whole(offset + run.value) }
  for _ in 0..run.times { tally.add(timed, Odds.probability(run.chance)) }
}

fn tally_of_run(run: Run, offset: Int) -> Tally {
  var tally = over_requests()
  add_run(edit tally, run, offset)
  tally
}

// The mean time, as an average and as a ratio of two labels.
fn means(tally: Tally) -> List<Answer> {
  [found(tally.average("time")), found(tally.ratio(:sum("time"), :count("request")))]
}

// Makes up some runs and an offset, which `record` turns into a tally.
fn expect_right_error_of_mean<E>(seed: u64, record: fn([Run], Int) -> Tally fails E) {
  var rng = random.new(seed)
  runs = List.filled_by(2 + rng.below(3), _ => random_run(edit rng))
  offset = Int.pow(10, rng.below(13)) * (if rng.chance(0.5) { 1 } else { -1 })

  // It may be off by the last few bits of the mean, however many draws there are.
  expected = error_of_mean(runs)
  allowance = 1e-9 * expected + 4.0 * F64.epsilon() * F64(offset.abs() + 100)
  for mean in means(record(runs, offset)) {
    expect mean.even_if_unreliable().standard_error.is_near(expected, allowance)
  }
}

test "a mean's error is right after long runs of draws at any odds, and at any offset" (seed: u64) {
  expect_right_error_of_mean(seed, (runs, offset) => {
    var tally = over_requests()
    for run in runs { add_run(edit tally, run, offset) }
    tally
  })
}

test "a mean's error is right after merging long runs of draws, at any offset" (seed: u64) {
  expect_right_error_of_mean(
    seed,
    (runs, offset) => merged(runs.map(run => tally_of_run(run, offset))),
  )
}

// Records 40 certain spans of 100 ns, each as the time of its end less the time of its start.
fn timed_spans() -> Tally {
  start = 1_800_000_000_000_000_000
  var tally = Tally.new()
  add_many(edit tally, 40, event("busy", -start), one_in: 1)
  add_many(edit tally, 40, event("busy", start + 100), one_in: 1)
  tally
}

test "large whole numbers keep their last digits once their total isn't exact" {
  var sampled_later = timed_spans(), with_fraction = timed_spans(), declared = timed_spans()
  expect "{declared.sum("busy")}" == "exactly 4000"

  add_many(edit sampled_later, 40, event("busy"), one_in: 2)
  expect "{sampled_later.sum("busy")}" == "4080.0 (4062.5 to 4097.5)"

  with_fraction.add(Event { labels: ["busy"], value: :real(0.5) }, Odds.certain())
  expect "{with_fraction.sum("busy")}" == "4000.5"

  declared.declare_sampled("busy")
  expect declared.sum("busy").even_if_unreliable().value == 4000.0
}

test "a range can be narrower than a float's last digit" {
  var tally = Tally.new()
  tally.add(event("bytes", 4_000_000_000_000_000_000), Odds.certain())
  add_many(edit tally, 100, event("bytes", 1), one_in: 2)
  expect tally.sum("bytes") is :reliable(sum)
    and sum.exact is none
    and sum.standard_error.to_fixed(2) == "14.14"
    and (sum.value, sum.low, sum.high) == (4e18, 4e18, 4e18)
}

test "rounding within a sampled bundle isn't mistaken for scaling" {
  start = 1_800_000_000_000_000_000
  var tally = Tally.new()
  for _ in 0..40 {
    tally.add_bundle([event("busy", -start), event("busy", start + 100)], Odds.fraction(99, 100))
  }

  tally.add(event("busy", -3000), Odds.certain())
  expect tally.sum("busy") is :reliable(_)
}

type OneIn = Int where 1 <= it <= 4
type Large = Int where -(1 << 62) <= it <= 1 << 62

// Three events, one of which may be a fraction or be thinned. `shift` is moved between the others.
data Bundle { whole: i8, shift: Large, halves: i8, own_one_in: OneIn, one_in: OneIn }

// Two certain events, before and after all of the bundles, have `outer_shift` moved between them.
fn tally_of(bundles: [Bundle], outer_shift: Large) -> Tally {
  var tally = Tally.new(Standards { min_draws: 2, max_heavy_share: 0.75 })
  tally.add(event("a", 1 + outer_shift), Odds.certain())
  for bundle in bundles {
    between = Event {
      labels: ["a"],
      value: :real(F64(bundle.halves) / 2.0),
      own_odds: Odds.one_in(bundle.own_one_in),
    }

    events = [event("a", bundle.whole + bundle.shift), between, event("a", -bundle.shift)]
    tally.add_bundle(events, Odds.one_in(bundle.one_in))
  }

  tally.add(event("a", -outer_shift), Odds.certain())
  tally
}

test "moving any whole amount between events that share their fate changes no answer" (
  bundles: List<Bundle>,
  outer_shift: Large,
  is_declared: Bool,
) {
  var shifted = tally_of(bundles, outer_shift)
  var plain = tally_of(bundles.map(bundle => Bundle { ..bundle, shift: 0 }), 0)
  if is_declared {
    shifted.declare_sampled("a")
    plain.declare_sampled("a")
  }

  expect shifted.sum("a") == plain.sum("a")
  expect shifted.average("a") == plain.average("a")
}

test "many light merges neither give equal values a spread, nor hide the one that differs" {
  now = 1_800_000_000_000
  var tally = tally_of_run(Run { times: 39, value: 0, chance: 1e-5 }, now)
  (value, warning) = each((0, Warning.no_spread), (100, Warning.too_few_draws))
  tally.merge(tally_of_run(Run { times: 1, value, chance: 1e-5 }, now))
  light = tally_of_run(Run { times: 3, value: 0, chance: 0.9 }, now)
  for _ in 0..100_000 { tally.merge(light) }
  for mean in means(tally) { expect mean.warnings() == [warning] }
}

test "a host's one small failure is noticed beside other hosts' successes of any size" {
  size = Int.pow(10, each(0..=9))
  var fleet = Tally.new()
  for n in 0..200 {
    var host = Tally.new()
    for label in ["request", "succeeded"] { host.declare_denominator(label) }
    host.add(
      Event { labels: ["request", "succeeded"], value: :whole(size + n % 2) },
      Odds.one_in(3),
    )
    if n == 50 { host.add(event("request"), Odds.one_in(3)) }
    fleet.merge(host)
  }

  (above, below) = each(("succeeded", "request"), ("request", "succeeded"))
  expect fleet.ratio(:sum(above), :sum(below)) is some(:unreliable(share, [:too_few_draws]))
    and share.effective_draws == 1
}

fn tally_of_sizes(sizes: [F64]) -> Tally {
  var tally = Tally.new()
  for size in sizes {
    tally.add(Event { labels: ["a"], value: :real(size) }, Odds.one_in(10))
  }

  tally
}

fn error_over_sum(tally: Tally) -> F64 {
  found(tally.ratio(:count("a"), :sum("a"))).even_if_unreliable().standard_error
}

test "a ratio's error includes a tiny value, whether it comes before or after a huge one" {
  sizes = each([1e-100, 1e70], [1e70, 1e-100])
  tally = each(tally_of_sizes(sizes), merged(sizes.map(size => tally_of_sizes([size]))))

  // Each draw is 1 from what the ratio predicts, and so adds a variance of 90. The sum is 1e71.
  expect is_close(error_over_sum(tally) * 1e71, F64.sqrt(180.0))
}

test "a ratio's error doesn't depend on the order of events or merges, at any sizes" (seed: u64) {
  var rng = random.new(seed)

  // A float holds only a few digits of the squares of sizes near 1e-160.
  for (lowest, highest) in [(-300, 150), (-163, -158)] {
    var sizes = List.filled_by(5, _ => F64.powi(10.0, lowest + rng.below(highest - lowest)))
    sizes.push(1.0)
    expected = error_over_sum(tally_of_sizes(sizes))
    rng.shuffle(edit sizes)
    for tally in [tally_of_sizes(sizes), merged(sizes.map(size => tally_of_sizes([size])))] {
      expect is_close(error_over_sum(tally) / expected, 1.0)
    }
  }
}

test "an offset doesn't change a mean's error over tallies that were kept at odds" {
  offset = Int.pow(10, each(0..=12))
  var plain = Tally.new(), shifted = Tally.new()
  for n in 1..=40 {
    run = Run { times: n, value: n * n % 100, chance: 0.3 }
    plain.merge(tally_of_run(run, 0), Odds.fraction(7, 100 + n))
    shifted.merge(tally_of_run(run, offset), Odds.fraction(7, 100 + n))
  }

  expected = plain.average("time")?.even_if_unreliable().standard_error else panic("it has events")
  allowance = 1e-9 * expected + 4.0 * F64.epsilon() * F64(offset)
  for mean in means(shifted) {
    expect mean.even_if_unreliable().standard_error.is_near(expected, allowance)
  }
}

test "keeping tallies at odds doesn't give equal values a spread" {
  var fleet = Tally.new()
  for n in 0..100 {
    host = tally_of_run(Run { times: 20 + n % 3, value: 0, chance: 0.3 }, 1_800_000_000_000)
    fleet.merge(host, Odds.fraction(7, 1000 + n))
  }

  for mean in means(fleet) { expect mean.warnings() == [:no_spread] }
}
