// Saving and loading, including tallies that earlier releases saved.

import sampled { Event, Odds, Standards, Tally }
import ./helpers { add_many, event, is_close, over_requests, reloaded }

const awkward = "line\n\"quote"

fn overflowed() -> Tally {
  var tally = Tally.new(Standards { min_draws: 5 })
  add_many(edit tally, 5, event("é", 3), one_in: 1)
  add_many(edit tally, 4, event("", -7), one_in: 10)
  tally.add(Event { labels: [awkward], value: :real(1e308) }, Odds.one_in(1000))
  tally
}

// As text, since an overflow leaves numbers that aren't equal to themselves.
fn answers_of(tally: Tally) -> List<Text> {
  tally.labels().flat_map(label => {
    mean = tally.average(label) else panic("this label was recorded")
    [tally.count(label), tally.sum(label), mean].map(answer => {
      found = answer.even_if_unreliable()
      "{answer} {[found.value, found.standard_error]} {[found.draws, found.effective_draws]}"
    })
  })
}

test "a loaded tally has the same standards, labels and answers, even after an overflow" {
  var tally = overflowed(), loaded = reloaded(overflowed())
  expect loaded.standards == Standards { min_draws: 5 }
  expect loaded.labels() == ["é", "", awkward]
  expect "{loaded.sum("é")}" == "exactly 15"
  expect loaded.sum(awkward).warnings().has(:overflow)
  expect answers_of(loaded) == answers_of(tally)

  later = Event { labels: ["new", "", awkward], value: :real(0.1) }
  add_many(edit tally, 3, later, one_in: 7)
  add_many(edit loaded, 3, later, one_in: 7)
  expect answers_of(loaded) == answers_of(tally)
}

test "a saved tally is refused if it's cut, added to or changed in any byte" {
  var saved = overflowed().save()
  expect Tally.load([]) fails :empty
  for size in 1..saved.size { expect Tally.load(saved[..size]) fails :cut_short }
  expect Tally.load(saved + [0]) fails :followed_by_more
  for at in 0..saved.size {
    for mask in [u8(1), 128, 255] {
      saved[at] ^= mask
      expect Tally.load(saved) fails
      saved[at] ^= mask
    }
  }
}

test "a saved tally stays small, however many events it has" {
  var tally = over_requests()
  tally.add(Event { labels: ["request", "failed"], value: :whole(5) }, Odds.one_in(10))
  at_first = tally.save().size
  for _ in 0..62 { tally.merge(copy tally) }

  // Each label has four numbers of draws, which grow from 1 byte to at most 9.
  expect tally.save().size == at_first + 2 * 4 * 8
}

const version_1: [u8] = embed "version_1.tally"

test "a tally that another process saved in version 1 still loads" {
  var tally = Tally.new(Standards {
    confidence: 0.99,
    min_draws: 5,
    max_heavy_share: 0.5,
    min_effective_draws: 3,
  })

  tally.declare_denominator("request")
  tally.declare_sampled("query")
  tally.declare_default_longest_odds(Odds.one_in(8))
  tally.declare_longest_odds("failed", Odds.certain())
  tally.add_bundle([event("request"), event("query", 4)], Odds.one_in(8))
  add_many(edit tally, 2, event("failed", Int.max_value()), one_in: 1)
  expect Tally.load(version_1) == tally
}

// It holds what `add_traces` records, with pairs for the certain bundles too, and a label whose sum
// has an error of NaN.
const version_1_thinned: [u8] = embed "version_1_thinned.tally"

fn add_traces(edit tally: Tally) {
  for label in ["request", "debug"] { tally.declare_denominator(label) }
  for n in 1..=40 {
    debug = Event { ..event("debug", n), own_odds: Odds.one_in(10) }
    tally.add_bundle([event("request", 7), debug], Odds.one_in(1 + n % 2))
  }
}

test "thinned bundles that were saved in version 1 combine with those recorded now" {
  var loaded = Tally.load(version_1_thinned), fresh = Tally.new()
  add_traces(edit loaded)
  for _ in 0..2 { add_traces(edit fresh) }

  (above, below) = each(("debug", "request"), ("request", "debug"))
  expect loaded.ratio(:sum(above), :count(below))?.even_if_unreliable() is some(found)
    and fresh.ratio(:sum(above), :count(below))?.even_if_unreliable() is some(wanted)
    and is_close(found.standard_error, wanted.standard_error)
    and (found.value, found.effective_draws) == (wanted.value, wanted.effective_draws)
}

const version_2: [u8] = embed "version_2.tally"

test "a tally still saves as the same bytes of version 2, and they load" {
  var collector = Tally.new(), sampling = Tally.new()
  for label in ["failed", "paid", "refund"] {
    collector.declare_longest_odds(label, Odds.certain())
  }

  add_many(edit collector, 40, Event { labels: ["failed", "late"] }, one_in: 1)
  sampling.declare_default_longest_odds(Odds.one_in(100))
  collector.merge(sampling)
  collector.declare_longest_odds("late", Odds.certain())
  expect collector.save() == version_2

  var loaded = Tally.load(version_2)
  expect "{loaded.count("failed")}" == "40 [unreliable: too few draws]"
  expect "{loaded.count("late")}" == "exactly 40"
  loaded.merge(sampling)
  expect loaded.count("late") == loaded.count("failed")
  expect "{loaded.count("late")}" == "40 [unreliable: too few draws]"
}
