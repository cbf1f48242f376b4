// Whatever its odds, a draw of zero adds nothing to a sum's error.

import sampled { Event, Odds, Quantity, Tally }
import ./helpers { event, tally_with }
import ./rows { Label, Row, names }

test "a zero at very long odds changes nothing in a sum" {
  var tally = Tally.new()
  for ms in 1..=100 { tally.add(event("query", ms), Odds.one_in(10)) }
  before = tally.sum("query")
  expect before is :reliable(sum)
    and "{sum}" == "50500 (39684 to 61316)"
    and (sum.draws, sum.effective_draws) == (100, 55)

  (zero, remote) = (event("query", 0), Odds.probability(each(1e-150, 1e-200)))
  match each(0..4) {
    0 => tally.add(zero, remote)
    1 => tally.add_bundle([Event { ..zero, own_odds: remote }], Odds.certain())
    2 => tally.add_bundle([event("query", 5), event("query", -5)], remote)
    else => tally.merge(tally_with(1, zero, one_in: 1), remote)
  }

  expect tally.sum("query") == before
  expect tally.count("query") is :unreliable(_, _)
  expect tally.average("query") is some(:unreliable(_, _))
}

// A chance from 1 down to 1e-300.
type Remoteness = Int where 0 <= it <= 6

fn odds_at(remoteness: Remoteness) -> Odds { Odds.probability(F64.powi(10.0, -50 * remoteness)) }

// An event with the value 0 and odds of its own, or two certain ones that cancel.
type Nothing = zero(List<Label>, Remoteness) | cancelling(List<Label>, i8)

fn Nothing.events(self) -> List<Event> {
  match self {
    :zero(labels, remoteness) => [Event { labels: names(labels), own_odds: odds_at(remoteness) }]
    :cancelling(labels, tenths) => List.filled_by(2, n => {
      Event {
        labels: names(labels),
        value: :real(F64(tenths) / (if n == 0 { 10.0 } else { -10.0 })),
      }
    })
  }
}

fn with_denominators() -> Tally {
  var tally = Tally.new()
  for label in names(Label.all) + ["request"] { tally.declare_denominator(label) }
  tally
}

test "no draw of nothing, through any stages, changes a sum or a ratio that doesn't count it" (
  rows: List<Row>,
  nothings: List<Nothing>,
  bundle_at: Remoteness,
  merges_at: [Remoteness; 2],
) {
  // Every label starts out sampled, so that none has an exact total to lose.
  var tally = with_denominators()
  for row in rows + [Row { labels: Label.all, value: 1, one_in: 2 }] {
    labels = names(row.labels) + ["request"]
    tally.add(Event { labels, value: :whole(row.value) }, Odds.one_in(row.one_in))
  }

  var host = with_denominators(), collector = Tally.new(), after = copy tally
  host.add_bundle(nothings.flat_map(nothing => nothing.events()), odds_at(bundle_at))
  collector.merge(host, odds_at(merges_at[0]))
  after.merge(collector, odds_at(merges_at[1]))

  quantities = names(Label.all).map(label => Quantity.sum(label)) + [Quantity.count("request")]
  for above in quantities {
    expect after.sum(above.label()) == tally.sum(above.label())
    for below in quantities {
      expect after.ratio(above, below) == tally.ratio(above, below)
    }
  }
}
