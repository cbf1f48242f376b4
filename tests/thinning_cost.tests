// In a certain bundle, thinning an event has to add cost only for that event's labels. This checks
// the room that it takes, and test/thinning_cost.stet checks the time.

import sampled { Event, Odds, Tally }
import ./rows { Label, Row, thinned_event }

// The saved size of one certain bundle, less that of the declarations.
fn size_of(events: [Event], denominators: [Label]) -> Int {
  var tally = Tally.new()
  for label in denominators {
    for name in ["{label}", "other {label}"] { tally.declare_denominator(name) }
  }

  before = tally.save().size
  tally.add_bundle(events, Odds.certain())
  tally.save().size - before
}

test "a certain bundle's other labels take no more room for being beside thinned events" (
  rows: List<Row>,
  others: List<List<Label>>,
  denominators: List<Label>,
) {
  thinned = rows.map(thinned_event)
  kept = others.map(labels => Event { labels: labels.map(label => "other {label}") })
  expect size_of(thinned + kept, denominators)
    == size_of(thinned, denominators) + size_of(kept, denominators)
}
