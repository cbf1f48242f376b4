// Adds up a bundle's events for each label, so that the bundle can be treated as one draw.

import ./amount { Amount }
import ./event { Event }
import ./odds { Odds }
import ./quantity { Measure }

// What some events add to a label.
pub data Subtotal { count: Amount = Amount {}, sum: Amount = Amount {} }

pub fn Subtotal.unscaled(event: Event) -> Subtotal {
  Subtotal { count: Amount.of(:whole(1)), sum: Amount.of(event.value) }
}

fn Subtotal.kept_at(self, odds: Odds) -> Subtotal {
  Subtotal { count: @count.kept_at(odds), sum: @sum.kept_at(odds) }
}

pub fn Subtotal.scaled(self, measure: Measure) -> F64 {
  match measure {
    :count => @count.scaled()
    :sum => @sum.scaled()
  }
}

fn Subtotal.plus(self, other: Subtotal) -> Subtotal {
  Subtotal { count: @count.plus(other.count), sum: @sum.plus(other.sum) }
}

// Whether anything in a bundle that was kept at these odds might have been dropped.
pub fn is_sampled(events: [Event], odds: Odds) -> Bool {
  not odds.is_certain() or events.any(event => not event.own_odds.is_certain())
}

// The subtotals are scaled by the events' own odds, but not yet by the bundle's.
pub fn subtotals_by_label(events: [Event]) -> Map<Text, Subtotal> {
  var subtotals = Map<Text, Subtotal>()
  for event in events { add_event(edit subtotals, event) }
  subtotals
}

fn add_event(edit subtotals: Map<Text, Subtotal>, event: Event) {
  addition = Subtotal.unscaled(event).kept_at(event.own_odds)
  for label in Set.of(event.labels) {
    edit subtotal = subtotals.get_or_insert(label, Subtotal {})
    subtotal = subtotal.plus(addition)
  }
}
