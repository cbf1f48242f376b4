// Adds up a bundle's events for each label, so that the bundle can be treated as one draw.

import ./amount { Amount }
import ./event { Event }
import ./meaning {
  has_label, is_thinned, is_thinned_and_nonzero, is_whole_and_unthinned, leaves_exact, whole_part,
  whole_total,
}
import ./odds { Odds }
import ./quantity { Measure }

// For this few labels, searching for a repeat is quicker than building a Set.
const most_labels_to_search = 8

// What some events add to a label.
pub data Subtotal { count: Amount = Amount.zero(), sum: Amount = Amount.zero() }

pub fn Subtotal.unscaled(event: Event) -> Subtotal {
  Subtotal { count: Amount.of(:whole(1)), sum: Amount.of(event.value) }
}

fn Subtotal.kept_at(self, odds: Odds) -> Subtotal {
  Subtotal { count: @count.kept_at(odds), sum: @sum.kept_at(odds) }
}

fn Subtotal.plus(self, other: Subtotal) -> Subtotal {
  Subtotal { count: @count.plus(other.count), sum: @sum.plus(other.sum) }
}

// Whether anything in a bundle that was kept at these odds might have been dropped.
pub fn is_sampled(events: [Event], odds: Odds) -> Bool {
  not odds.is_certain() or events.any(event => not event.own_odds.is_certain())
}

// The subtotals are scaled by the events' own odds, but not yet by the bundle's.
pub fn subtotals_by_label(events: [Event]) -> Map<Text, Subtotal> {
  claim every label: Text { adds_up(result, events, label) }

  var subtotals = Map<Text, Subtotal>()
  for event in events { add_event(edit subtotals, event) }

  subtotals
}

fn add_event(edit subtotals: Map<Text, Subtotal>, event: Event) {
  claim every label: Text {
    has_added(old subtotals, subtotals, event, label, event.labels.has(label))
  }

  addition = Subtotal.unscaled(event).kept_at(event.own_odds)
  if event.labels.size <= most_labels_to_search {
    for at, label in event.labels {
      invariant every other: Text {
        has_added(old subtotals, subtotals, event, other, event.labels[..at].has(other))
      }

      if not event.labels[..at].has(label) { add_to(edit subtotals, label, addition) }
    }
  } else {
    labels = Set.of(event.labels)
    for label in labels {
      invariant every other: Text {
        has_added(
          old subtotals,
          subtotals,
          event,
          other,
          labels.has(other) and not _rest.has(other),
        )
      }

      add_to(edit subtotals, label, addition)
    }
  }
}

inline fn add_to(edit subtotals: Map<Text, Subtotal>, label: Str, addition: Subtotal) {
  edit subtotal = subtotals.get_or_insert(label, Subtotal {})
  subtotal = subtotal.plus(addition)
}

spec fn subtotal_of(subtotals: Map<Text, Subtotal>, label: Str) -> Subtotal {
  subtotals.get(label) else Subtotal {}
}

// Whether the label's subtotal has gained the event if it should have, and is unchanged if not.
spec fn has_added(
  before: Map<Text, Subtotal>,
  after: Map<Text, Subtotal>,
  event: Event,
  label: Str,
  should_have: Bool,
) -> Bool {
  if not should_have { return identical(after.get(label), before.get(label)) }
  after.has(label)
    and has_gained(
      subtotal_of(before, label).count,
      subtotal_of(after, label).count,
      event,
      label,
      :count,
    )
    and has_gained(
      subtotal_of(before, label).sum,
      subtotal_of(after, label).sum,
      event,
      label,
      :sum,
    )
}

spec fn adds_up(subtotals: Map<Text, Subtotal>, events: [Event], label: Str) -> Bool {
  subtotals.has(label) == has_label(events, label)
    and is_total_of(subtotal_of(subtotals, label).count, events, label, :count)
    and is_total_of(subtotal_of(subtotals, label).sum, events, label, :sum)
}

spec fn is_total_of(amount: Amount, events: [Event], label: Str, measure: Measure) -> Bool {
  amount.is_sampled == events.any(event => is_thinned(event, label))
    and amount.has_error == events.any(event => is_thinned_and_nonzero(event, label, measure))
    and (amount.exact is not none) == is_whole_and_unthinned(events, label, measure)
    and if amount.exact is some(whole) { whole == whole_total(events, label, measure) }
}

spec fn has_gained(
  before: Amount,
  after: Amount,
  event: Event,
  label: Str,
  measure: Measure,
) -> Bool {
  after.is_sampled == (before.is_sampled or is_thinned(event, label))
    and after.has_error == (before.has_error or is_thinned_and_nonzero(event, label, measure))
    and (after.exact is not none)
      == (before.exact is not none and leaves_exact(event, label, measure))
    and if before.exact is some(was) and after.exact is some(now) {
      now == was + whole_part(event, label, measure)
    }
}
