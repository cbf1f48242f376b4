// What the claims mean by a true total, and by an event that leaves it exact. None of this is
// compiled.

import ./event { Event }
import ./quantity { Measure }

pub spec fn has_label(events: [Event], label: Str) -> Bool {
  events.any(event => event.labels.has(label))
}

// Whether each event with this label was certain to stay in its bundle, and adds a whole number.
pub spec fn is_whole_and_unthinned(events: [Event], label: Str, measure: Measure) -> Bool {
  events.all(event => leaves_exact(event, label, measure))
}

pub spec fn leaves_exact(event: Event, label: Str, measure: Measure) -> Bool {
  not event.labels.has(label)
    or (event.own_odds.is_certain() and (measure == :count or event.value.to_int() is not none))
}

// The count or the sum of events that are whole numbers, with no scaling and no limit on its size.
pub spec fn whole_total(events: [Event], label: Str, measure: Measure) -> Int {
  events.sum(event => whole_part(event, label, measure))
}

pub spec fn whole_part(event: Event, label: Str, measure: Measure) -> Int {
  if not event.labels.has(label) { return 0 }
  if measure == :count { 1 } else { event.value.to_int() else 0 }
}
