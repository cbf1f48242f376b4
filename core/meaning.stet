// What the claims mean by a true total, by an event that leaves it exact, and by a bundle that adds
// to its error. None of this is compiled.

import ./event { Event, Value }
import ./odds { Odds }
import ./quantity { Measure }

pub spec fn has_label(events: [Event], label: Str) -> Bool {
  events.any(event => event.labels.has(label))
}

// Whether each event with this label was certain to stay in its bundle, and adds a whole number.
pub spec fn is_whole_and_unthinned(events: [Event], label: Str, measure: Measure) -> Bool {
  events.all(event => leaves_exact(event, label, measure))
}

pub spec fn leaves_exact(event: Event, label: Str, measure: Measure) -> Bool {
  not event.labels.has(label)
    or (event.own_odds.is_certain() and (measure == :count or event.value.to_int() is not none))
}

// The count or the sum of events that are whole numbers, with no scaling and no limit on its size.
pub spec fn whole_total(events: [Event], label: Str, measure: Measure) -> Int {
  claim if measure == :count { result >= Int(has_label(events, label)) }

  events.sum(event => whole_part(event, label, measure))
}

pub spec fn whole_part(event: Event, label: Str, measure: Measure) -> Int {
  if not event.labels.has(label) { return 0 }
  if measure == :count { 1 } else { event.value.to_int() else 0 }
}

pub spec fn is_thinned(event: Event, label: Str) -> Bool {
  event.labels.has(label) and not event.own_odds.is_certain()
}

pub spec fn is_thinned_and_nonzero(event: Event, label: Str, measure: Measure) -> Bool {
  is_thinned(event, label) and (measure == :count or not is_zero(event.value))
}

spec fn is_zero(value: Value) -> Bool {
  if value.to_int() is some(whole) { whole == 0 } else { value.to_float() == 0.0 }
}

// Whether any of a bundle's events with this label might have been dropped.
pub spec fn samples_label(events: [Event], odds: Odds, label: Str) -> Bool {
  has_label(events, label)
    and (not odds.is_certain() or events.any(event => is_thinned(event, label)))
}

// A sampled bundle adds to a total's error unless its values cancel. The proofs don't follow
// fractions closely enough to say when they do, so these two differ for such a sum.
pub spec fn must_add_error(events: [Event], odds: Odds, label: Str, measure: Measure) -> Bool {
  samples_label(events, odds, label)
    and (measure == :count
      or events.any(event => is_thinned_and_nonzero(event, label, measure))
      or (is_whole_and_unthinned(events, label, measure)
        and whole_total(events, label, measure) != 0))
}

pub spec fn may_add_error(events: [Event], odds: Odds, label: Str, measure: Measure) -> Bool {
  must_add_error(events, odds, label, measure)
    or (has_label(events, label)
      and not odds.is_certain()
      and not is_whole_and_unthinned(events, label, measure))
}
