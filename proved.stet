// The package's promises, for any calls in any order. This file is only here for its proofs, and
// the package's users can't import it.

import ./core/meaning { has_label, is_whole_and_unthinned, whole_total }
import ./sampled { Answer, Event, Measure, Odds, Quantity, Standards, Tally }

pub type Call =
  | declare_denominator(Text)
  | declare_sampled(Text)
  | add(Event, Odds)
  | add_bundle(List<Event>, Odds)

// All that a tally has been told. The caller carries on after a call that's refused.
pub data History { standards: Standards, calls: List<Call> }

pub fn total_after(history: History, label: Text, measure: Measure) -> Answer {
  spec calls = history.calls
  spec draws = bundles_with(calls, label)

  // If nothing of a label's was sampled away, its whole-number totals are exact and have no error.
  claim if is_all_certain_and_whole(calls, label, measure)
      and not is_declared_sampled(calls, label)
      and (draws > 0 or is_unsampled(calls)) {
    result.even_if_unreliable().exact is not none
  }

  // A total that's called exact is right, and has nothing sampled in it.
  claim if result.even_if_unreliable().exact is some(whole) {
    whole == true_total(calls, label, measure)
      and result.even_if_unreliable().standard_error == 0.0
      and identical(result.even_if_unreliable().low, result.even_if_unreliable().high)
      and is_all_certain_and_whole(calls, label, measure)
      and not is_declared_sampled(calls, label)
      and (draws > 0 or is_unsampled(calls))
  }

  claim rests_on_at_most(result, draws, history.standards)

  tally = replay(history, label, measure)
  match measure {
    :count => tally.count(label)
    :sum => tally.sum(label)
  }
}

pub fn average_after(history: History, label: Text) -> Answer? {
  claim if result is some(answer) {
    rests_on_at_most(answer, bundles_with(history.calls, label), history.standards)
  }

  replay(history, label, :count).average(label)
}

// `side` is either of the two totals.
pub fn ratio_after(
  history: History,
  numerator: Quantity,
  denominator: Quantity,
  side: Quantity,
) -> Answer? {
  require side == numerator or side == denominator

  claim if side == denominator {
    succeeds
      == (numerator.label() == side.label() or is_declared_in_time(history.calls, side.label()))
  }

  claim if succeeds and result is some(answer) {
    rests_on_at_most(answer, bundles_with(history.calls, side.label()), history.standards)
  }

  replay(history, side.label(), side.measure()).ratio(numerator, denominator)
}

// The label and the measure only say which total the claims are about.
fn replay(history: History, label: Text, measure: Measure) -> Tally {
  claim identical(result.standards, history.standards)
  claim holds(result, history.calls, label, measure)

  var tally = Tally.new(history.standards)
  for at, call in history.calls {
    invariant identical(tally.standards, history.standards)
    invariant holds(tally, history.calls[..at], label, measure)

    make(call, edit tally, label, measure)
  }

  tally
}

fn make(call: Call, edit tally: Tally, label: Text, measure: Measure) {
  claim identical(tally.standards, (old tally).standards)
  claim tally.has_taken_in(old tally, call.events(), call.odds(), label, measure)
  claim tally.has_seen_sampling == ((old tally).has_seen_sampling or not call.is_unsampled())
  claim tally.declared_sampled.has(label)
    == ((old tally).declared_sampled.has(label) or call.declares_sampled(label))
  claim tally.is_denominator(label)
    == ((old tally).is_denominator(label)
      or (call.declares_denominator(label) and not (old tally).has_recorded(label)))

  match call {
    :declare_denominator(declared) => tally.declare_denominator(declared) catch _ {}
    :declare_sampled(declared) => tally.declare_sampled(declared)
    :add(event, odds) => tally.add(event, odds) catch _ {}
    :add_bundle(events, odds) => tally.add_bundle(events, odds) catch _ {}
  }
}

spec fn holds(tally: Tally, calls: [Call], label: Str, measure: Measure) -> Bool {
  exact = tally.exact_total(label, measure)
  tally.bundles_in(label, measure) == bundles_with(calls, label)
    and tally.has_recorded(label) == (bundles_with(calls, label) > 0)
    and tally.is_denominator(label) == is_declared_in_time(calls, label)
    and tally.has_seen_sampling == not is_unsampled(calls)
    and tally.declared_sampled.has(label) == is_declared_sampled(calls, label)
    and (exact is not none) == is_all_certain_and_whole(calls, label, measure)
    and if exact is some(whole) { whole == true_total(calls, label, measure) }
}

// No bundle counts as more than one draw, and too few bundles are marked as too few draws.
spec fn rests_on_at_most(answer: Answer, bundles: Int, standards: Standards) -> Bool {
  draws = answer.even_if_unreliable().draws
  draws <= bundles
    and if draws < standards.min_draws {
      answer is :unreliable(_, warnings) and warnings.has(:too_few_draws)
    }
}

// The bundle that a call records. A declaration records nothing, and nor does a refused call.
spec fn Call.events(self) -> [Event] {
  match self {
    :add(event, _) if event.value.is_finite() => [event]
    :add_bundle(events, _) if events.all(event => event.value.is_finite()) => events
    else => []
  }
}

spec fn Call.odds(self) -> Odds {
  match self {
    :add(event, odds) if event.value.is_finite() => odds
    :add_bundle(events, odds) if events.all(event => event.value.is_finite()) => odds
    else => Odds.certain()
  }
}

spec fn Call.is_unsampled(self) -> Bool {
  @odds().is_certain() and @events().all(event => event.own_odds.is_certain())
}

spec fn Call.declares_sampled(self, label: Str) -> Bool {
  self is :declare_sampled(declared) and declared == label
}

spec fn Call.declares_denominator(self, label: Str) -> Bool {
  self is :declare_denominator(declared) and declared == label
}

// Whether the label was declared as a denominator before its first event.
spec fn is_declared_in_time(calls: [Call], label: Str) -> Bool {
  last = calls.last() else return false
  earlier = calls[..calls.size - 1]
  is_declared_in_time(earlier, label)
    or (last.declares_denominator(label) and bundles_with(earlier, label) == 0)
}

spec fn is_declared_sampled(calls: [Call], label: Str) -> Bool {
  calls.any(call => call.declares_sampled(label))
}

spec fn bundles_with(calls: [Call], label: Str) -> Int {
  calls.count(call => has_label(call.events(), label))
}

spec fn true_total(calls: [Call], label: Str, measure: Measure) -> Int {
  calls.sum(call => whole_total(call.events(), label, measure))
}

spec fn is_unsampled(calls: [Call]) -> Bool { calls.all(call => call.is_unsampled()) }

spec fn is_all_certain_and_whole(calls: [Call], label: Str, measure: Measure) -> Bool {
  calls.all(call => {
    not has_label(call.events(), label)
      or (call.odds().is_certain() and is_whole_and_unthinned(call.events(), label, measure))
  })
}
