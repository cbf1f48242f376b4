// The package's promises, for any calls in any order. This file is only here for its proofs, and
// the package's users can't import it.

import crc
import ./core/answer { is_fairly_judged }
import ./core/meaning {
  has_label, is_whole_and_unthinned, may_add_error, must_add_error, samples_label, whole_total,
}
import ./sampled { Answer, Event, Measure, Odds, Quantity, Standards, Tally }

pub type Call =
  | declare_denominator(Text)
  | declare_sampled(Text)
  | declare_longest_odds(Text, Odds)
  | declare_default_longest_odds(Odds)
  | add(Event, Odds)
  | add_bundle(List<Event>, Odds)
  | merge(History, Odds)

// All that a tally has been told. The caller carries on after a call that's refused. A refused
// merge isn't listed, and nor is saving and loading, since `Tally.merge` and `reloaded` claim that
// those leave the very same tally.
pub data History { standards: Standards, calls: List<Call> }

pub fn total_after(history: History, quantity: Quantity) -> Answer {
  spec label = quantity.label()
  spec measure = quantity.measure()
  spec calls = history.calls
  spec draws = all_draws_with(calls, label)

  // If nothing of a label's was sampled away, its whole-number totals are exact and have no error.
  claim if is_all_certain_and_whole(calls, label, measure)
      and not is_declared_sampled(calls, label)
      and not has_uncertain_odds(calls, label)
      and (draws > 0 or is_unsampled(calls) or has_odds(calls, label)) {
    result.even_if_unreliable().exact is not none
  }

  // A total that's called exact is right, and has nothing sampled in it.
  claim if result.even_if_unreliable().exact is some(whole) {
    whole == true_total(calls, label, measure)
      and result.even_if_unreliable().standard_error == 0.0
      and identical(result.even_if_unreliable().value, F64(whole))
      and identical(result.even_if_unreliable().low, F64(whole))
      and identical(result.even_if_unreliable().high, F64(whole))
      and is_all_certain_and_whole(calls, label, measure)
      and not is_declared_sampled(calls, label)
      and not has_uncertain_odds(calls, label)
      and (draws > 0 or is_unsampled(calls) or has_odds(calls, label))
  }

  // A label that was recorded in a tally kept at uncertain odds is never called exact.
  claim if is_in_kept_tally(calls, label) { result.even_if_unreliable().exact is none }

  claim is_judged(result, history, quantity, quantity)

  tally = replay(history, quantity, quantity)
  match quantity {
    :count(counted) => tally.count(counted)
    :sum(summed) => tally.sum(summed)
  }
}

pub fn average_after(history: History, label: Text) -> Answer? {
  claim if result is some(found) { is_judged(found, history, :sum(label), :count(label)) }

  replay(history, :sum(label), :count(label)).average(label)
}

pub fn ratio_after(history: History, numerator: Quantity, denominator: Quantity) -> Answer? {
  claim succeeds
    == (numerator.label() == denominator.label()
      or is_declared_in_time(history.calls, denominator.label()))
  claim if succeeds and result is some(found) { is_judged(found, history, numerator, denominator) }

  replay(history, numerator, denominator).ratio(numerator, denominator)
}

// Declaring odds changes no answer's value or standard error, whatever the tally holds. They're
// declared for the whole tally if `label` is none.
pub proof fn odds_change_no_number(
  tally: Tally,
  label: Text?,
  odds: Odds,
  above: Quantity,
  below: Quantity,
) {
  spec asked = above.label()

  claim have_same_numbers(tally.count(asked), with_odds(tally, label, odds).count(asked))
  claim have_same_numbers(tally.sum(asked), with_odds(tally, label, odds).sum(asked))
  claim have_same_numbers(tally.average(asked), with_odds(tally, label, odds).average(asked))
  claim have_same_numbers(
    ratio_or_none(tally, above, below),
    ratio_or_none(with_odds(tally, label, odds), above, below),
  )
}

fn with_odds(take tally: Tally, label: Text?, odds: Odds) -> Tally {
  match label {
    some(declared) => tally.declare_longest_odds(declared, odds)
    none => tally.declare_default_longest_odds(odds)
  }

  tally
}

fn ratio_or_none(tally: Tally, above: Quantity, below: Quantity) -> Answer? {
  tally.ratio(above, below) catch _ { none }
}

spec fn have_same_numbers(first: Answer?, second: Answer?) -> Bool {
  identical(first?.even_if_unreliable().value, second?.even_if_unreliable().value)
    and identical(
      first?.even_if_unreliable().standard_error,
      second?.even_if_unreliable().standard_error,
    )
}

// Any tally loads as the very same value, so no answer can differ, then or after further calls.
pub fn reloaded(tally: Tally) -> Tally {
  claim succeeds and identical(result, tally)

  loaded = Tally.load(tally.save())
  proof sampled.copy_is_identical(loaded, tally)
  loaded
}

// Of any bytes and a shorter prefix of them, at most one loads. So a saved tally is refused if it's
// cut short or followed by more.
pub proof fn only_whole_bytes_load(saved: [u8], size: Int) {
  require 0 <= size < saved.size

  claim not (loads(saved) and loads(saved[..size]))
}

pub proof fn a_changed_byte_is_refused(saved: [u8], changed: [u8], at: Int, byte: u8) {
  require 0 <= at < saved.size and byte != saved[at]
  require changed == saved.with_item_at(at, byte)

  claim not (loads(saved) and loads(changed))

  if at < saved.size - 4 { crc.crc32_shows_change(0, saved[..saved.size - 4], at, byte) }
}

fn loads(saved: [u8]) -> Bool {
  _ = Tally.load(saved) catch _ { return false }
  true
}

// The two quantities only say which totals the claims are about.
fn replay(history: History, first: Quantity, second: Quantity) -> Tally {
  claim identical(result.standards, history.standards)
  claim holds(result, history.calls, first.label(), first.measure())
  claim holds(result, history.calls, second.label(), second.measure())
  claim has_right_draws(result, history.calls, first)
  claim has_right_draws(result, history.calls, second)

  var tally = Tally.new(history.standards)
  for at, call in history.calls {
    invariant identical(tally.standards, history.standards)
    invariant holds(tally, history.calls[..at], first.label(), first.measure())
    invariant holds(tally, history.calls[..at], second.label(), second.measure())

    spec before = tally
    spec earlier = history.calls[..at]
    prove identical(history.calls[..at + 1], earlier + [call])
    if call is :merge(other_history, odds) {
      other = replay(other_history, first, second)
      tally.merge(other, odds) catch _ { panic("a history lists no refused merge") }
      proof merge_keeps_holding(before, other, tally, earlier, other_history, odds, first)
      proof merge_keeps_holding(before, other, tally, earlier, other_history, odds, second)
    } else {
      make(call, edit tally)
      proof call_keeps_holding(before, tally, earlier, call, first.label(), first.measure())
      proof call_keeps_holding(before, tally, earlier, call, second.label(), second.measure())
    }
  }

  tally
}

fn make(call: Call, edit tally: Tally) {
  proved require call is not :merge(_, _)

  claim identical(tally.standards, (old tally).standards)
  claim every label: Text {
    has_followed(old tally, tally, call, label, :count)
      and has_followed(old tally, tally, call, label, :sum)
  }

  match call {
    :declare_denominator(declared) => tally.declare_denominator(declared) catch _ {}
    :declare_sampled(declared) => tally.declare_sampled(declared)
    :declare_longest_odds(declared, odds) => tally.declare_longest_odds(declared, odds)
    :declare_default_longest_odds(odds) => tally.declare_default_longest_odds(odds)
    :add(event, odds) => tally.add(event, odds) catch _ {}
    :add_bundle(events, odds) => tally.add_bundle(events, odds) catch _ {}
    :merge(_, _) => never
  }
}

proof fn call_keeps_holding(
  before: Tally,
  after: Tally,
  earlier: [Call],
  call: Call,
  label: Str,
  measure: Measure,
) {
  require call is not :merge(_, _)
  require holds(before, earlier, label, measure)
    and has_followed(before, after, call, label, measure)

  claim holds(after, earlier + [call], label, measure)

  prove identical((earlier + [call])[..earlier.size], earlier)
  prove identical(all_calls(earlier + [call]), all_calls(earlier) + [call])
  prove holds_odds(after, earlier + [call], label)
}

proof fn merge_keeps_holding(
  before: Tally,
  other: Tally,
  after: Tally,
  earlier: [Call],
  history: History,
  odds: Odds,
  quantity: Quantity,
) {
  spec label = quantity.label()
  spec measure = quantity.measure()
  spec calls = earlier + [Call.merge(history, odds)]

  require holds(before, earlier, label, measure) and holds(other, history.calls, label, measure)
  require after.has_seen_sampling
    == (before.has_seen_sampling or other.has_seen_sampling or not odds.is_certain())
  require after.has_merged(before, other, odds, label, measure)
  require after.has_declarations_of(before, other, odds, label)

  claim holds(after, calls, label, measure)

  prove identical(calls[..earlier.size], earlier)
  prove identical(all_calls(calls), all_calls(earlier) + all_calls(history.calls))
  merge_keeps_odds(before, other, after, earlier, history, odds, label)
}

proof fn merge_keeps_odds(
  before: Tally,
  other: Tally,
  after: Tally,
  earlier: [Call],
  history: History,
  odds: Odds,
  label: Str,
) {
  spec calls = earlier + [Call.merge(history, odds)]

  require holds_odds(before, earlier, label) and holds_odds(other, history.calls, label)
  require after.has_declarations_of(before, other, odds, label)

  claim holds_odds(after, calls, label)

  prove identical(calls[..earlier.size], earlier)
  prove has_own_odds(calls, label)
    == (has_own_odds(earlier, label) or has_own_odds(history.calls, label))
  prove has_default_odds(calls) == (has_default_odds(earlier) or has_default_odds(history.calls))
  prove has_uncertain_default_odds(calls)
    == (has_uncertain_default_odds(earlier)
      or has_uncertain_default_odds(history.calls)
      or (not odds.is_certain() and has_default_odds(history.calls)))
}

spec fn has_followed(
  before: Tally,
  after: Tally,
  call: Call,
  label: Str,
  measure: Measure,
) -> Bool {
  after.has_added_bundle(before, call.events(), call.odds(), label, measure)
    and after.has_seen_sampling == (before.has_seen_sampling or not call.is_unsampled())
    and after.declared_sampled.has(label)
      == (before.declared_sampled.has(label) or call.declares_sampled(label))
    and has_joined(
      before.odds_declared_for(label),
      after.odds_declared_for(label),
      call.odds_declared_for(label),
    )
    and has_joined(before.default_odds(), after.default_odds(), call.default_odds())
    and after.is_denominator(label)
      == (before.is_denominator(label)
        or (call.declares_denominator(label) and not before.has_recorded(label)))
}

// Whether odds stand once any have been declared, and stay uncertain once any of those were.
spec fn has_joined(before: Odds?, after: Odds?, declared: Odds?) -> Bool {
  (after is not none) == (before is not none or declared is not none)
    and is_uncertain(after) == (is_uncertain(before) or is_uncertain(declared))
}

spec fn is_uncertain(declared: Odds?) -> Bool { declared is some(odds) and not odds.is_certain() }

spec fn holds(tally: Tally, calls: [Call], label: Str, measure: Measure) -> Bool {
  exact = tally.exact_total(label, measure)
  tally.all_draws_in(label, measure) == all_draws_with(calls, label)
    and tally.has_sampled_event(label, measure) == has_sampled_event(calls, label)
    and 0 <= fewest_uncertain(calls, label, measure) <= tally.uncertain_draws_in(label, measure)
    and tally.uncertain_draws_in(label, measure) <= most_uncertain(calls, label, measure)
    and tally.has_recorded(label) == (all_draws_with(calls, label) > 0)
    and tally.has_recorded(label) == is_recorded(calls, label)
    and tally.has_error(label, measure) == (tally.uncertain_draws_in(label, measure) > 0)
    and (measure == :sum
      or tally.has_error(label, measure)
      or (exact is some(count) and count >= all_draws_with(calls, label)))
    and tally.is_denominator(label) == is_declared_in_time(calls, label)
    and tally.has_seen_sampling == not is_unsampled(calls)
    and tally.declared_sampled.has(label) == is_declared_sampled(calls, label)
    and holds_odds(tally, calls, label)
    and (exact is not none) == is_all_certain_and_whole(calls, label, measure)
    and if exact is some(whole) { whole == true_total(calls, label, measure) }
}

spec fn holds_odds(tally: Tally, calls: [Call], label: Str) -> Bool {
  (tally.odds_declared_for(label) is not none) == has_own_odds(calls, label)
    and is_uncertain(tally.odds_declared_for(label)) == has_own_uncertain_odds(calls, label)
    and (tally.default_odds() is not none) == has_default_odds(calls)
    and is_uncertain(tally.default_odds()) == has_uncertain_default_odds(calls)
}

spec fn has_right_draws(tally: Tally, calls: [Call], quantity: Quantity) -> Bool {
  tally.counts_as_sampled(quantity) == counts_as_sampled(calls, quantity.label())
    and tally.counts_as_sampled_without_odds(quantity)
      == counts_as_sampled_without_odds(calls, quantity.label())
    and tally.has_uncertain_odds(quantity.label()) == has_uncertain_odds(calls, quantity.label())
    and fewest_draws(calls, quantity) <= tally.draws_in(quantity) <= most_draws(calls, quantity)
    and tally.draws_in(quantity) <= all_draws_with(calls, quantity.label())
}

// An answer has the draws of whichever of its totals has fewer, and is judged by them. No bundle
// counts as more than one.
spec fn is_judged(found: Answer, history: History, first: Quantity, second: Quantity) -> Bool {
  calls = history.calls
  draws = found.even_if_unreliable().draws
  is_sampled = counts_as_sampled(calls, first.label()) or counts_as_sampled(calls, second.label())

  draws >= min(fewest_draws(calls, first), fewest_draws(calls, second))
    and draws <= min(most_draws(calls, first), most_draws(calls, second))
    and draws <= min(all_draws_with(calls, first.label()), all_draws_with(calls, second.label()))
    and is_fairly_judged(found, is_sampled, history.standards)
    and (has_uncertain_odds(calls, first.label())
      or has_uncertain_odds(calls, second.label())
      or not found.warnings().has(:may_have_missed_events))
    and if not (counts_as_sampled_without_odds(calls, first.label())
        or counts_as_sampled_without_odds(calls, second.label())) {
          found.even_if_unreliable().standard_error == 0.0
        }
}

spec fn fewest_draws(calls: [Call], quantity: Quantity) -> Int {
  label = quantity.label()
  if not counts_as_sampled(calls, label) { return all_draws_with(calls, label) }
  fewest_uncertain(calls, label, quantity.measure())
}

spec fn most_draws(calls: [Call], quantity: Quantity) -> Int {
  label = quantity.label()
  if not counts_as_sampled(calls, label) { return all_draws_with(calls, label) }
  most_uncertain(calls, label, quantity.measure())
}

spec fn fewest_uncertain(calls: [Call], label: Str, measure: Measure) -> Int {
  calls.sum(call => match call {
    :merge(other, odds) if odds.is_certain() => fewest_uncertain(other.calls, label, measure)
    :merge(other, _) => Int(
      fewest_uncertain(other.calls, label, measure) > 0
        or (measure == :count and is_recorded(other.calls, label))
        or (is_all_certain_and_whole(other.calls, label, measure)
          and true_total(other.calls, label, measure) != 0)
    )
    else => Int(must_add_error(call.events(), call.odds(), label, measure))
  })
}

spec fn most_uncertain(calls: [Call], label: Str, measure: Measure) -> Int {
  calls.sum(call => match call {
    :merge(other, odds) if odds.is_certain() => most_uncertain(other.calls, label, measure)
    :merge(other, _) => Int(
      not is_all_certain_and_whole(other.calls, label, measure)
        or true_total(other.calls, label, measure) != 0
    )
    else => Int(may_add_error(call.events(), call.odds(), label, measure))
  })
}

spec fn has_sampled_event(calls: [Call], label: Str) -> Bool {
  all_calls(calls).any(call => samples_label(call.events(), call.odds(), label))
    or is_in_kept_tally(calls, label)
}

// Whether any tally was merged at uncertain odds, at any depth.
spec fn has_kept_tally(calls: [Call]) -> Bool {
  calls.any(
    call => call is :merge(other, odds) and (not odds.is_certain() or has_kept_tally(other.calls))
  )
}

// Whether one of those had recorded the label.
spec fn is_in_kept_tally(calls: [Call], label: Str) -> Bool {
  calls.any(call => match call {
    :merge(other, odds) if odds.is_certain() => is_in_kept_tally(other.calls, label)
    :merge(other, _) => is_recorded(other.calls, label)
    else => false
  })
}

spec fn is_recorded(calls: [Call], label: Str) -> Bool {
  all_calls(calls).any(call => has_label(call.events(), label))
}

// Whether any of the label's events may have been dropped.
spec fn counts_as_sampled(calls: [Call], label: Str) -> Bool {
  has_sampled_event(calls, label)
    or is_declared_sampled(calls, label)
    or has_uncertain_odds(calls, label)
    or (all_draws_with(calls, label) == 0
      and not is_unsampled(calls)
      and not has_odds(calls, label))
}

// The same, leaving out any odds that were declared.
spec fn counts_as_sampled_without_odds(calls: [Call], label: Str) -> Bool {
  has_sampled_event(calls, label)
    or is_declared_sampled(calls, label)
    or (all_draws_with(calls, label) == 0 and not is_unsampled(calls))
}

// The calls that were made on a tally, and on all of those that it took in.
spec fn all_calls(calls: [Call]) -> [Call] {
  calls.flat_map(call => if call is :merge(other, _) { all_calls(other.calls) } else { [call] })
}

// The bundle that a call records. A declaration records nothing, and nor does a refused call.
spec fn Call.events(self) -> [Event] {
  match self {
    :add(event, _) if event.value.is_finite() => [event]
    :add_bundle(events, _) if events.all(event => event.value.is_finite()) => events
    else => []
  }
}

spec fn Call.odds(self) -> Odds {
  match self {
    :add(event, odds) if event.value.is_finite() => odds
    :add_bundle(events, odds) if events.all(event => event.value.is_finite()) => odds
    else => Odds.certain()
  }
}

spec fn Call.is_unsampled(self) -> Bool {
  @odds().is_certain() and @events().all(event => event.own_odds.is_certain())
}

spec fn Call.declares_sampled(self, label: Str) -> Bool {
  self is :declare_sampled(declared) and declared == label
}

spec fn Call.declares_denominator(self, label: Str) -> Bool {
  self is :declare_denominator(declared) and declared == label
}

spec fn Call.odds_declared_for(self, label: Str) -> Odds? {
  if self is :declare_longest_odds(declared, odds) and declared == label { odds } else { none }
}

spec fn Call.default_odds(self) -> Odds? {
  if self is :declare_default_longest_odds(odds) { odds } else { none }
}

// Whether longest odds were declared for the label, or for the whole tally.
spec fn has_odds(calls: [Call], label: Str) -> Bool {
  has_own_odds(calls, label) or has_default_odds(calls)
}

// Whether the longest odds that apply to the label say that its events can be dropped.
spec fn has_uncertain_odds(calls: [Call], label: Str) -> Bool {
  has_own_uncertain_odds(calls, label)
    or (not has_own_odds(calls, label) and has_uncertain_default_odds(calls))
}

spec fn has_own_odds(calls: [Call], label: Str) -> Bool {
  all_calls(calls).any(call => call.odds_declared_for(label) is not none)
}

spec fn has_own_uncertain_odds(calls: [Call], label: Str) -> Bool {
  last = calls.last() else return false
  earlier = calls[..calls.size - 1]
  :merge(other, odds) = last else return has_own_uncertain_odds(earlier, label)
    or is_uncertain(last.odds_declared_for(label))

  // If just one side of a merge has odds of its own, the other's default joins them. Whichever
  // odds the other side gives are uncertain if the merge's are.
  has_own_uncertain_odds(earlier, label)
    or has_own_uncertain_odds(other.calls, label)
    or takes_uncertain_default(earlier, other.calls, label)
    or takes_uncertain_default(other.calls, earlier, label)
    or (not odds.is_certain() and has_odds(other.calls, label) and has_own_odds(calls, label))
}

spec fn takes_uncertain_default(calls: [Call], from: [Call], label: Str) -> Bool {
  has_own_odds(calls, label) and not has_own_odds(from, label) and has_uncertain_default_odds(from)
}

spec fn has_default_odds(calls: [Call]) -> Bool {
  all_calls(calls).any(call => call.default_odds() is not none)
}

spec fn has_uncertain_default_odds(calls: [Call]) -> Bool {
  calls.any(call => match call {
    :merge(other, odds) if odds.is_certain() => has_uncertain_default_odds(other.calls)
    :merge(other, _) => has_default_odds(other.calls)
    else => is_uncertain(call.default_odds())
  })
}

// Whether the label was declared as a denominator, and before its first event in each tally that
// recorded it.
spec fn is_declared_in_time(calls: [Call], label: Str) -> Bool {
  last = calls.last() else return false
  earlier = calls[..calls.size - 1]
  if last is :merge(other, _) {
    (ours, theirs) = (is_declared_in_time(earlier, label), is_declared_in_time(other.calls, label))
    return (ours or theirs)
      and (ours or all_draws_with(earlier, label) == 0)
      and (theirs or all_draws_with(other.calls, label) == 0)
  }

  is_declared_in_time(earlier, label)
    or (last.declares_denominator(label) and all_draws_with(earlier, label) == 0)
}

spec fn is_declared_sampled(calls: [Call], label: Str) -> Bool {
  all_calls(calls).any(call => call.declares_sampled(label))
}

// Each bundle with the label is one draw, and so is each tally with it that was kept at uncertain
// odds.
spec fn all_draws_with(calls: [Call], label: Str) -> Int {
  calls.sum(call => match call {
    :merge(other, odds) if odds.is_certain() => all_draws_with(other.calls, label)
    :merge(other, _) => Int(is_recorded(other.calls, label))
    else => Int(has_label(call.events(), label))
  })
}

spec fn true_total(calls: [Call], label: Str, measure: Measure) -> Int {
  all_calls(calls).sum(call => whole_total(call.events(), label, measure))
}

spec fn is_unsampled(calls: [Call]) -> Bool {
  not has_kept_tally(calls) and all_calls(calls).all(call => call.is_unsampled())
}

spec fn is_all_certain_and_whole(calls: [Call], label: Str, measure: Measure) -> Bool {
  not is_in_kept_tally(calls, label) and all_calls(calls).all(call => {
    not has_label(call.events(), label)
      or (call.odds().is_certain() and is_whole_and_unthinned(call.events(), label, measure))
  })
}
