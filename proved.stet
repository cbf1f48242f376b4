// The package's promises, for any history of bundles. This file is only here for its proofs, and
// the package's users can't import it.

import ./core/meaning { has_label, is_whole_and_unthinned, whole_total }
import ./sampled { Answer, Event, Measure, Odds, Quantity, Standards, Tally }

pub data Bundle { events: List<Event>, odds: Odds }

// All that a tally has been told.
pub data History {
  standards: Standards,
  denominators: List<Text>,
  sampled_labels: List<Text>,
  bundles: List<Bundle>,
}

pub fn total_after(history: History, label: Text, measure: Measure) -> Answer {
  spec bundles = history.bundles
  spec draws = bundles_with(bundles, label)

  claim fails == has_bad_value(bundles)

  // If nothing of a label's was sampled away, its whole-number totals are exact and have no error.
  claim if succeeds
      and is_all_certain_and_whole(bundles, label, measure)
      and not history.sampled_labels.has(label)
      and (draws > 0 or is_unsampled(bundles)) {
    result.even_if_unreliable().exact is not none
  }

  // A total that's called exact is right, and has nothing sampled in it.
  claim if succeeds and result.even_if_unreliable().exact is some(whole) {
    whole == true_total(bundles, label, measure)
      and result.even_if_unreliable().standard_error == 0.0
      and identical(result.even_if_unreliable().low, result.even_if_unreliable().high)
      and is_all_certain_and_whole(bundles, label, measure)
      and not history.sampled_labels.has(label)
  }

  claim if succeeds { rests_on_at_most(result, draws, history.standards) }

  tally = replay(history, label, measure)
  match measure {
    :count => tally.count(label)
    :sum => tally.sum(label)
  }
}

pub fn average_after(history: History, label: Text) -> Answer? {
  claim if succeeds and result is some(answer) {
    rests_on_at_most(answer, bundles_with(history.bundles, label), history.standards)
  }

  replay(history, label, :count).average(label)
}

// `side` is either of the two totals.
pub fn ratio_after(
  history: History,
  numerator: Quantity,
  denominator: Quantity,
  side: Quantity,
) -> Answer? {
  require side == numerator or side == denominator

  claim if succeeds and result is some(answer) {
    rests_on_at_most(answer, bundles_with(history.bundles, side.label()), history.standards)
  }

  replay(history, side.label(), side.measure()).ratio(numerator, denominator)
}

// The label and the measure only say which total the claims are about.
fn replay(history: History, label: Text, measure: Measure) -> Tally {
  claim fails == has_bad_value(history.bundles)
  claim if succeeds { identical(result.standards, history.standards) }
  claim if succeeds {
    result.declared_sampled.has(label) == history.sampled_labels.has(label)
  }

  claim if succeeds { holds(result, history.bundles, label, measure) }

  var tally = Tally.new(history.standards)
  for denominator in history.denominators { tally.declare_denominator(denominator) }
  for at, sampled_label in history.sampled_labels {
    invariant tally.declared_sampled.has(label) == history.sampled_labels[..at].has(label)

    tally.declare_sampled(sampled_label)
  }

  for at, bundle in history.bundles {
    invariant not has_bad_value(history.bundles[..at])
    invariant holds(tally, history.bundles[..at], label, measure)

    tally.add_bundle(bundle.events, bundle.odds)
  }

  tally
}

spec fn holds(tally: Tally, bundles: [Bundle], label: Str, measure: Measure) -> Bool {
  exact = tally.exact_total(label, measure)
  tally.bundles_in(label, measure) == bundles_with(bundles, label)
    and tally.has_seen_sampling == not is_unsampled(bundles)
    and (exact is not none) == is_all_certain_and_whole(bundles, label, measure)
    and if exact is some(whole) { whole == true_total(bundles, label, measure) }
}

// No bundle counts as more than one draw, and too few bundles are marked as too few draws.
spec fn rests_on_at_most(answer: Answer, bundles: Int, standards: Standards) -> Bool {
  draws = answer.even_if_unreliable().draws
  draws <= bundles
    and if draws < standards.min_draws {
      answer is :unreliable(_, warnings) and warnings.has(:too_few_draws)
    }
}

spec fn has_bad_value(bundles: [Bundle]) -> Bool {
  bundles.any(bundle => bundle.events.any(event => not event.value.is_finite()))
}

spec fn bundles_with(bundles: [Bundle], label: Str) -> Int {
  bundles.count(bundle => has_label(bundle.events, label))
}

spec fn true_total(bundles: [Bundle], label: Str, measure: Measure) -> Int {
  bundles.sum(bundle => whole_total(bundle.events, label, measure))
}

spec fn is_unsampled(bundles: [Bundle]) -> Bool {
  bundles.all(
    bundle => bundle.odds.is_certain() and bundle.events.all(event => event.own_odds.is_certain())
  )
}

spec fn is_all_certain_and_whole(bundles: [Bundle], label: Str, measure: Measure) -> Bool {
  bundles.all(bundle => {
    not has_label(bundle.events, label)
      or (bundle.odds.is_certain() and is_whole_and_unthinned(bundle.events, label, measure))
  })
}
