// The terms that the claims on a Tally are written in, here and in proved.stet. None of this is
// compiled.

part of sampled

pub spec fn Tally.has_recorded(self, label: Str) -> Bool { @by_label.has(label) }
pub spec fn Tally.is_denominator(self, label: Str) -> Bool { @pairs.is_denominator(label) }
pub spec fn Tally.odds_declared_for(self, label: Str) -> Odds? { @longest_odds.own(label) }
pub spec fn Tally.default_odds(self) -> Odds? { @longest_odds.default_odds }

pub spec fn Tally.has_uncertain_odds(self, label: Str) -> Bool {
  @longest_odds.of(label) is some(odds) and not odds.is_certain()
}

// How many draws have gone into one of a label's totals.
pub spec fn Tally.all_draws_in(self, label: Str, measure: Measure) -> Int {
  @stored(label, measure).all_draws
}

// How many of those added to its error.
pub spec fn Tally.uncertain_draws_in(self, label: Str, measure: Measure) -> Int {
  @stored(label, measure).uncertain_draws
}

pub spec fn Tally.has_error(self, label: Str, measure: Measure) -> Bool {
  @stored(label, measure).amount.has_error
}

pub spec fn Tally.has_sampled_event(self, label: Str, measure: Measure) -> Bool {
  @stored(label, measure).amount.is_sampled
}

pub spec fn Tally.counts_as_sampled(self, quantity: Quantity) -> Bool {
  @total(quantity).amount.is_sampled
}

pub spec fn Tally.counts_as_sampled_without_odds(self, quantity: Quantity) -> Bool {
  @is_sampled_without_odds(quantity)
}

pub spec fn Tally.draws_in(self, quantity: Quantity) -> Int { @total(quantity).draws() }

// Whether an answer has the draws and the warnings that it should, given the totals that it's from.
pub spec fn Tally.has_judged(self, found: Answer, first: Quantity, second: Quantity) -> Bool {
  found.even_if_unreliable().draws == min(@draws_in(first), @draws_in(second))
    and (@is_sampled_without_odds(first)
      or @is_sampled_without_odds(second)
      or found.even_if_unreliable().standard_error == 0.0)
    and is_fairly_judged(found, @counts_as_sampled(first) or @counts_as_sampled(second), @standards)
    and if found.warnings().has(:may_have_missed_events) {
      @has_uncertain_odds(first.label()) or @has_uncertain_odds(second.label())
    }
}

// A total of what was recorded, if all of that was whole and certain to be kept.
pub spec fn Tally.exact_total(self, label: Str, measure: Measure) -> i128? {
  @stored(label, measure).amount.exact
}

// Whether one total differs from what it was in `before` by just this bundle.
pub spec fn Tally.has_added_bundle(
  self,
  before: Tally,
  events: [Event],
  odds: Odds,
  label: Str,
  measure: Measure,
) -> Bool {
  is_present = has_label(events, label)
  stays_exact =
    not is_present or (odds.is_certain() and is_whole_and_unthinned(events, label, measure))
  was = before.exact_total(label, measure)
  now = @exact_total(label, measure)
  new_draws = @uncertain_draws_in(label, measure) - before.uncertain_draws_in(label, measure)

  @has_recorded(label) == (before.has_recorded(label) or is_present)
    and @all_draws_in(label, measure)
      == before.all_draws_in(label, measure) + (if is_present { 1 } else { 0 })
    and @has_sampled_event(label, measure)
      == (before.has_sampled_event(label, measure) or samples_label(events, odds, label))
    and Int(must_add_error(events, odds, label, measure)) <= new_draws
    and new_draws <= Int(may_add_error(events, odds, label, measure))
    and @has_error(label, measure) == (before.has_error(label, measure) or new_draws > 0)
    and (now is not none) == (was is not none and stays_exact)
    and if was is some(earlier) and now is some(later) {
      later == earlier + whole_total(events, label, measure)
    }
}

// Whether one total's draws would fit in an Int after a merge, and its exact total in an i128.
pub spec fn Tally.fits_with(self, other: Tally, odds: Odds, label: Str, measure: Measure) -> Bool {
  if not odds.is_certain() {
    return @all_draws_in(label, measure) + Int(other.has_recorded(label)) <= Int.max_value()
  }

  @all_draws_in(label, measure) + other.all_draws_in(label, measure) <= Int.max_value()
    and if @exact_total(label, measure) is some(ours)
        and other.exact_total(label, measure) is some(theirs) {
          i128.min_value() <= ours + theirs <= i128.max_value()
        }
}

// Whether one total is what `first` should have after taking in `second` at these odds.
pub spec fn Tally.has_merged(
  self,
  first: Tally,
  second: Tally,
  odds: Odds,
  label: Str,
  measure: Measure,
) -> Bool {
  if odds.is_certain() or not second.has_recorded(label) {
    @has_total_of(first, second, label, measure)
  } else {
    @has_one_more_draw(first, second, label, measure)
  }
}

// Whether one total has gained all of `kept` as one sampled draw. That adds to its error unless
// it's zero and had no error of its own, which the proofs only follow for an exact total.
spec fn Tally.has_one_more_draw(
  self,
  before: Tally,
  kept: Tally,
  label: Str,
  measure: Measure,
) -> Bool {
  theirs = kept.exact_total(label, measure)
  must_add = kept.has_error(label, measure) or (theirs is some(whole) and whole != 0)
  new_draws = @uncertain_draws_in(label, measure) - before.uncertain_draws_in(label, measure)

  @has_recorded(label)
    and @all_draws_in(label, measure) == before.all_draws_in(label, measure) + 1
    and @has_sampled_event(label, measure)
    and Int(must_add) <= new_draws <= Int(theirs != 0)
    and @has_error(label, measure) == (before.has_error(label, measure) or new_draws > 0)
    and @exact_total(label, measure) is none
}

// Whether one total is just those of two other tallies together.
spec fn Tally.has_total_of(
  self,
  first: Tally,
  second: Tally,
  label: Str,
  measure: Measure,
) -> Bool {
  ours = first.exact_total(label, measure)
  theirs = second.exact_total(label, measure)
  now = @exact_total(label, measure)

  @has_recorded(label) == (first.has_recorded(label) or second.has_recorded(label))
    and @all_draws_in(label, measure)
      == first.all_draws_in(label, measure) + second.all_draws_in(label, measure)
    and @uncertain_draws_in(label, measure)
      == first.uncertain_draws_in(label, measure) + second.uncertain_draws_in(label, measure)
    and @has_sampled_event(label, measure)
      == (first.has_sampled_event(label, measure) or second.has_sampled_event(label, measure))
    and @has_error(label, measure)
      == (first.has_error(label, measure) or second.has_error(label, measure))
    and (now is not none) == (ours is not none and theirs is not none)
    and if ours is some(one) and theirs is some(another) and now is some(both) {
      both == one + another
    }
}

// Whether a label has the combined declarations of two other tallies, the second kept at these
// odds.
pub spec fn Tally.has_declarations_of(
  self,
  first: Tally,
  second: Tally,
  odds: Odds,
  label: Str,
) -> Bool {
  @declared_sampled.has(label)
      == (first.declared_sampled.has(label) or second.declared_sampled.has(label))
    and @longest_odds.combines(first.longest_odds, second.longest_odds, odds, label)
    and @is_denominator(label)
      == ((first.is_denominator(label) or second.is_denominator(label))
        and (first.is_denominator(label) or not first.has_recorded(label))
        and (second.is_denominator(label) or not second.has_recorded(label)))
}

pub spec fn Tally.is_saved_as(self, saved: [u8]) -> Bool {
  envelope.is_sound(saved) and bytes.spells(envelope.contents_of(saved), self)
}

// A copy's Maps have the same entries in the same order, which is all that code can see of them.
pub proof fn copy_is_identical(copied: Tally, tally: Tally) {
  require bytes.is_copy(copied, tally)

  claim identical(copied, tally)

  maps_go_by_entries()
  prove identical(copied.by_label, tally.by_label)
  prove identical(copied.declared_sampled, tally.declared_sampled)
  prove identical(copied.longest_odds, tally.longest_odds)
  prove identical(copied.pairs, tally.pairs)
}

// These are earlier names for three of the terms above. Other programs' claims may use them.

pub spec fn Tally.bundles_in(self, label: Str, measure: Measure) -> Int {
  @all_draws_in(label, measure)
}

pub spec fn Tally.uncertain_bundles_in(self, label: Str, measure: Measure) -> Int {
  @uncertain_draws_in(label, measure)
}

pub spec fn Tally.has_taken_in(
  self,
  before: Tally,
  events: [Event],
  odds: Odds,
  label: Str,
  measure: Measure,
) -> Bool {
  @has_added_bundle(before, events, odds, label, measure)
}
