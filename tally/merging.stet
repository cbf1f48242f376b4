// The steps of `Tally.merge`.

part of sampled

// What this tally stands for, if one decision kept the whole of it at these odds.
fn Tally.as_one_draw(self, odds: Odds) -> Tally {
  proved require not odds.is_certain()

  var by_label = Map<Text, LabelTotals>(), subtotals = Map<Text, Subtotal>()
  for label, totals in @by_label {
    invariant every each: Text {
      if @by_label.get(each) is some(done) and not _rest.has(each) {
        by_label.get(each) is some(kept)
          and identical(kept.count, done.count.as_one_draw(odds))
          and identical(kept.sum, done.sum.as_one_draw(odds))
      } else {
        not by_label.has(each)
      }
    }

    by_label[label] = LabelTotals {
      count: totals.count.as_one_draw(odds),
      sum: totals.sum.as_one_draw(odds),
    }

    subtotals[label] = Subtotal { count: totals.count.amount, sum: totals.sum.amount }
  }

  Tally {
    standards: @standards,
    by_label,
    pairs: @pairs.as_one_draw(subtotals, odds),
    longest_odds: @longest_odds.kept_at(odds),
    declared_sampled: @declared_sampled,
    has_seen_sampling: true,
  }
}

// Merges at certain odds.
fn Tally.take_in(edit self, other: Tally) fails TooLarge {
  spec odds = Odds.certain()

  claim succeeds == every label: Text {
    (old self).fits_with(other, odds, label, :count)
      and (old self).fits_with(other, odds, label, :sum)
  }

  claim if fails { identical(self, old self) }
  claim if succeeds {
    @has_seen_sampling == (old @has_seen_sampling or other.has_seen_sampling)
  }

  claim if succeeds {
    every label: Text { @has_declarations_of(old self, other, odds, label) }
  }

  claim if succeeds {
    every label: Text {
      @has_total_of(old self, other, label, :count) and @has_total_of(old self, other, label, :sum)
    }
  }

  for label, _ in other.by_label {
    if not @has_room_for(other, label) { fail TooLarge { label } }
  }

  // This goes by the labels that each had recorded, so it comes before they're combined.
  @merge_pairs(other)
  @longest_odds.merge(other.longest_odds)
  @declared_sampled.add_all(other.declared_sampled)
  if other.has_seen_sampling { @has_seen_sampling = true }
  for label, theirs in other.by_label {
    invariant every each: Text {
      if other.by_label.has(each) and not _rest.has(each) {
        @has_total_of(old self, other, each, :count) and @has_total_of(old self, other, each, :sum)
      } else {
        identical(@by_label.get(each), (old @by_label).get(each))
      }
    }

    edit totals = @by_label.get_or_insert_by(label, () => LabelTotals {})
    totals.count.merge(theirs.count)
    totals.sum.merge(theirs.sum)
  }
}

// A label stops being a denominator if either tally recorded it without declaring it, since that
// tally can't say which labels were sampled with it.
fn Tally.merge_pairs(edit self, other: Tally) {
  claim every label: Text {
    @is_denominator(label)
      == (((old self).is_denominator(label) or other.is_denominator(label))
        and ((old self).is_denominator(label) or not @has_recorded(label))
        and (other.is_denominator(label) or not other.has_recorded(label)))
  }

  for label, _ in other.by_label {
    invariant every each: Text {
      @is_denominator(each)
        == ((old self).is_denominator(each)
          and (other.is_denominator(each) or not other.has_recorded(each) or _rest.has(each)))
    }

    if not other.pairs.is_denominator(label) { @pairs.forget_denominator(label) }
  }

  @pairs.merge(other.pairs, label => @by_label.has(label))
}

fn Tally.has_room_for(self, other: Tally, label: Str) -> Bool {
  ours = @by_label.get(label) else return true
  theirs = other.by_label.get(label) else return true
  ours.count.has_room_for(theirs.count) and ours.sum.has_room_for(theirs.sum)
}
