# Notes

## Open questions
None.

## Rules that must always hold
These hold for merged and loaded tallies too.

1. If nothing was sampled away, my whole-number totals are exact, however large, and their error is
   zero.
2. A total is never called exact if it includes a sampled event, if its label's longest odds aren't
   certain, or if its label was recorded in a tally that was kept at uncertain odds.
3. A bundle counts as one draw, however many events it holds. So does a tally that's merged at
   uncertain odds.
4. An answer with fewer than `min_draws` draws is always marked as unreliable, whatever else I set.
   So is one with too few effective draws, even if it has many others that add almost nothing to
   its error. An exact total with enough draws is never called unreliable.
5. Totals lean neither high nor low: over all the samples that could have been kept, they average
   to the truth, and their stated errors match how much they really vary.
6. I'm warned when a few heavily scaled events dominate an answer.
7. A ratio of two labels' counts is never reliable if one more event of either label alone, at that
   label's declared longest odds, would leave its error with too few effective draws.
8. Whatever the odds, a zero adds nothing to a sum's error. Nor does a draw whose values cancel, with
   no sampling inside it.
9. Declaring odds never changes an estimate's value or standard error.
10. A call that's refused changes nothing.
11. After a merge with no odds, or certain ones, a tally answers as one would that had the receiver's
    standards, the combined declarations and all the events of both. Exact totals and numbers of
    draws are the same, and the rest, warnings included, differs only by rounding. Under the same
    standards, the order and grouping of any merges change only rounding, so long as each merge at
    uncertain odds takes in the same events and declarations.
12. A merge's odds are one more stage of sampling. They scale up the other tally's totals, and lengthen
    each of the longest odds that it declared. They don't scale what the receiver already held, and
    the other is left unchanged. Any odds and any tally will do.
13. Saving and loading changes no answer, even after further calls. A tally that was saved earlier
    still loads.
14. Loading refuses bytes that are empty, cut short, followed by more, changed in any one byte, not
    a saved tally, or of an unknown version. No bytes crash it.
15. A merge's time and a saved tally's size depend on the labels, and not on the number of events.
    Whatever is declared, a long run of merges takes time that goes by what comes in, and not by how
    much the receiver holds.
16. In a certain bundle, thinning some events adds cost only for the labels that those events have.

## Other rules
Recording:
- A label that's listed twice on one event counts once.
- A `:real` value counts as a whole number if it has no fraction and fits in an Int.

Answers:
- A count's range never goes below the number of events recorded. Other ranges aren't cut off, so a
  rate's may pass 0 or 1.
- A label with no events is exactly 0 if its declared odds are certain, whatever else was sampled.
  With no odds declared, that takes a tally in which nothing was. An empty bundle or an empty tally
  that was kept at uncertain odds counts as sampling. The label has too few draws either way.
- A ratio over an undeclared denominator is refused even if nothing was sampled, so that the mistake
  shows before sampling is turned on.
- A zero at very long odds leaves alone the error of a ratio that uses its label's sum, unless the
  other side counts that event.
- A printed estimate has enough decimal places to show two digits of its error. If that would take
  over 100, it's printed with an exponent.

Warnings:
- Both minimums apply to an exact total, so an effective minimum above `min_draws` asks more of exact
  totals too.
- A rate and its complement have the same error, but only the rarer may be marked, since its
  numerator has too few draws. That happens with 25 failures in 200, or with under 30 failures that
  were all kept.
- The event that rule 7 imagines is measured against the ratio as it stands.
- A rate with no failures can have both `:no_spread` and `:may_have_missed_events`.
- If floats can't show how an error is shared, the answer is marked as having too few draws. That
  takes sampled values above about 1e75 or below 1e-75, or a ratio whose error comes from draws in
  which just one of its labels was sampled, and that are millions of times smaller than the rest.

Merging and saving:
- A total of whole numbers that were all certain has to fit in a merge even if its label is declared
  sampled, so that it's no longer called exact.
- If a merge lengthens declared odds past what a float holds, they become the longest that it does
  hold. The merge isn't refused, and no answer could tell the two apart.
- A sum that has overflowed a float stays that way, and so does one that was saved with an error of
  NaN. So with huge values of both signs, whether a sum overflows can depend on the order of events
  and merges.
- A saved number of draws or exact total takes only the bytes that it needs, so a label's size grows
  by at most about 70 bytes as they do.
- A label with its own longest odds can take another 25 bytes or so, and a second copy of its name,
  once tallies with default odds have been merged in. If a tally has N such labels, about one in
  N of those merges visits them all.
- Bytes whose signature, version or stated size was changed are refused for what they then seem to
  be, such as cut short, and not as damaged.
