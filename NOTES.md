# Notes

## Open questions
- **Should the check on a ratio's own error cover averages and sums too?** It's only made for two
  labels' counts, since the imagined event has no value. So a success rate that's asked for as an
  average of ones and zeros is a reliable 0.999995 for 200 successes at 1 in 1000 and one certain
  failure, even with those odds declared. Imagining a value of 0 would catch that. For now, README.md
  says to use a ratio of counts.

## Rules that must always hold
1. If nothing was sampled away, my whole-number totals are exact, however large, and their error is
   zero.
2. A bundle counts as one draw, however many events it holds.
3. An answer with fewer than `min_draws` draws is always marked as unreliable, whatever else I set.
   So is one with too few effective draws, even if it has many others that add almost nothing to
   its error.
4. Totals lean neither high nor low: over all the samples that could have been kept, they average
   to the truth, and their stated errors match how much they really vary.
5. I'm warned when a few heavily scaled events dominate an answer.
6. A total that includes a sampled event is never called exact.
7. A call that's refused changes nothing.
8. An exact total with enough draws is never called unreliable.
9. A label whose longest odds aren't certain is never called exact.
10. Declaring odds never changes an estimate's value or standard error.

## Other rules
- A label that's listed twice on one event counts once.
- A count's range never goes below the number of events recorded. Other ranges aren't cut off, so a
  rate's may pass 0 or 1.
- A label with no events is exactly 0 if its declared odds are certain, whatever else was sampled.
  With no odds declared, that takes a tally in which nothing was. It has too few draws either way.
- Both minimums apply to an exact total, whose effective draws are its draws. So an effective
  minimum above `min_draws` asks more of exact totals too.
- A `:real` value counts as a whole number if it has no fraction and fits in an Int.
- A ratio over an undeclared denominator is refused even if nothing was sampled, so that the mistake
  shows before sampling is turned on.
- A rate and its complement have the same error, but only the rarer may be marked, since its
  numerator has too few draws. That happens with 25 failures in 200, or with under 30 failures that
  were all kept.
- A rate with no failures can have both `:no_spread` and `:may_have_missed_events`.
- If floats can't show how an error is shared, the answer is marked as having too few draws. That
  takes sampled values above about 1e75 or below 1e-75, or a ratio whose error comes from draws that
  have just one of its labels and are millions of times smaller than the rest.
- A printed estimate has enough decimal places to show two digits of its error. If that would take
  over 100, it's printed with an exponent.
