# Notes

## Open questions
- **Is it too strict to ask for 30 effective draws?** The spec says that too few draws are "always"
  marked, so 29 heavy draws can't be topped up with ones that add almost no error. The price is that
  some sound answers on skewed data are marked too. An average of 1,000 lognormal values (σ = 1) is
  marked about half the time. A caller who'd take that risk can lower `min_draws`.
- **Is an exact total of only a few events unreliable?** The spec says that too few draws are
  "always" marked, so it is. Three failures that were all kept give exactly 3, with no error, and
  with the warning. A few certain events can't show that no sampled ones were dropped beside them.
- **How few is too few, and what dominates?** The spec gives no numbers. The defaults are fewer than
  30 draws, and five draws whose scaling supplies over a quarter of an answer. A caller can change
  the 30 and the quarter.
- **How does the package know that nothing was sampled away?** It can't see a dropped event. A label
  is taken as unsampled if all of its recorded events were certain, unless the caller declared it as
  sampled. A label with no events is taken as unsampled only if the whole tally is.

## Rules that must always hold
1. If nothing was sampled away, my whole-number totals are exact, however large, and their error is
   zero.
2. A bundle counts as one draw, however many events it holds.
3. An answer that rests on too few draws is always marked as unreliable, even if it has many others
   that add almost nothing to its error.
4. Totals lean neither high nor low: over all the samples that could have been kept, they average
   to the truth, and their stated errors match how much they really vary.
5. I'm warned when a few heavily scaled events dominate an answer.
6. A total that includes a sampled event is never called exact.
7. A call that's refused changes nothing.
8. An exact total with enough draws is never called unreliable.

## Other rules
- A label that's listed twice on one event counts once.
- A count's range never goes below the number of events recorded. Other ranges aren't cut off, so a
  rate's may pass 0 or 1.
- A `:real` value counts as a whole number if it has no fraction and fits in an Int.
- A ratio over an undeclared denominator is refused even if nothing was sampled, so that the mistake
  shows before sampling is turned on.
- A rate and its complement have the same error, but near the minimum only the rarer may be marked,
  since its numerator has too few draws. That happens with 25 failures in 200.
- If floats can't show how an error is shared, the answer is marked as having too few draws. That
  takes sampled values above about 1e75 or below 1e-75, or a ratio whose error comes from draws that
  have just one of its labels and are millions of times smaller than the rest.
- A printed estimate has enough decimal places to show two digits of its error.
