# Notes

## Open questions
- **Is an exact total of only a few events unreliable?** The spec says that too few draws are
  "always" marked, so it is. Three failures that were all kept give exactly 3, with no error, and
  with the warning. A few certain events can't show that no sampled ones were dropped beside them.
- **How few is too few, and what dominates?** The spec gives no numbers. The defaults are fewer than
  30 draws, and five draws whose scaling supplies over a quarter of an answer. A caller can change
  the 30 and the quarter.
- **How does the package know that nothing was sampled away?** It can't see a dropped event. A label
  is taken as unsampled if all of its recorded events were certain, unless the caller declared it as
  sampled. A label with no events is taken as unsampled only if the whole tally is.

## Rules that must always hold
1. If nothing was sampled away, my whole-number totals are exact, however large, and their error is
   zero.
2. A bundle counts as one draw, however many events it holds.
3. An answer that rests on too few draws is always marked as unreliable.
4. Totals lean neither high nor low: over all the samples that could have been kept, they average
   to the truth, and their stated errors match how much they really vary.
5. I'm warned when a few heavily scaled events dominate an answer.
6. A total that includes a sampled event is never called exact.
7. A call that's refused changes nothing.

## Other rules
- A label that's listed twice on one event counts once.
- A count's range never goes below the number of events recorded. Other ranges aren't cut off, so a
  rate's may pass 0 or 1.
- A `:real` value counts as a whole number if it has no fraction and fits in an Int.
- A ratio over an undeclared denominator is refused even if nothing was sampled, so that the mistake
  shows before sampling is turned on.
- A printed estimate has enough decimal places to show two digits of its error.
