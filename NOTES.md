# Notes

## Open questions
- **Should a label have to be declared as always kept before it's called exact?** The tally can't
  see a dropped event, so it takes a label as unsampled if all of its recorded events were certain,
  unless the caller declared it as sampled. (One with no events is unsampled only if the whole tally
  is.) So a route with 40 failures, all kept, and 500 other requests at 1 in 1000, is a reliable
  "exactly 40" six times in ten. The reverse default is safer, but then failures wouldn't be exact
  without a declaration, though none of them was sampled away.
- **Should `declare_sampled` take the label's longest odds?** Without them it can't help if the
  label's other events were sampled too. With 200 failures at 1 in 2 in that route, the count is a
  reliable 200 or so, and not 700, six times in ten. Likewise a success rate of 0.995 is a reliable
  0.999995 if one failure was certain and the sampled ones were all dropped.
- **Are bundles sampled within bundles needed?** They have no call of their own. Passed at their
  combined odds, 1,000 pairs of a success and a failure, each kept at 9 in 10, give a reliable rate
  whose 95% range holds the truth 43% of the time.
- **Should more of the normal approximation's weak spots be marked?** If a denominator's true total
  is 1.2 standard errors from zero, a quarter of its ratios are reliable, and two in three of those
  miss the truth. And for 170 events at 999 in 1000, a count's 95% range holds it 84% of the time.
- **Is it too strict to ask for 30 effective draws?** The spec says that too few draws are "always"
  marked, so 29 heavy draws can't be topped up with ones that add almost no error. The price is that
  some sound answers on skewed data are marked too. An average of 1,000 lognormal values (σ = 1) is
  marked about half the time. A caller who'd take that risk can lower `min_draws`.
- **Is an exact total of only a few events unreliable?** The spec says that too few draws are
  "always" marked, so it is. Three failures that were all kept give exactly 3, with no error, and
  with the warning. A few certain events can't show that no sampled ones were dropped beside them.
- **How few is too few, and what dominates?** The spec gives no numbers. The defaults are fewer than
  30 draws, and five draws whose scaling supplies over a quarter of an answer. A caller can change
  the 30 and the quarter.

## Rules that must always hold
1. If nothing was sampled away, my whole-number totals are exact, however large, and their error is
   zero.
2. A bundle counts as one draw, however many events it holds.
3. An answer that rests on too few draws is always marked as unreliable, even if it has many others
   that add almost nothing to its error.
4. Totals lean neither high nor low: over all the samples that could have been kept, they average
   to the truth, and their stated errors match how much they really vary.
5. I'm warned when a few heavily scaled events dominate an answer.
6. A total that includes a sampled event is never called exact.
7. A call that's refused changes nothing.
8. An exact total with enough draws is never called unreliable.

## Other rules
- A label that's listed twice on one event counts once.
- A count's range never goes below the number of events recorded. Other ranges aren't cut off, so a
  rate's may pass 0 or 1.
- A `:real` value counts as a whole number if it has no fraction and fits in an Int.
- A ratio over an undeclared denominator is refused even if nothing was sampled, so that the mistake
  shows before sampling is turned on.
- A rate and its complement have the same error, but only the rarer may be marked, since its
  numerator has too few draws. That happens with 25 failures in 200, or with under 30 failures that
  were all kept.
- If floats can't show how an error is shared, the answer is marked as having too few draws. That
  takes sampled values above about 1e75 or below 1e-75, or a ratio whose error comes from draws that
  have just one of its labels and are millions of times smaller than the rest.
- A printed estimate has enough decimal places to show two digits of its error. If that would take
  over 100, it's printed with an exponent.
