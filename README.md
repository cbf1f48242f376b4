# sampled
A busy service might record one ordinary request in a thousand, and every failed one, so adding up what it recorded gives the wrong totals. This Stet package estimates the true counts, sums, averages and ratios. You give it each event that was kept, with the odds at which it was kept. Each answer comes with an error range, which allows for events that were kept together, and says when it can't be relied on.

It's proved that a total which is called exact is the true total of what was recorded, and that saving and loading changes nothing. The other estimates, their ranges and whether they're called reliable are mostly just tested. "What's proved and what's tested", at the end, has the details.

## Getting started
Add the package to a program with `stet add DIR you/sampled`, where DIR is this folder. Put this in the program's src/main.stet, and run it with `stet run src/main.stet`.

```stet
import you/sampled { Event, Odds, Tally }

fn main() {
  var tally = Tally.new()

  // Say how you sample: one request in 1000 is kept, and so is every failure.
  ordinary = Odds.one_in(1000)
  tally.declare_default_longest_odds(ordinary)
  tally.declare_longest_odds("failed", Odds.certain())

  // Say what you'll divide by, before you record it.
  tally.declare_denominator("request")

  // Record each event that was kept, with its odds.
  for ms in 1..=100 { tally.add(Event { labels: ["request", "ok"], value: :whole(ms) }, ordinary) }
  for _ in 0..40 { tally.add(Event { labels: ["request", "failed", "pay"] }, Odds.certain()) }

  Console.print("requests: {tally.count("request")}")
  Console.print("failures: {tally.count("failed")}")
  Console.print("payments: {tally.count("pay")}")
  if tally.average("ok") is some(mean) { Console.print("ms per success: {mean}") }
  if tally.ratio(:count("failed"), :count("request")) is some(:reliable(rate)) {
    Console.print("failure rate: likely under {rate.high.to_fixed(5)}")
  }
}
```
```text
requests: 100040 (80450 to 119630)
failures: exactly 40
payments: 40 [unreliable: too few draws]
ms per success: 50.5 (44.8 to 56.2)
failure rate: likely under 0.00048
```
The 100 ordinary requests stand for about 100,000. The range in parentheses is meant to hold the truth in 95% of samples. Every failure was kept, so their count is exact. Only the payments that failed were seen, and any number of others may have been dropped, so that answer is marked as unreliable.

For a larger example, demo/main.stet samples a made-up day of traffic, and prints the estimates beside the truth. Build it with `stet build demo/main.stet -o tmp/demo`, and run tmp/demo.

## Terms
- A **tally** keeps a running count and sum for each label. It keeps no events.
- An **event** has any number of `labels`, and a `value` that's `:whole(n)` or `:real(x)`, or 0 if it's left out.
- **Odds** are the chance that something had of being kept. They're *certain* if it's always kept, and 1 in 1000 is *longer* than 1 in 10.
- A **bundle** is a group of events that one decision kept together, such as the spans of a trace.
- A **draw** is one separate piece of evidence: an event that was kept by itself, or a whole bundle. By default, an answer needs 30 draws to be reliable.
- An answer's **effective draws** say how many equal draws its draws are worth. They're far fewer if a few draws make most of its error. By default, it needs 30 of these too.
- A label's **longest odds** are the longest at which any of its events are kept. You declare them, because a dropped event leaves no trace.
- A **denominator** is a label that you've declared other labels can be divided by.

## Recording
| Call | What it does |
|-|-|
| `Odds.certain()`, `one_in(n)`, `fraction(kept, offered)`, `probability(p)` | Makes odds. It fails unless the chance is above 0 and at most 1. |
| `odds.then(next)` | Gives the odds of getting through one sampler and then another. |
| `tally.add(event, odds)` | Records an event that was kept by itself. |
| `tally.add_bundle(events, odds)` | Records events that one decision kept together, as one draw. Like `add`, it fails if a value isn't finite. |
| `tally.declare_default_longest_odds(odds)` | Gives the longest odds in use, over all stages, for every label that has none of its own, including those not yet seen. **With nothing declared, a spell in which all of a label's sampled events were dropped looks like an exact total of the rest.** |
| `tally.declare_longest_odds(label, odds)` | Gives one label its own longest odds. Certain odds say that it's always kept, so that failures stay exact. |
| `tally.declare_sampled(label)` | Says that some of a label's events are sampled, without giving their odds. Its totals are then never exact, even if it's also declared certain. |
| `tally.declare_denominator(label)` | Lets other labels be divided by this one. Call it before the label's first event. |

Longest odds can be declared at any time, and apply to every answer after that, but a program that merges tallies should declare them first (see "Rolling up"). Of two for the same label, or two defaults, the longer stand. A label whose longest odds aren't certain is treated as declared sampled. Each event is still recorded at the odds that it comes with, even if they're longer than was declared.

### Bundles
If one decision keeps or drops several events, record them in one call. Recording them one by one would count each as a separate draw, and could make the ranges too narrow.

```stet
import you/sampled { Event, Odds, Tally }

fn main() {
  var tally = Tally.new()

  // A trace gets through two samplers, and is kept or dropped as a whole.
  odds = Odds.one_in(50).then(Odds.one_in(20))
  tally.declare_default_longest_odds(odds)
  for ms in 1..=100 {
    query = Event { labels: ["query"], value: :whole(ms) }
    tally.add_bundle([Event { labels: ["request"] }, query, query], odds)
  }

  Console.print("queries: {tally.count("query")}")
  Console.print("draws: {tally.count("query").even_if_unreliable().draws}")
  if tally.average("query") is some(mean) { Console.print("ms per query: {mean}") }
}
```
```text
queries: 200000 (160820 to 239180)
draws: 100
ms per query: 50.5 (44.8 to 56.2)
```
If a bundle's events are also *thinned*, which means sampled one by one within it, give each its `own_odds` for that stage alone. If it holds smaller bundles that are sampled too, see "Limits".

## Asking
`count(label)`, `sum(label)`, `average(label)` and `ratio(numerator, denominator)` give an answer, except that the last two give none if they would divide by zero. A ratio's sides are each `:count(label)` or `:sum(label)`. `labels()` lists the labels.

An answer is `:reliable(estimate)` or `:unreliable(estimate, warnings)`, and `even_if_unreliable()` returns the estimate of either. An estimate has a `value`, a `standard_error`, a range from `low` to `high`, its number of `draws`, and its `effective_draws`. An unsampled total of whole numbers also has `exact`, a 128-bit integer.

| Warning | When it's given |
|-|-|
| `:too_few_draws` | The answer has fewer than 30 draws, or fewer than 30 effective draws, even if it's exact. |
| `:dominated` | Scaling up the five heaviest draws moved the total by more than a quarter of its size. |
| `:denominator_near_zero` | The range of a ratio's denominator includes zero. |
| `:no_spread` | Every sampled draw gave the answer's own ratio, or so nearly that the error is under a trillionth of it. Such a sample can't show the error. |
| `:overflow` | The estimate or its variance is too large for a float. |
| `:may_have_missed_events` | One more event, kept by itself at a label's longest odds, would leave that label's count with too few effective draws. It's left off an answer that already has too few draws. |

**Show the unreliable answers too.** Showing only the reliable labels picks out overestimates, since a small label reaches 30 draws only by luck. "Limits" has the other ways in which a reliable answer can mislead.

## Rolling up
Tallies can be saved, loaded and merged. So each host can keep its own, and a *collector* can merge many that have too few draws into one answer for a fleet or a day.

```stet
import you/sampled { Event, Odds, Tally }

// What one host sends for one minute.
fn minute_on_host() -> List<u8> {
  var tally = Tally.new()
  tally.declare_denominator("request")
  tally.declare_default_longest_odds(Odds.one_in(1000))
  tally.declare_longest_odds("failed", Odds.certain())
  for _ in 0..20 { tally.add(Event { labels: ["request"] }, Odds.one_in(1000)) }
  for _ in 0..12 { tally.add(Event { labels: ["request", "failed"] }, Odds.certain()) }
  tally.save()
}

fn main() {
  received = [minute_on_host(), minute_on_host(), minute_on_host()]
  Console.print("one host's failures: {Tally.load(received[0]).count("failed")}")

  var fleet = Tally.new()
  for saved in received { fleet.merge(Tally.load(saved)) }

  Console.print("requests: {fleet.count("request")}")
  Console.print("failures: {fleet.count("failed")}")
  if fleet.ratio(:count("failed"), :count("request")) is some(rate) {
    Console.print("failure rate: {rate}")
  }
}
```
```text
one host's failures: exactly 12 [unreliable: too few draws]
requests: 60036 (44862 to 75210)
failures: exactly 36
failure rate: 0.000600 (0.000448 to 0.000751)
```
**The tallies must cover separate decisions to keep events.** The package can't tell if one is merged twice, which counts its events twice, or if a bundle was split between two, which counts it as two draws and can make ranges too narrow.

**A collector should declare its longest odds before it merges anything.** Declaring a label certain after a merge overrides the hosts' default odds, so its total can be called exact though they sampled it. Declaring it before the merge doesn't override them.

| Call | What it does |
|-|-|
| `tally.merge(other)` | Takes in the other's events and declarations, and leaves the other unchanged. It fails with `TooLarge`, and changes nothing, if a number of draws would no longer fit in an Int, or an exact total in 128 bits. |
| `tally.merge(other, odds)` | The same, for a tally that was itself kept at these odds. See "Keeping only some tallies". |
| `tally.save()` | Gives bytes for you to store or send. They carry a format version, which is 2, and a checksum. Version 1 still loads, but a release that only knows that one refuses these bytes, **so upgrade a collector before its hosts.** |
| `Tally.load(bytes)` | Gives the very same tally, in any process. It fails with a `BadBytes` that you can print: `:empty`, `:cut_short`, `:followed_by_more`, `:damaged`, `:not_a_tally` or `:unknown_version(n)`. The checksum catches accidents, and not forgeries. |

With no odds, or certain ones, a merged tally answers as one would that had all the events of both, and can go on recording and merging. The order and grouping of merges change only rounding, unless values are so extreme that a float overflows or underflows. The receiver keeps its standards. Its labels come first, and then the other's new ones, in their order. Declarations combine like this:
- A label that either declares sampled is declared sampled.
- The longer of the two default longest odds stands.
- A label with its own longest odds in either gets, as its own, the longer of those that apply to it in each: its own there, or else that tally's default. So one host's "always kept" doesn't hide another's sampling. Where only one tally gives odds, those stand.
- A label is a denominator if either declared it. **But if one of them recorded it without declaring it,** the merge succeeds, and other labels' ratios over it are refused from then on.

## Keeping only some tallies
If a collector keeps each tally at random, give those odds with the merge. They're one more stage of sampling, after any that its events went through, so its counts and sums are scaled up to match. What the receiver already held isn't scaled. Any tally and any odds will do, and the odds can differ from one merge to the next.

```stet
import you/sampled { Event, Odds, Tally }

fn main() {
  var host = Tally.new()
  host.declare_denominator("request")
  for _ in 0..20 { host.add(Event { labels: ["request"] }, Odds.one_in(1000)) }
  for _ in 0..12 { host.add(Event { labels: ["request", "failed"] }, Odds.certain()) }

  // The collector kept 40 tallies like that one.
  var fleet = Tally.new()
  for _ in 0..40 { fleet.merge(host, Odds.one_in(10)) }

  Console.print("requests: {fleet.count("request")}")
  Console.print("failures: {fleet.count("failed")}")
  Console.print("draws: {fleet.count("failed").even_if_unreliable().draws}")
}
```
```text
requests: 8004800 (5644918 to 10364682)
failures: 4800 (3389 to 6211)
draws: 40
```
A tally that's merged at odds that aren't certain is called a *kept tally*. At such odds:
- **The whole tally is one draw,** as a bundle is, since one decision kept all of its events. So a roll-up of such tallies needs at least 30 that have a label before it's reliable, however many events each holds. Give each its own merge: tallies that were merged first count as having been kept together.
- A label that it recorded is never exact in the receiver.
- Each of the longest odds that it declared, as its default or for a label, is first lengthened by the merge's. So a host's "always kept" becomes the merge's own odds. Declarations then combine as usual.
- **A tally that was dropped leaves no trace, and nor do its declarations.** If all of a label's tallies might be dropped, declare its longest odds, over all stages, in the receiver too.

**A dropped tally can hide an outage behind a reliable answer, even if you declare those odds.** They only allow for one missed event, and nothing that was recorded can show how much a dropped tally held. Say that you keep 1 tally in 10, and 100 of those have 5 failures each. The count is a reliable 5000 (4070 to 5930). If one more tally had 20,000 failures, you get that same answer nine times in ten.

**So always keep an unusual tally, such as one with many failures, and merge it at certain odds.** The count is then a reliable 25000 (24070 to 25930). Decide what's unusual from the tally itself, before you sample the rest.

## How answers are judged
Totals use the Horvitz–Thompson estimator, which assumes that each decision to keep something was independent of the others. Ranges use the normal approximation, at 95% by default, and a ratio's error is first-order. Effective draws are (Σv)² / Σv², where v is the variance that each draw adds (Welch–Satterthwaite).

### Too few draws
If anything in a total was sampled, only the draws that add to its error count. They can be worth far fewer effective draws: 5,000 events kept at 99 in 100 and one kept at 1 in 1000 are 5,001 draws, but 1 effective draw. Uneven values also take more draws. An average needs about 100 if they're bell-shaped, 300 if they're exponential, and thousands if they have a long tail.

An average or a ratio has too few draws, or is dominated, if either of its totals is. It also has too few if its own error comes from too few, as the rate of 199 successes in 200 does.

### Missed events
`:may_have_missed_events` only concerns labels whose longest odds are declared and aren't certain. It marks the label's count, sum and average, and any ratio that uses the label. A ratio of two labels' counts also gets it if one more such event, with only the numerator's label or only the denominator's, would leave the ratio's own error with too few effective draws. That catches a failure rate or a success rate whose failures at the longest odds were all dropped. **An average, or a ratio with a sum, doesn't get this second check,** since a missed event could have any value. So it can be reliable and wrong when both of its totals are sound. The imagined event changes no number in any answer.

### Changing the standards
To change the defaults, write `Tally.new(Standards { confidence: 0.99, min_draws: 100, max_heavy_share: 0.1 })`. The ranges of the fields of `Standards` are checked at run time, and a value outside them panics.

The minimum for effective draws is `min_draws` too, unless you give `min_effective_draws`. Each has to be at least 2. `Standards { min_effective_draws: 10 }` marks fewer averages of skewed values, such as latencies, and still asks for 30 draws. **But lowering it lets a reliable answer's error rest on only that many.** Such a range is often too narrow, most of all when the sample missed a long tail, so it holds the truth less often than it should. `:may_have_missed_events` goes by the same minimum, so it's given less often too.

## Limits
In these cases a range holds the truth less often than it should, even if the answer is called reliable:
- **The sample missed a whole kind of event,** such as all of a label's events that had long odds. Declaring those odds guards against that, while `declare_sampled` only catches it if the label's other events were certain. **But declared odds can't foresee a dropped huge value, or a large bundle or tally,** or a value that's unlike all that were kept. So ask for a success or failure rate as a ratio of counts, and not as an average or a sum of ones and zeros.
- A ratio's denominator is a sum of gains and losses, and is within a few standard errors of zero.
- The odds are so near to certain that less than one event is likely to have been dropped.
- You picked the label out because its answer was reliable, as "Asking" warns.
- The range is narrower than a float's last digit. One certain value of 4e18, and 100 values of 1 kept at 1 in 2, give a reliable sum whose value and both ends are all 4e18, though the estimate should be 200 more. This takes a total about 1e16 times its error.

`add_bundle` doesn't support bundles that are sampled within a sampled bundle. Record the smaller ones in a tally of their own, and merge it at the larger one's odds. Or, if all of the larger one's events are in smaller ones with the same odds, you can pass it at the combined odds, and the estimates will be right. **But use only the ranges of counts, and of sums with no negative values,** which will be too wide. Other ranges can be far too narrow, with no warning.

A label holds at most 2^63 - 1 draws, and an exact total that fits in 128 bits. `add` and `add_bundle` panic past either limit. Only merging the same events over and over gets that far.

## Speed and size
Recording speed depends on the machine. On the owner's, one core records about 1.2 million single events a second. To time yours, run `stet build bench/main.stet -o tmp/bench`, and then tmp/bench.

A saved tally takes under 1 KB for each label, and about 770 bytes more for each denominator that the label is sampled with. So a sampled bundle costs its labels times its denominators. In a certain bundle, that only concerns the labels of thinned events. A tally takes about as many bytes in memory as it does saved.

Merging, saving and loading each take a microsecond or two for each label, however many events were recorded. Over a run of merges, only the labels that come in count, whatever is declared and however many the receiver holds. A merge at uncertain odds takes about three times as long with one denominator, and makes a scaled copy of the other tally while it works. It samples each of that tally's labels with every denominator that the tally recorded, so its time and size go by the number of labels times the number of those denominators.

## What's proved and what's tested
### Proved
These hold for any calls in any order, including those that are refused, and through any saving, loading and merging (proved.stet). "Sampled" goes by the odds that the tally was given, since it can't see what was dropped.

Exact totals:
- A label's count, and its sum of `:whole` values, are exact and have zero error if none of its events was sampled, and no declaration says that they may be. A label with no events is exactly 0 only if it's declared certain, or nothing in the tally was sampled.
- A total's `exact`, if it has one, is the true total of what was recorded, and includes no sampled event. Its `value`, `low` and `high` are the nearest float to that.
- A label whose longest odds aren't certain is never exact.
- A label that a kept tally recorded is never exact, in the receiver or in any tally that takes that one in.

Draws and warnings:
- A bundle or a kept tally counts at most once in an answer's `draws`. That the error treats it as one draw too is only tested.
- An unsampled total has a draw for every bundle with its label. A sampled count has one for each bundle or kept tally in which the label was sampled. An average or a ratio has the draws of whichever of its totals has fewer.
- A sampled sum has the same draws as its count, less those whose values add up to zero. That's proved only for `:whole` values with no sampling inside their bundle or kept tally.
- An answer is marked as having too few draws if, and only if, its draws or its effective draws are under their minimum. Its effective draws are never more than its draws, and equal them if nothing in it was sampled.
- An answer never has `:may_have_missed_events` if it has too few draws, or if none of its labels has uncertain longest odds.
- An unsampled answer with enough draws is reliable, unless its range isn't finite.

Declaring and refusing:
- Declaring odds changes no value or standard error of what the tally already holds. That it changes none for events that come later is only tested.
- Events are refused just when a value isn't finite. A ratio is refused just when it's over another label that wasn't declared in time. A refused call leaves the tally as it was.

Merging and saving:
- A merge keeps the receiver's standards, and combines declarations as listed under "Rolling up". Any odds that a kept tally declared are uncertain in the receiver.
- A merge at certain odds adds up the two tallies' exact totals. It's refused just when one of those, or a label's number of draws, wouldn't fit. A merge at other odds is refused just when one of the kept tally's labels has no room in the receiver for one more draw.
- Every tally loads as the very same value that was saved. Its bytes are refused if they're cut short, followed by more, or changed in any one byte.
- No bytes make loading panic. But forged bytes can load, and nothing above is promised of that tally's answers.

### Only tested
The proofs stop at floating-point arithmetic, so the rest is only tested:
- **How many effective draws a sampled answer has, and so whether it's called reliable.** The proofs only put them between 1 and its draws. Tests check both sides of the minimum, on uneven odds and values, rare failures and extreme sizes.
- **That `:may_have_missed_events` is given just when it should be,** and which of two uncertain odds is the longer. Simulations also check that counts and rates are seldom both reliable and wrong when few events are kept at the longest odds.
- **The value, error and range of an answer that isn't exact, and whether it's `:dominated`.** These, the draws and the other warnings are compared with a plain textbook version, under five sets of standards, with and without declared odds. That includes the draws of the sums that the proofs leave out, and when a ratio is none.
- **That the rest of a merged tally's answers are those of one tally with all the events,** in any order and grouping, and the order of its labels. They're compared with that textbook version, and with a tally that was told everything directly.
- **How far a merge's odds scale totals and lengthen declared odds, and the errors and warnings that follow.** They're compared with the textbook version too, with tallies kept within kept tallies.
- That sums and their variances are unbiased is checked over every possible sample of a small population, and that 95% ranges hold the truth about that often, by simulation. Both are also checked with tallies kept at odds.
- That rounding doesn't build up is checked on long runs of draws at uneven odds, on long runs of merges, and on large whole numbers that cancel. That a ratio's error doesn't depend on the order is checked with values from 1e-300 to 1e149.
- That a zero, or a draw whose values cancel, adds nothing to a sum's error is checked at chances down to 1e-300, through up to four stages.
- That small merges take no longer in a large tally is timed, with each kind of declaration. That thinning in a certain bundle adds no cost for its other labels is timed for 1,000 denominators, and checked by saved size on generated bundles.
- Overflow, the scale of each kind of odds, whether a `probability` is certain, printing, which reason loading gives, the size of a saved tally, loading one that an earlier release saved, saving the same bytes as it did, and telling whether a `:real` is whole, have example tests.

## Working on the package
sampled.stet has the public calls, and tally/ has the rest of that module. core/ has the arithmetic and the saved format. proved.stet states the promises above. tests/ has the tests of the public calls, filed by subject, and test/ has scripts that time the package and run this page's examples. NOTES.md lists the rules that a change has to keep.

To check a change, run `stet prove --thorough`, and then `stet test --thorough --scripts`.
