# Reviews

## 2027-01-08, at a757da3
I found one bug, which is slowness in merging, and no wrong answer.

### What I tried
- 4,800 random tallies, 20 questions each, against a separate estimator in exact fractions: values,
  errors and effective draws. They had bundles, thinned events, tallies kept within kept tallies,
  saving and loading, odds from 1 in a million to nearly certain, ties, timestamps, values that
  cancel, the ends of an Int, and counts beside sums that overflow. Three errors differed, all of
  ratios over one sum that cancels from 2^63 to almost nothing. Those were marked unreliable.
- Empty, repeated and non-ASCII labels, through saving and loading.
- The time of a roll-up, changing one declaration at a time, and the size of a merge at odds.
- The gaps that are listed for the owner below.

### Bug: small merges into a large tally take minutes if the tallies have declarations
**Input.** A collector rolls up 500,000 tallies of two labels each, for 50,000 customers. It wants
each customer's failure rate, so each customer has to be a denominator.

```stet
fn host(n: Int) -> Tally {
  var tally = Tally.new()
  tally.declare_denominator("customer{n}")  // the declarations
  tally.add(Event { labels: ["customer{n}"] }, Odds.one_in(100))
  tally.add(Event { labels: ["customer{n}", "customer{n}/failed"] }, Odds.certain())
  tally
}

fn main() {
  var fleet = Tally.new()
  for n in 0..500_000 { fleet.merge(host(n % 50_000)) }
}
```

**Right answer.** A few seconds. README.md gives merging a microsecond or two for each label, and
only two labels come in with each merge. Declaring and recording 40,000 such customers directly in
one tally takes 0.1 s.

**What it did.** It's slow in two separate cases, the last two here:

| The declarations in `host` | Time |
|-|-|
| none | 1.0 s |
| `declare_default_longest_odds(Odds.one_in(100))` | 1.0 s |
| `declare_longest_odds("customer{n}/failed", Odds.certain())` | 1.1 s |
| both of those, as README.md's roll-up has | **142 s** |
| `declare_denominator("customer{n}")` | **260 s** |

The time grows with the square of the customers. With one tally for each and denominators, 10,000
take 0.5 s, 20,000 take 2.2 s, 40,000 take 9.2 s and 100,000 take 61 s.

### For the owner to decide
README.md or NOTES.md allows each of these, but they could hurt a user.
1. **A merge at uncertain odds can use up the collector's memory.** Take one tally with 1,000 of the
   customers above, each a denominator. It saves as 1 MB. After an empty tally takes it in at 1 in
   10, that one saves as 1.6 GB, and the program peaked at 4.3 GB. This grows with the square, so
   5,000 customers would need about 39 GB (not run). README.md says that the size goes by labels
   times denominators, but also that any tally will do.
2. **A dropped tally can hide an outage behind a reliable answer.** A collector keeps 100 tallies at
   1 in 10, each with 5 certain failures, and declares 1 in 10 for `failed`, as README.md advises.
   It gets a reliable 5000 (4070 to 5930). If one more tally had 20,000 failures, it gets that same
   answer nine times in ten. README.md says that declared odds can't foresee a large bundle, but
   "Keeping only some tallies" doesn't warn of it, or advise always keeping unusual tallies.
3. **A collector's "always kept" hides its hosts' sampling only if it comes after the merge.** A host
   has a default of 1 in 1000, and 40 certain failures. If the collector declares `failed` certain
   and then merges, the count is an unreliable 40. If it merges and then declares, the count is a
   reliable "exactly 40". README.md says that longest odds can be declared at any time.
4. **Keeping nearly every tally makes a roll-up unreliable,** which is the open question in NOTES.md.
   Twenty tallies of 10,000 certain events, kept at 99 in 100, have too few draws. I agree with
   counting each as one draw.
5. **A tally that's delivered twice gives a wrong exact total.** One with 40 certain failures, merged
   twice, gives a reliable "exactly 80". A collector whose hosts retry has to drop repeats itself.
