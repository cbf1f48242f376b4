# Reviews

## 2027-01-08, at a757da3
I found one bug, which is slowness in merging, and no wrong answer.

### What I tried
- 4,800 random tallies, 20 questions each, against a separate estimator in exact fractions: values,
  errors and effective draws. They had bundles, thinned events, tallies kept within kept tallies,
  saving and loading, odds from 1 in a million to nearly certain, ties, timestamps, values that
  cancel, the ends of an Int, and counts beside sums that overflow. Three errors differed, all of
  ratios over one sum that cancels from 2^63 to almost nothing. Those were marked unreliable.
- Empty, repeated and non-ASCII labels, through saving and loading.
- The time of a roll-up, changing one declaration at a time, and the size of a merge at odds.
- The gaps that are listed for the owner below.

### Bug: small merges into a large tally take minutes if the tallies have declarations
**Input.** A collector rolls up 500,000 tallies of two labels each, for 50,000 customers. It wants
each customer's failure rate, so each customer has to be a denominator.

```stet
fn host(n: Int) -> Tally {
  var tally = Tally.new()
  tally.declare_denominator("customer{n}")  // the declarations
  tally.add(Event { labels: ["customer{n}"] }, Odds.one_in(100))
  tally.add(Event { labels: ["customer{n}", "customer{n}/failed"] }, Odds.certain())
  tally
}

fn main() {
  var fleet = Tally.new()
  for n in 0..500_000 { fleet.merge(host(n % 50_000)) }
}
```

**Right answer.** A few seconds. README.md gives merging a microsecond or two for each label, and
only two labels come in with each merge. Declaring and recording 40,000 such customers directly in
one tally takes 0.1 s.

**What it did.** It's slow in two separate cases, the last two here:

| The declarations in `host` | Time |
|-|-|
| none | 1.0 s |
| `declare_default_longest_odds(Odds.one_in(100))` | 1.0 s |
| `declare_longest_odds("customer{n}/failed", Odds.certain())` | 1.1 s |
| both of those, as README.md's roll-up has | **142 s** |
| `declare_denominator("customer{n}")` | **260 s** |

The time grows with the square of the customers. With one tally for each and denominators, 10,000
take 0.5 s, 20,000 take 2.2 s, 40,000 take 9.2 s and 100,000 take 61 s.

### For the owner to decide
README.md or NOTES.md allows each of these, but they could hurt a user.
1. **A merge at uncertain odds can use up the collector's memory.** Take one tally with 1,000 of the
   customers above, each a denominator. It saves as 1 MB. After an empty tally takes it in at 1 in
   10, that one saves as 1.6 GB, and the program peaked at 4.3 GB. This grows with the square, so
   5,000 customers would need about 39 GB (not run). README.md says that the size goes by labels
   times denominators, but also that any tally will do.
2. **A dropped tally can hide an outage behind a reliable answer.** A collector keeps 100 tallies at
   1 in 10, each with 5 certain failures, and declares 1 in 10 for `failed`, as README.md advises.
   It gets a reliable 5000 (4070 to 5930). If one more tally had 20,000 failures, it gets that same
   answer nine times in ten. README.md says that declared odds can't foresee a large bundle, but
   "Keeping only some tallies" doesn't warn of it, or advise always keeping unusual tallies.
3. **A collector's "always kept" hides its hosts' sampling only if it comes after the merge.** A host
   has a default of 1 in 1000, and 40 certain failures. If the collector declares `failed` certain
   and then merges, the count is an unreliable 40. If it merges and then declares, the count is a
   reliable "exactly 40". README.md says that longest odds can be declared at any time.
4. **Keeping nearly every tally makes a roll-up unreliable,** which is the open question in NOTES.md.
   Twenty tallies of 10,000 certain events, kept at 99 in 100, have too few draws. I agree with
   counting each as one draw.
5. **A tally that's delivered twice gives a wrong exact total.** One with 40 certain failures, merged
   twice, gives a reliable "exactly 80". A collector whose hosts retry has to drop repeats itself.

## 2027-01-08, at 35a66e1
I found two more bugs: a reliable failure rate that's wrong, and a bundle that takes minutes and
gigabytes. The code hasn't changed since the review above, so its bug is still open too.

### What I tried
- Every warning, range and number of draws, the declarations and the order of labels, against a
  separate model of README.md in exact fractions. That took 2,400 random tallies, 25 questions each,
  with random standards, declarations at any time and tallies kept within kept tallies. Fifteen
  answers differed, all in `:dominated`, with a share exactly at the limit, where rounding decides.
- How often a reliable range holds a known truth, by simulation.
- The release before merges at odds (20b3a6e). On 400 tallies, it differs from this one only in last
  digits, and what it saved loads here.
- JavaScript and WebAssembly builds of a caller. Both gave the native build's 15,000 answers digit
  for digit, and the JavaScript one loaded a native save.
- A million altered saves with correct checksums. The 167,555 that loaded were merged and asked, with
  no panic and no large allocation.
- The time of thinned bundles, wide events, declarations, refusals and questions, from 5,000 to
  40,000 labels. Printing failures from another package, and merging tallies made in tasks.

### Bug 1: a failure rate is reliable and wrong when long-odds failures were dropped, though their odds are declared
**Input.** There are 1,000 batches of 1,000 requests, with 38 or 42 failures each, kept at 1 in 10.
Another 700 requests fail one at a time, and are kept at 1 in 1000. Half the time all 700 are
dropped, which leaves a sample like this:

```stet
var tally = Tally.new()
tally.declare_denominator("request")
tally.declare_default_longest_odds(Odds.one_in(1000))
for n in 0..100 {
  failures = if n % 2 == 0 { 38 } else { 42 }
  batch = List.filled_by(1000, at => {
    Event { labels: ["request", if at < failures { "failed" } else { "ok" }] }
  })

  tally.add_bundle(batch, Odds.one_in(10))
}
```

**Right answer.** Failed over request should have `:may_have_missed_events`. The true rate is
0.04067, and one more failure at the declared odds would add 0.001, five times the standard error.
README.md says that declaring the odds guards against this. Its exceptions are a huge value, a large
bundle and an unusual value, and these are single events in a ratio of counts.

**What it did.** It marks the success rate, and calls the same answer reliable as a failure rate:

| Ratio | Answer |
|-|-|
| failed over request | **reliable** 0.04000 (0.03963 to 0.04037) |
| ok over request | 0.96000 (0.95963 to 0.96037), events may have been missed |

In 1,000 random samples, 487 failure rates were reliable, and **459 of those missed the truth.**
It's the same with kept tallies and random failures. I took 1,000 hosts, each with 50,000 requests
that fail 1% of the time, merged at 1 in 10, and 7,000 more failures at a declared 1 in 10,000. Of
411 reliable rates, 377 missed. Without those 7,000, 44 of 778 did.

The program does follow the rule for this warning that the owner gave, and that README.md states
under "Asking". So a mend has to widen that rule, or else README.md has to give this limit.

### Bug 2: one thinned event makes a certain bundle take minutes and gigabytes
**Input.** A batch job that's always kept touches 1,000 customers, each a denominator. It also has
one debug event that's thinned, and has none of their labels.

```stet
var tally = Tally.new(), batch = List<Event>()
for n in 0..1000 {
  tally.declare_denominator("customer{n}")
  batch.push(Event { labels: ["customer{n}", "customer{n}/failed"] })
}

batch.push(Event { labels: ["debug"], own_odds: Odds.one_in(10) })
for _ in 0..1000 { tally.add_bundle(batch, Odds.certain()) }
```

**Right answer.** Under a second, and under 2 MB. README.md gives under 1 KB for each label, and more
only for each denominator that the label is sampled with. No customer's label is sampled at all: the
count of each is "exactly 1000", with or without the debug event.

**What it did.** The saved size grows with the square of the customers, and is 386 MB for 500.

| | Recording | Saved size | Peak memory, with saving |
|-|-|-|-|
| without the debug event | 0.12 s | 0.6 MB | 14 MB |
| with it | **377 s** | **1.6 GB** | **4.3 GB** |

### For the owner to decide
1. **Picking out the reliable labels picks the overestimates.** I gave 20,000 customers 2,000
   requests each, at a declared 1 in 100. Of the 463 counts that were reliable, 290 missed the truth.
   With 1,500 each, all 16 did. A small label only reaches 30 draws by being lucky, so a dashboard
   that shows just reliable answers shows those. README.md doesn't list this among the cases in which
   a reliable range misses too often.
2. **A sampled bundle costs its labels times its denominators.** Bug 2's batch, without the debug
   event and kept at 1 in 100, saves as 1.5 GB after one call, and as 6.2 GB with 2,000 customers.
   README.md allows this, but gives about 600 bytes a pair, and a saved pair takes 770.
3. **A range can be narrower than a float's last digit.** One certain value of 4e18, and 100 values
   of 1 at 1 in 2, give a reliable sum of 4000000000000000000 with both ends of its range the same.
   The estimate should be 200 more. This takes a total about 1e16 times its error.
