// The raises that are waiting in a LongestOdds. Each says that the labels' own odds are now at
// least this long. They're numbered from 1, and it can quickly say which was the longest after any
// point.

import bytes { Bytes }
import ./odds { Odds, longer }

// It keeps only those that no later ones are longer than.
pub type Raises { peaks: List<Peak> = [] }
  claim every at in 1..@peaks.size { @peaks[at - 1].precedes(@peaks[at]) }

data Peak { number: Size, odds: Odds }

fn Peak.precedes(self, later: Peak) -> Bool {
  @number < later.number and not later.odds.is_longer_than(@odds)
}

pub Raises is Bytes

pub fn Raises.new() -> Raises { Raises {} }

pub fn Raises.count(self) -> Size { @peaks.last()?.number else 0 }

pub fn Raises.add(edit self, odds: Odds) {
  claim @count() == (old self).count() + 1
  claim every seen in 0..@count() {
    identical(@longest_after(seen), longer((old self).longest_after(seen) else odds, odds))
  }

  proof all_in_order(self)
  number = @count() + 1
  @peaks.truncate(@peaks.partition_point(peak => not odds.is_longer_than(peak.odds)))
  @peaks.push(Peak { number, odds })
}

// Returns the longest of all but the first `seen`, or none if there are no others.
pub fn Raises.longest_after(self, seen: Int) -> Odds? {
  claim if seen >= @count() { result is none }

  @peaks.get(@first_after(seen))?.odds
}

fn Raises.first_after(self, seen: Int) -> Int {
  claim 0 <= result <= @peaks.size
  claim every at in 0..@peaks.size { (at < result) == (@peaks[at].number <= seen) }

  @peaks.partition_point(peak => peak.number <= seen)
}

proof fn all_in_order(raises: Raises) {
  claim every later in 0..raises.peaks.size {
    every earlier in 0..later { raises.peaks[earlier].precedes(raises.peaks[later]) }
  }
}
