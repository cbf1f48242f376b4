// Three tallies record, declare, merge and are reloaded, in any order. Each has to answer as one
// tally would that had been told everything directly. model.tests covers how their longest odds
// combine.

import sampled { Answer, Odds, Standards, Tally }
import ./helpers { is_close, reloaded }
import ./rows { Label, OneIn, Row, all_quantities, thinned_event }

type Host = Int where 0 <= it <= 2
data Bundle { rows: List<Row>, one_in: OneIn }

type Step =
  | declare_denominator(Label)
  | declare_sampled(Label)
  | record(Bundle)
  | take_in(Host)
  | reload

// A merge can double the events that the model keeps.
type Steps = List<(Host, Step)> where it.size <= 24

data Told {
  denominators: List<Label> = [],
  declared_sampled: List<Label> = [],
  bundles: List<Bundle> = [],
}

fn Told.recorded_undeclared(self, label: Label) -> Bool {
  not @denominators.has(label)
    and @bundles.any(bundle => bundle.rows.any(row => row.labels.has(label)))
}

fn Told.joined(self, other: Told) -> Told {
  Told {
    denominators: Label.all.filter(label => {
      (@denominators.has(label) or other.denominators.has(label))
        and not (@recorded_undeclared(label) or other.recorded_undeclared(label))
    }),
    declared_sampled: @declared_sampled + other.declared_sampled,
    bundles: @bundles + other.bundles,
  }
}

fn new_tally(host: Int) -> Tally { Tally.new(Standards { min_draws: 2 + host }) }

fn record(edit tally: Tally, bundle: Bundle) {
  tally.add_bundle(bundle.rows.map(thinned_event), Odds.one_in(bundle.one_in))
}

fn told_directly(told: Told, host: Int) -> Tally {
  var tally = new_tally(host)
  for label in told.denominators { tally.declare_denominator(label.name) }
  for label in told.declared_sampled { tally.declare_sampled(label.name) }
  for bundle in told.bundles { record(edit tally, bundle) }
  tally
}

fn expect_alike(found: Answer, wanted: Answer) {
  (ours, theirs) = (found.even_if_unreliable(), wanted.even_if_unreliable())
  expect found.warnings() == wanted.warnings()
  expect (ours.value, ours.exact) == (theirs.value, theirs.exact)
  expect (ours.draws, ours.effective_draws) == (theirs.draws, theirs.effective_draws)
  expect is_close(ours.standard_error, theirs.standard_error)
  expect is_close(ours.low, theirs.low) and is_close(ours.high, theirs.high)
}

fn expect_answers_as_told(tally: Tally, told: Told, host: Int) {
  single = told_directly(told, host)
  expect tally.labels() == single.labels()
  for label in Label.all {
    expect_alike(tally.count(label.name), single.count(label.name))
    expect_alike(tally.sum(label.name), single.sum(label.name))
  }

  quantities = all_quantities()
  for above in quantities {
    for below in quantities {
      wanted = single.ratio(above, below) catch _ {
        expect tally.ratio(above, below) fails
        continue
      }

      found = tally.ratio(above, below)
      expect (found is none) == (wanted is none)
      if found is some(ours) and wanted is some(theirs) { expect_alike(ours, theirs) }
    }
  }
}

test "tallies answer as if they'd been told everything directly" (
  declared_first: [List<Label>; 3],
  steps: Steps,
) {
  var told = declared_first.map(denominators => Told { denominators })
  var tallies = List.filled_by(3, host => told_directly(told[host], host))
  for (host, step) in steps {
    match step {
      :declare_denominator(label) => if told[host].recorded_undeclared(label) {
        expect tallies[host].declare_denominator(label.name) fails
      } else {
        tallies[host].declare_denominator(label.name)
        told[host].denominators.push(label)
      }
      :declare_sampled(label) => {
        tallies[host].declare_sampled(label.name)
        told[host].declared_sampled.push(label)
      }
      :record(bundle) => {
        record(edit tallies[host], bundle)
        told[host].bundles.push(bundle)
      }
      :take_in(other) => {
        tallies[host].merge(copy tallies[other])
        told[host] = told[host].joined(told[other])
      }
      :reload => tallies[host] = reloaded(tallies[host])
    }

    expect_answers_as_told(tallies[host], told[host], host)
  }
}

test "a kept tally of single events answers as a bundle of thinned ones, whatever each declared" (
  receiver: Told,
  declarations: Told,
  rows: List<Row>,
  later: Bundle,
) {
  singles = rows.map(row => Bundle { rows: [Row { ..row, one_in: 1 }], one_in: row.one_in })
  var tally = told_directly(receiver, 0)
  tally.merge(told_directly(Told { ..declarations, bundles: singles }, 1), Odds.one_in(3))
  var told = receiver.joined(Told { ..declarations, bundles: [Bundle { rows, one_in: 3 }] })
  expect_answers_as_told(tally, told, 0)

  record(edit tally, later)
  told.bundles.push(later)
  expect_answers_as_told(tally, told, 0)
}
