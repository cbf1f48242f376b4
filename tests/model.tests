// Compares the package with the textbook estimator, which keeps every event and visits every pair
// of them. That is a different formula for the variance than the one that the package uses.

import random
import sampled { Answer, Estimate, Event, Odds, Quantity, Standards, Tally }
import ./helpers { is_close }
import ./rows { Label, names }

type OneIn = Int where 1 <= it <= 4
data Row { labels: List<Label>, halves: i8, one_in: OneIn }
data Bundle { rows: List<Row>, one_in: OneIn }
data Question { label: Label, is_sum: Bool }

// The longest odds of a label, or of the whole tally if that's none, in two stages.
data Declaration { label: Label?, first: OneIn, second: OneIn }

// What the model knows of a bundle, or of a whole tally that was kept at odds.
data Draw { rows: List<Kept>, one_in: Int }

// An event of a draw. Its odds are those of all the stages within the draw. `groups` are the
// bundles and tallies that it was kept with there, outermost first.
data Kept { labels: List<Label>, halves: i8, one_in: Int, groups: List<Group> = [] }
data Group { position: Int, one_in: Int }

// A declaration, over all of its stages.
data Longest { label: Label?, one_in: Int }

fn draw_of(bundle: Bundle) -> Draw {
  rows = bundle.rows.map(row => Kept { labels: row.labels, halves: row.halves, one_in: row.one_in })
  Draw { rows, one_in: bundle.one_in }
}

fn longest_of(declaration: Declaration) -> Longest {
  Longest { label: declaration.label, one_in: declaration.first * declaration.second }
}

// The minimums are low, so that short lists of bundles fall on both sides of them.
table Caller | confidence: F64 | z: F64         | min_draws: Int | effective: Int? | max_heavy_share: F64 {
  lax        | 0.5             | 0.674489750196 | 2              | none            | 1.0
  usual      | 0.95            | 1.959963984540 | 3              | none            | 0.75
  strict     | 0.99            | 2.575829303549 | 5              | none            | 0.5
  lowered    | 0.95            | 1.959963984540 | 6              | 2               | 0.75
  raised     | 0.95            | 1.959963984540 | 2              | 4               | 0.75
}

fn Caller.min_effective_draws(self) -> Int { @effective else @min_draws }

fn Caller.finds_too_few(self, draws: Int, effective_draws: Int) -> Bool {
  draws < @min_draws or effective_draws < @min_effective_draws()
}

fn tally_of(bundles: [Bundle], caller: Caller = :usual, declared: [Declaration] = []) -> Tally {
  var tally = Tally.new(Standards {
    confidence: caller.confidence,
    min_draws: caller.min_draws,
    max_heavy_share: caller.max_heavy_share,
    min_effective_draws: caller.effective,
  })

  for label in Label.all { tally.declare_denominator(label.name) }
  for bundle in bundles {
    tally.add_bundle(bundle.rows.map(event_of), Odds.one_in(bundle.one_in))
  }

  for declaration in declared {
    odds = Odds.one_in(declaration.first).then(Odds.one_in(declaration.second))
    match declaration.label {
      some(label) => tally.declare_longest_odds(label.name, odds)
      none => tally.declare_default_longest_odds(odds)
    }
  }

  tally
}

fn event_of(row: Row) -> Event {
  Event {
    labels: names(row.labels),
    value: :real(F64(row.halves) / 2.0),
    own_odds: Odds.one_in(row.one_in),
  }
}

fn Question.quantity(self) -> Quantity {
  if @is_sum { :sum(@label.name) } else { :count(@label.name) }
}

fn Question.ask(self, tally: Tally) -> Answer {
  if @is_sum { tally.sum(@label.name) } else { tally.count(@label.name) }
}

fn Question.of(self, row: Kept) -> F64 {
  if not row.labels.has(@label) { 0.0 } else if @is_sum { F64(row.halves) / 2.0 } else { 1.0 }
}

fn model_total(bundles: [Draw], question: Question) -> F64 {
  bundles.sum(bundle => bundle.rows.sum(row => question.of(row) * F64(bundle.one_in * row.one_in)))
}

// The odds of the decisions within a draw that kept both of two events.
fn shared_odds(first: Kept, second: Kept) -> Int {
  var one_in = 1
  for depth, group in first.groups {
    if second.groups.get(depth) != group { break }
    one_in *= group.one_in
  }

  one_in
}

fn quarters(value: F64) -> i128 { i128((4.0 * value).to_int() else panic("it's small")) }

// The sum over pairs of (1 / (p_i × p_j) - 1 / p_ij) × y_i × y_j, where p_ij is the chance that
// both are kept. A pair from different bundles adds nothing. Each value is a whole number of
// quarters, so terms that cancel leave exactly zero.
fn model_variance(bundles: [Draw], value: fn(Kept) -> F64) -> F64 {
  var sixteenths = i128(0)
  for bundle in bundles {
    values = bundle.rows.map(row => quarters(value(row)))
    for i, first in bundle.rows {
      for j, second in bundle.rows {
        if_independent = bundle.one_in * first.one_in * bundle.one_in * second.one_in
        in_common = bundle.one_in * (if i == j { first.one_in } else { shared_odds(first, second) })
        sixteenths += i128(if_independent - if_independent / in_common) * values[i] * values[j]
      }
    }
  }

  F64(sixteenths) / 16.0
}

fn model_recorded(bundles: [Draw], question: Question) -> F64 {
  bundles.sum(bundle => bundle.rows.sum(row => question.of(row)))
}

fn model_margin(bundles: [Draw], question: Question, caller: Caller) -> F64 {
  caller.z * model_variance(bundles, row => question.of(row)).sqrt()
}

fn model_is_dominated(bundles: [Draw], question: Question, caller: Caller) -> Bool {
  added = bundles.map(
    bundle => (model_total([bundle], question) - model_recorded([bundle], question)).abs()
  )
  added.sorted_by(size => size).last_items(5).sum()
    > caller.max_heavy_share * model_total(bundles, question).abs()
}

// What each bundle adds to a total's variance, leaving out those that add nothing.
fn model_draws(bundles: [Draw], value: fn(Kept) -> F64) -> List<F64> {
  bundles.map(bundle => model_variance([bundle], value)).filter(variance => variance > 0.0)
}

// One over the sum of the squares of the draws' shares, rounded down.
fn equal_draws_worth(variances: [F64]) -> Int {
  if variances.is_empty() { return 0 }
  whole = variances.sum()
  (1.000001 / variances.sum(part => (part / whole).powi(2))).to_int() else panic("it's small")
}

fn model_longest(declared: [Longest], label: Label) -> Longest? {
  own = declared.filter(declaration => declaration.label == label)
  applying = if own.is_empty() {
    declared.filter(declaration => declaration.label is none)
  } else {
    own
  }

  applying.max_by(declaration => declaration.one_in)
}

// An event with only this label, kept by itself at its longest odds, if they're declared and aren't
// certain.
fn imagined_bundle(declared: [Longest], label: Label) -> Draw? {
  longest = try model_longest(declared, label)
  if longest.one_in == 1 { return none }
  Draw { rows: [Kept { labels: [label], halves: 0, one_in: 1 }], one_in: longest.one_in }
}

fn model_may_have_missed(
  bundles: [Draw],
  declared: [Longest],
  label: Label,
  caller: Caller,
) -> Bool {
  imagined = imagined_bundle(declared, label) else return false
  (_, effective_draws) =
    model_draw_counts(bundles + [imagined], declared, Question { label, is_sum: false })
  effective_draws < caller.min_effective_draws()
}

fn model_is_sampled(bundles: [Draw], declared: [Longest], label: Label) -> Bool {
  if imagined_bundle(declared, label) is not none { return true }

  // A label that never arrived may have been dropped, if anything could have been.
  if model_longest(declared, label) is none
      and not bundles.any(bundle => bundle.rows.any(row => row.labels.has(label))) {
    return bundles.any(bundle => bundle.one_in > 1 or bundle.rows.any(row => row.one_in > 1))
  }

  bundles.any(
    bundle => bundle.rows.any(row => row.labels.has(label) and bundle.one_in * row.one_in > 1)
  )
}

// A total's draws, and its effective draws.
fn model_draw_counts(bundles: [Draw], declared: [Longest], question: Question) -> (Int, Int) {
  if not model_is_sampled(bundles, declared, question.label) {
    labeled = bundles.count(bundle => bundle.rows.any(row => row.labels.has(question.label)))
    return (labeled, labeled)
  }

  variances = model_draws(bundles, row => question.of(row))
  (variances.size, equal_draws_worth(variances))
}

fn expect_matches(estimate: Estimate, value: F64, variance: F64) {
  expect estimate.value == value
  expect (estimate.standard_error.powi(2) - variance).abs() <= 1e-9 * variance + 1e-15
}

fn expect_total_matches(
  tally: Tally,
  bundles: [Draw],
  declared: [Longest],
  question: Question,
  caller: Caller,
) {
  answer = question.ask(tally)
  estimate = answer.even_if_unreliable()
  total = model_total(bundles, question)
  expect_matches(estimate, total, model_variance(bundles, row => question.of(row)))

  margin = model_margin(bundles, question, caller)
  least = if question.is_sum { -F64.infinity() } else { model_recorded(bundles, question) }
  expect is_close(estimate.low, max(total - margin, least))
  expect is_close(estimate.high, total + margin)
  expect answer.warnings().has(:dominated) == model_is_dominated(bundles, question, caller)
  expect answer.warnings()
    .all(warning => warning is :too_few_draws | :dominated | :may_have_missed_events)

  (draws, effective_draws) = model_draw_counts(bundles, declared, question)
  expect estimate.draws == draws and estimate.effective_draws == effective_draws
  has_too_few = caller.finds_too_few(draws, effective_draws)
  expect answer.warnings().has(:too_few_draws) == has_too_few
  expect answer.warnings().has(:may_have_missed_events)
    == (not has_too_few and model_may_have_missed(bundles, declared, question.label, caller))
}

fn expect_ratio_matches(
  tally: Tally,
  bundles: [Draw],
  declared: [Longest],
  above: Question,
  below: Question,
  caller: Caller,
) {
  found = tally.ratio(above.quantity(), below.quantity())
  denominator = model_total(bundles, below)
  expect (found is none) == (denominator == 0.0)
  answer = found else return

  estimate = answer.even_if_unreliable()
  numerator = model_total(bundles, above)
  ratio = numerator / denominator

  // The division comes last, so that a draw that fits the ratio adds exactly zero.
  variances = model_draws(bundles, row => above.of(row) * denominator - below.of(row) * numerator)
  expect_matches(estimate, ratio, variances.sum() / denominator.powi(4))
  expect is_close(estimate.low, ratio - caller.z * estimate.standard_error)
  expect is_close(estimate.high, ratio + caller.z * estimate.standard_error)

  warnings = answer.warnings()
  expect warnings.has(:dominated)
    == [above, below].any(side => model_is_dominated(bundles, side, caller))
  expect warnings.has(:denominator_near_zero)
    == (denominator.abs() <= model_margin(bundles, below, caller))
  expect not warnings.has(:overflow)

  has_spread = not variances.is_empty()
  is_sampled = [above, below].any(side => model_is_sampled(bundles, declared, side.label))
  expect warnings.has(:no_spread) == (is_sampled and not has_spread)

  (draws_above, effective_above) = model_draw_counts(bundles, declared, above)
  (draws_below, effective_below) = model_draw_counts(bundles, declared, below)
  var effective_draws = min(effective_above, effective_below)
  if has_spread {
    effective_draws = min(effective_draws, equal_draws_worth(variances))
  }

  expect estimate.draws == min(draws_above, draws_below)
  expect estimate.effective_draws == effective_draws
  has_too_few = caller.finds_too_few(estimate.draws, effective_draws)
  expect warnings.has(:too_few_draws) == has_too_few

  var may_have_missed =
    [above, below].any(side => model_may_have_missed(bundles, declared, side.label, caller))
  is_rate = not above.is_sum and not below.is_sum and above.label != below.label
  if is_rate {
    for imagined in [above, below].filter_map(side => imagined_bundle(declared, side.label)) {
      with_it = model_draws(
        bundles + [imagined],
        row => above.of(row) * denominator - below.of(row) * numerator,
      )
      if equal_draws_worth(with_it) < caller.min_effective_draws() { may_have_missed = true }
    }
  }

  expect warnings.has(:may_have_missed_events) == (may_have_missed and not has_too_few)
}

test "counts and sums match the model" (
  bundles: List<Bundle>,
  declared: List<Declaration>,
  question: Question,
  caller: Caller,
) {
  (draws, longest) = (bundles.map(draw_of), declared.map(longest_of))
  expect_total_matches(tally_of(bundles, caller), draws, [], question, caller)
  expect_total_matches(tally_of(bundles, caller, declared), draws, longest, question, caller)
}

test "ratios match the model" (
  bundles: List<Bundle>,
  declared: List<Declaration>,
  above: Question,
  below: Question,
  caller: Caller,
) {
  (draws, longest) = (bundles.map(draw_of), declared.map(longest_of))
  expect_ratio_matches(tally_of(bundles, caller), draws, [], above, below, caller)
  expect_ratio_matches(tally_of(bundles, caller, declared), draws, longest, above, below, caller)
}

// Generated bundles seldom share an error evenly enough to reach a minimum, so these are more
// alike.
fn similar_bundle(edit rng: random.Rng, lowest: i8) -> Bundle {
  rows = List.filled_by(1 + rng.below(2), _ => Row {
    labels: Label.all.filter(_ => rng.chance(0.8)),
    halves: i8(lowest + rng.below(8)),
    one_in: if rng.chance(0.1) { 2 } else { 1 },
  })

  Bundle { rows, one_in: if rng.chance(0.2) { 1 } else { 4 } }
}

fn any_declaration(edit rng: random.Rng) -> Declaration {
  Declaration {
    label: Label.all.get(rng.below(4)),
    first: 1 + rng.below(4),
    second: 1 + rng.below(4),
  }
}

fn expect_all_match(tally: Tally, bundles: [Draw], declared: [Longest], caller: Caller) {
  questions = Label.all.flat_map(label => [false, true].map(is_sum => Question { label, is_sum }))
  for above in questions {
    expect_total_matches(tally, bundles, declared, above, caller)
    for below in questions {
      expect_ratio_matches(tally, bundles, declared, above, below, caller)
    }
  }
}

test "every question matches the model on bundles that are alike" {
  seed = each(0..24)
  var rng = random.new(u64(seed))
  bundles =
    List.filled_by(4 + 2 * seed, _ => similar_bundle(edit rng, if seed % 2 == 0 { 5 } else { -12 }))
  caller = each(Caller.all)
  declared = List.filled_by(each(0, 3), _ => any_declaration(edit rng))
  tally = tally_of(bundles, caller, declared)
  expect_all_match(tally, bundles.map(draw_of), declared.map(longest_of), caller)
}

test "a count rests on its sampled bundles, or on all of them if none was sampled" (
  bundles: List<Bundle>,
) {
  labeled = bundles.count(bundle => bundle.rows.any(row => row.labels.has(:a)))
  uncertain = bundles.count(bundle => {
    bundle.rows.any(row => row.labels.has(:a) and bundle.one_in * row.one_in > 1)
  })

  draws = tally_of(bundles).count("a").even_if_unreliable().draws
  expect draws == if uncertain > 0 { uncertain } else { labeled }
}

data Host { bundles: List<Bundle>, declared: List<Declaration>, caller: Caller }

// What one tally was told. For a merged one, that's all the events and the combined declarations.
data Told { bundles: List<Draw>, declared: List<Longest>, caller: Caller }

fn Host.told(self) -> Told {
  Told { bundles: @bundles.map(draw_of), declared: @declared.map(longest_of), caller: @caller }
}

// One more decision keeps all of its events, and lengthens all that it declared.
fn Told.kept_at(self, one_in: Int) -> Told {
  if one_in == 1 { return self }

  var rows = List<Kept>()
  for position, bundle in @bundles {
    for row in bundle.rows {
      groups = [Group { position, one_in: bundle.one_in }] + row.groups
      rows.push(Kept { ..row, one_in: bundle.one_in * row.one_in, groups })
    }
  }

  declared = @declared.map(longest => Longest { ..longest, one_in: longest.one_in * one_in })
  Told { bundles: [Draw { rows, one_in }], declared, caller: @caller }
}

fn model_merge(receiver: Told, other: Told) -> Told {
  both = receiver.declared + other.declared
  var declared = both.filter(declaration => declaration.label is none)
  for label in Label.all {
    if not both.any(declaration => declaration.label == label) { continue }
    for host in [receiver, other] {
      if model_longest(host.declared, label) is some(longest) {
        declared.push(Longest { ..longest, label })
      }
    }
  }

  Told { bundles: receiver.bundles + other.bundles, declared, caller: receiver.caller }
}

// Merges them in a random order and grouping, each at odds of up to 1 in `longest`, and compares
// every answer after each merge.
fn expect_merges_match(hosts: [Host], edit rng: random.Rng, longest: Int) {
  var tallies = hosts.map(host => tally_of(host.bundles, host.caller, host.declared))
  var told = hosts.map(host => host.told())
  while told.size > 1 {
    from = rng.below(told.size)
    (other_told, other) = (told.remove(from), tallies.remove(from))
    to = rng.below(told.size)
    one_in = 1 + rng.below(longest)
    told[to] = model_merge(told[to], other_told.kept_at(one_in))
    tallies[to].merge(other, Odds.one_in(one_in))
    expect_all_match(tallies[to], told[to].bundles, told[to].declared, told[to].caller)
  }
}

test "merged tallies match the model, in any order and grouping" (hosts: [Host; 4], seed: u64) {
  var rng = random.new(seed)
  expect_merges_match(hosts, edit rng, longest: 1)
}

test "tallies kept at odds match the model, in any order and grouping" (
  hosts: [Host; 4],
  seed: u64,
) {
  var rng = random.new(seed)
  expect_merges_match(hosts, edit rng, longest: 4)
}

test "merged tallies match the model on bundles that are alike" {
  seed = each(0..48)
  var rng = random.new(u64(seed))
  hosts = List.filled_by(5, _ => Host {
    bundles: List.filled_by(
      rng.below(16),
      _ => similar_bundle(edit rng, if seed % 2 == 0 { 5 } else { -12 }),
    ),
    declared: List.filled_by(rng.below(2), _ => any_declaration(edit rng)),
    caller: Caller.all[rng.below(Caller.all.size)],
  })

  expect_merges_match(hosts, edit rng, longest: 1)
}

test "many tallies kept at odds match the model on bundles that are alike" {
  seed = each(0..24)
  var rng = random.new(u64(seed))
  caller = Caller.all[seed % Caller.all.size]
  var tally = tally_of([], caller), told = Told { bundles: [], declared: [], caller }
  for _ in 0..4 + seed {
    host = Host {
      bundles: List.filled_by(
        3,
        _ => similar_bundle(edit rng, if seed % 2 == 0 { 5 } else { -12 }),
      ),
      declared: List.filled_by(Int(rng.chance(0.1)), _ => any_declaration(edit rng)),
      caller,
    }

    one_in = 3 + rng.below(2)
    told = model_merge(told, host.told().kept_at(one_in))
    tally.merge(tally_of(host.bundles, caller, host.declared), Odds.one_in(one_in))
  }

  expect_all_match(tally, told.bundles, told.declared, caller)
}
