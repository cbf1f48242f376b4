test "the default odds apply only to labels that have none of their own" {
  var longest = LongestOdds.new()
  longest.declare("failed", Odds.certain())
  expect longest.of("pay") is none

  longest.declare_default(Odds.one_in(1000))
  longest.declare("pay", Odds.one_in(2))
  expect longest.of("failed")?.scale() == 1.0
  expect longest.of("pay")?.scale() == 2.0
  expect longest.of("home")?.scale() == 1000.0
}

test "of two declarations the longer odds stand, in either order" {
  var longest = LongestOdds.new()
  for one_in in each([1, 10], [10, 1]) {
    longest.declare("pay", Odds.one_in(one_in))
    longest.declare_default(Odds.one_in(100 * one_in))
  }

  expect longest.of("pay")?.scale() == 10.0
  expect longest.of("home")?.scale() == 1000.0
}

test "odds just short of certain are longer than certain" {
  nearly = Odds.fraction(Int.max_value() - 1, Int.max_value())
  var longest = LongestOdds.new()
  for odds in [Odds.certain(), nearly, Odds.certain()] { longest.declare("pay", odds) }
  expect longest.of("pay")?.is_certain() == false
}

fn declared(for_pay: Int?, by_default: Int?) -> LongestOdds {
  var longest = LongestOdds.new()
  if for_pay is some(one_in) { longest.declare("pay", Odds.one_in(one_in)) }
  if by_default is some(one_in) { longest.declare_default(Odds.one_in(one_in)) }
  longest
}

test "a merge gives a label the longer of the odds that apply to it in each, either way round" {
  for (first, second, expected) in [
    (declared(none, none), declared(none, none), declared(none, none)),
    (declared(none, 10), declared(none, 100), declared(none, 100)),
    (declared(1, 1000), declared(none, none), declared(1, 1000)),
    (declared(1, 1000), declared(none, 100), declared(100, 1000)),
    (declared(1, 1000), declared(1, 100), declared(1, 1000)),
    (declared(5, none), declared(none, 2), declared(5, 2)),
    (declared(5, none), declared(7, 100), declared(7, 100)),
  ] {
    var one_way = copy first, other_way = copy second
    one_way.merge(second)
    other_way.merge(first)
    for found in [one_way, other_way] {
      expect found.all_own() == expected.as_last_set and found.default_odds == expected.default_odds
    }
  }
}

test "one more stage lengthens all that was declared, and declares nothing new" {
  for (before, after) in [
    (declared(none, none), declared(none, none)),
    (declared(1, none), declared(10, none)),
    (declared(none, 1), declared(none, 10)),
    (declared(5, 1000), declared(50, 10_000)),
  ] {
    expect before.kept_at(Odds.one_in(10)) == after
    expect before.kept_at(Odds.certain()) == before
  }
}

test "the raises that wait take room by the labels, however many merges there are" {
  var longest = declared(1, none)
  for label in ["home", "search"] { longest.declare(label, Odds.certain()) }
  for one_in in reverse 2..1000 {
    longest.merge(declared(none, one_in))
    expect longest.raises.count() <= 3 and longest.of("pay")?.scale() == 999.0
  }
}

type Label = a | b | c | d | e | f
type Host = Int where 0 <= it <= 2
type OneIn = Int where 1 <= it <= 9

type Step = declare(Label, OneIn) | declare_default(OneIn) | take_in(Host) | take_in_default(OneIn)

// Declarations as README.md describes them, with nothing left waiting. 0 stands for no odds.
data Plain { own: [Int; 6] = [0; 6], by_default: Int = 0 }

fn Plain.of(self, at: Int) -> Int {
  if @own[at] > 0 { @own[at] } else { @by_default }
}

fn Plain.merge(edit self, other: Plain) {
  for at in 0..6 {
    if @own[at] > 0 or other.own[at] > 0 { @own[at] = max(@of(at), other.of(at)) }
  }

  @by_default = max(@by_default, other.by_default)
}

test "any mix of declarations and merges gives the odds that a plain table does" (
  steps: [(Host, Step); 40],
) {
  var hosts = List.filled(3, LongestOdds.new()), plain = [Plain {}; 3]
  for (host, step) in steps {
    match step {
      :declare(label, one_in) => {
        hosts[host].declare(label.name, Odds.one_in(one_in))
        plain[host].own[Int(label)] = max(plain[host].own[Int(label)], one_in)
      }
      :declare_default(one_in) => {
        hosts[host].declare_default(Odds.one_in(one_in))
        plain[host].by_default = max(plain[host].by_default, one_in)
      }
      :take_in(other) => {
        hosts[host].merge(copy hosts[other])
        plain[host].merge(copy plain[other])
      }
      :take_in_default(one_in) => {
        hosts[host].merge(declared(none, one_in))
        plain[host].merge(Plain { by_default: one_in })
      }
    }

    kept = hosts[host].kept_at(Odds.one_in(10))
    for at, label in Label.all {
      expect (hosts[host].of(label.name)?.scale() else 0.0) == F64(plain[host].of(at))
      expect (kept.of(label.name)?.scale() else 0.0) == F64(10 * plain[host].of(at))
    }
  }
}
