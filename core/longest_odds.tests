test "the tally's odds apply only to labels that have none of their own" {
  var longest = LongestOdds.new()
  longest.declare("failed", Odds.certain())
  expect longest.of("pay") is none

  longest.declare_default(Odds.one_in(1000))
  longest.declare("pay", Odds.one_in(2))
  expect longest.of("failed")?.scale() == 1.0
  expect longest.of("pay")?.scale() == 2.0
  expect longest.of("home")?.scale() == 1000.0
}

test "of two declarations the longer odds stand, in either order" {
  var longest = LongestOdds.new()
  for one_in in each([1, 10], [10, 1]) {
    longest.declare("pay", Odds.one_in(one_in))
    longest.declare_default(Odds.one_in(100 * one_in))
  }

  expect longest.of("pay")?.scale() == 10.0
  expect longest.of("home")?.scale() == 1000.0
}

test "odds just short of certain are longer than certain" {
  nearly = Odds.fraction(Int.max_value() - 1, Int.max_value())
  var longest = LongestOdds.new()
  for odds in [Odds.certain(), nearly, Odds.certain()] { longest.declare("pay", odds) }
  expect longest.of("pay")?.is_certain() == false
}

fn declared(for_pay: Int?, by_default: Int?) -> LongestOdds {
  var longest = LongestOdds.new()
  if for_pay is some(one_in) { longest.declare("pay", Odds.one_in(one_in)) }
  if by_default is some(one_in) { longest.declare_default(Odds.one_in(one_in)) }
  longest
}

test "a merge gives a label the longer of the odds that apply to it in each, either way round" {
  for (first, second, expected) in [
    (declared(none, none), declared(none, none), declared(none, none)),
    (declared(none, 10), declared(none, 100), declared(none, 100)),
    (declared(1, 1000), declared(none, none), declared(1, 1000)),
    (declared(1, 1000), declared(none, 100), declared(100, 1000)),
    (declared(1, 1000), declared(1, 100), declared(1, 1000)),
    (declared(5, none), declared(none, 2), declared(5, 2)),
    (declared(5, none), declared(7, 100), declared(7, 100)),
  ] {
    var one_way = copy first, other_way = copy second
    one_way.merge(second)
    other_way.merge(first)
    expect one_way == expected and other_way == expected
  }
}

test "one more stage lengthens all that was declared, and declares nothing new" {
  for (before, after) in [
    (declared(none, none), declared(none, none)),
    (declared(1, none), declared(10, none)),
    (declared(none, 1), declared(none, 10)),
    (declared(5, 1000), declared(50, 10_000)),
  ] {
    expect before.kept_at(Odds.one_in(10)) == after
    expect before.kept_at(Odds.certain()) == before
  }
}
