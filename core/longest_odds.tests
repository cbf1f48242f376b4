test "the tally's odds apply only to labels that have none of their own" {
  var longest = LongestOdds.new()
  longest.declare("failed", Odds.certain())
  expect longest.of("pay") is none

  longest.declare_default(Odds.one_in(1000))
  longest.declare("pay", Odds.one_in(2))
  expect longest.of("failed")?.scale() == 1.0
  expect longest.of("pay")?.scale() == 2.0
  expect longest.of("home")?.scale() == 1000.0
}

test "of two declarations the longer odds stand, in either order" {
  var longest = LongestOdds.new()
  for one_in in each([1, 10], [10, 1]) {
    longest.declare("pay", Odds.one_in(one_in))
    longest.declare_default(Odds.one_in(100 * one_in))
  }

  expect longest.of("pay")?.scale() == 10.0
  expect longest.of("home")?.scale() == 1000.0
}

test "odds just short of certain are longer than certain" {
  nearly = Odds.fraction(Int.max_value() - 1, Int.max_value())
  var longest = LongestOdds.new()
  for odds in [Odds.certain(), nearly, Odds.certain()] { longest.declare("pay", odds) }
  expect longest.of("pay")?.is_certain() == false
}
