test "a sampled value is scaled by 1 / p, with a variance of (1 - p) / p² times its square" {
  amount = Amount.of(:whole(3)).kept_at(Odds.one_in(10))
  expect amount.scaled() == 30.0 and amount.variance == 810.0
  expect amount.recorded() == 3.0 and amount.exact is none
}

test "values that were kept together vary more than values that were kept apart" {
  one = Amount.of(:whole(1))
  odds = Odds.one_in(10)
  expect one.plus(one).kept_at(odds).variance == 360.0
  expect one.kept_at(odds).plus(one.kept_at(odds)).variance == 180.0
}

test "two stages are the same as one with their combined odds" {
  amount = Amount.of(:whole(7))
  expect amount.kept_at(Odds.one_in(4)).kept_at(Odds.one_in(5)) == amount.kept_at(Odds.one_in(20))
}

test "whole numbers stay exact past the range of an Int" {
  largest = Amount.of(:whole(Int.max_value())).kept_at(Odds.certain())
  total = largest.plus(largest).plus(Amount.of(:real(3.0)))
  expect total.exact == 18_446_744_073_709_551_617 and total.variance == 0.0
}

test "a fraction ends exactness, but adds no variance" {
  total = Amount.of(:whole(1)).plus(Amount.of(:real(0.5)))
  expect total.exact is none and total.scaled() == 1.5 and total.variance == 0.0
}

test "a small value survives between two large ones that cancel" {
  total = Amount.of(:real(1e30)).plus(Amount.of(:real(0.25))).plus(Amount.of(:real(-1e30)))
  expect total.scaled() == 0.25
}
