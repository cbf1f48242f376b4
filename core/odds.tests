test "the three ways to give odds agree" {
  expect Odds.one_in(1000).scale() == 1000.0
  expect Odds.fraction(5, 5000).scale() == 1000.0
  expect Odds.probability(0.001).scale() == 1000.0
  expect Odds.fraction(2, 5).scale() == 2.5
}

test "stages multiply" {
  expect Odds.one_in(10).then(Odds.one_in(20)).then(Odds.fraction(2, 3)).scale() == 300.0
  expect Odds.one_in(7).then(Odds.certain()) == Odds.one_in(7)
  expect Odds.certain().then(Odds.probability(1.0)).is_certain()
}

test "odds just short of certain aren't certain" {
  expect not Odds.fraction(Int.max_value() - 1, Int.max_value()).is_certain()
  expect not Odds.probability(F64.nextafter(1.0, 0.0)).is_certain()
}

test "what isn't a chance is refused" {
  for offered in [0, -1, Int.min_value()] { expect Odds.one_in(offered) fails :not_a_chance }
  for kept in [0, -1, 4] { expect Odds.fraction(kept, 3) fails :not_a_chance }
  for chance in [0.0, -0.5, 1.5, F64.nan(), F64.infinity()] {
    expect Odds.probability(chance) fails :not_a_chance
  }
}

test "odds that a float can't hold are refused" {
  expect Odds.probability(1e-320) fails :too_long
  expect Odds.probability(1e-200).then(Odds.probability(1e-200)) fails :too_long
}

test "declared odds can be lengthened past what a float holds" {
  remote = Odds.probability(1e-200)
  both = lengthened(remote, remote)
  expect both.scale() == F64.max_value() and both.unit_variance() == F64.infinity()
  expect lengthened(both, both) == both
}
