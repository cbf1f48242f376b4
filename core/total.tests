type OneIn = Int where 1 <= it <= 4

fn total_of(draws: [(i8, OneIn)]) -> Total {
  var total = Total.new()
  for (value, one_in) in draws {
    total.add_draw(Amount.of(:whole(value)).kept_at(Odds.one_in(one_in)))
  }

  total
}

// These numbers are small enough that nothing is rounded.
test "a merged total is the total of all the draws" (
  ours: List<(i8, OneIn)>,
  theirs: List<(i8, OneIn)>,
) {
  var total = total_of(ours)
  total.merge(total_of(theirs))
  expect total == total_of(ours + theirs)
}
