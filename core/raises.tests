type OneIn = Int where 1 <= it <= 6

test "it finds the longest odds after any point, as a plain list does" (series: List<OneIn>) {
  var raises = Raises.new()
  for one_in in series { raises.add(Odds.one_in(one_in)) }

  expect raises.count() == series.size
  for seen in 0..=series.size {
    expect raises.longest_after(seen)?.scale() == series[seen..].max().map(one_in => F64(one_in))
  }
}
