test "it matches the plain sum of squares" (draws: List<(i8, i8, u8)>, tenths: i8) {
  ratio = F64(tenths) / 10.0
  var spread = Spread.new(), expected = 0.0
  for (y, x, weight) in draws {
    spread.merge(Spread.of_draw(F64(y), F64(x), F64(weight)))
    expected += F64(weight) * (F64(y) - ratio * F64(x)).powi(2)
  }

  expect (spread.around(ratio) - expected).abs() <= 1e-9 * max(expected, 1.0)
}

test "multiplying it multiplies each draw's weight" (draws: List<(i8, i8, u8)>, tenths: i8) {
  var spread = Spread.new(), heavier = Spread.new()
  for (y, x, weight) in draws {
    spread.merge(Spread.of_draw(F64(y), F64(x), F64(weight)))
    heavier.merge(Spread.of_draw(F64(y), F64(x), F64(weight) * 2.5))
  }

  ratio = F64(tenths) / 10.0
  expected = heavier.around(ratio)
  expect spread.times(2.5).around(ratio).is_near(expected, 1e-9 * max(expected, 1.0))
}
