fn variance_of(draws: [(i8, i8, u8)]) -> RatioVariance {
  var combined = RatioVariance.new()
  for (y, x, weight) in draws {
    combined.add_draw(Spread.of_draw(F64(y), F64(x), F64(weight)))
  }

  combined
}

test "merged, it matches the plain sums over all the draws" (
  parts: List<List<(i8, i8, u8)>>,
  tenths: i8,
) {
  var combined = RatioVariance.new()
  for draws in parts { combined.merge(variance_of(draws)) }

  ratio = F64(tenths) / 10.0
  variances = parts.flat_map(
    draws => draws.map(((y, x, weight)) => F64(weight) * (F64(y) - ratio * F64(x)).powi(2))
  )

  (total, squares) = (variances.sum(), variances.sum(variance => variance * variance))
  expect combined.variance(ratio).total.is_near(total, 1e-9 * max(total, 1.0))
  expect combined.variance(ratio).squares.is_near(squares, 1e-9 * max(squares, 1.0))
}
