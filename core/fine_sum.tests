test "small terms survive among large ones" (terms: List<(u32, u8)>) {
  var all = FineSum.of(0.0), large_only = FineSum.of(0.0)
  for (large, small) in terms {
    all.add(FineSum.of(F64(large) * 1e15))
    large_only.add(FineSum.of(F64(large) * 1e15))
    all.add(FineSum.of(F64(small)))
  }

  expect all.without(large_only) == terms.sum(term => F64(term.1))
}

test "it holds any Int exactly" (drawn: Int) {
  for whole in [drawn, Int.min_value(), Int.max_value(), -(1 << 53) - 1] {
    step = if whole < 0 { 1 } else { -1 }
    expect FineSum.of_whole(whole).rounded == F64(whole)
    expect FineSum.of_whole(whole + step).minus(FineSum.of_whole(whole)) == F64(step)
  }
}

test "a small term survives when the sum is multiplied" (large: u32, small: u8, factor: u16) {
  part = FineSum.of(F64(large) * 1e9)
  all = part.plus(FineSum.of(F64(small)))
  expect all.times(F64(factor)).without(part.times(F64(factor))) == F64(small) * F64(factor)
}
