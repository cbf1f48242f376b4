test "small terms survive among large ones" (terms: List<(u32, u8)>) {
  var all = FineSum.of(0.0), large_only = FineSum.of(0.0)
  for (large, small) in terms {
    all.add(FineSum.of(F64(large) * 1e15))
    large_only.add(FineSum.of(F64(large) * 1e15))
    all.add(FineSum.of(F64(small)))
  }

  expect all.without(large_only) == terms.sum(term => F64(term.1))
}
