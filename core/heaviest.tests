test "it sums the five largest sizes, in whatever order they come" (sizes: List<u16>) {
  var heaviest = Heaviest.new()
  for size in sizes { heaviest.offer(F64(size)) }
  expect heaviest.sum() == F64(sizes.sorted().last_items(5).sum(size => Int(size)))
}
