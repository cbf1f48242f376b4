test "it sums the five largest sizes, in whatever order they come" (sizes: List<u16>) {
  var heaviest = Heaviest.new()
  for size in sizes { heaviest.offer(F64(size)) }
  expect heaviest.sum() == F64(sizes.sorted().last_items(5).sum(size => Int(size)))
}

test "merged, it has the five largest sizes of both" (ours: List<u16>, theirs: List<u16>) {
  var heaviest = Heaviest.new(), other = Heaviest.new()
  for size in ours { heaviest.offer(F64(size)) }
  for size in theirs { other.offer(F64(size)) }
  heaviest.merge(other)
  expect heaviest.sum() == F64((ours + theirs).sorted().last_items(5).sum(size => Int(size)))
}
