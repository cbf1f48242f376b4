test "what was wrapped comes back" (contents: List<u8>) {
  expect unwrap(wrap(contents)) == contents
}

test "every cut and every addition is refused as what it is" (contents: List<u8>, extra: u8) {
  saved = wrap(contents)
  expect unwrap([]) fails :empty
  for size in 1..saved.size { expect unwrap(saved[..size]) fails :cut_short }
  expect unwrap(saved + [extra]) fails :followed_by_more
  expect unwrap(saved + saved) fails :followed_by_more
}

test "any change to one byte is refused" {
  var saved = wrap("contents")
  at = each(0..saved.size)
  for _ in 1..256 {
    saved[at] = saved[at] +% 1
    match at {
      0..=4 => expect unwrap(saved) fails :not_a_tally
      6 if saved[at] == 1 => expect unwrap(saved) fails :damaged
      5..=6 => expect unwrap(saved) fails :unknown_version(_)
      14 if saved[at] < 8 => expect unwrap(saved) fails :followed_by_more
      7..=14 => expect unwrap(saved) fails :cut_short
      else => expect unwrap(saved) fails :damaged
    }
  }
}

test "a later version is named, whatever follows it" {
  expect unwrap(concat(["tally", [0, 3]])) fails :unknown_version(3)
}

test "other data isn't taken for a tally that's cut short" {
  expect unwrap(each("x", "tall order", `{"requests":60036,"failed":36}`)) fails :not_a_tally
}
