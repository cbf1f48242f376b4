fn answer(value: F64, standard_error: F64, draws: Int = 30) -> Answer {
  judge(
    estimate_around(value, standard_error, draws, draws, Standards {}),
    [],
    may_have_missed_events: false,
    Standards {},
  )
}

test "29 draws are too few, and 30 are enough" {
  expect answer(100.0, 1.0, draws: 29).warnings() == [:too_few_draws]
  expect answer(100.0, 1.0, draws: 30) is :reliable(_)
}

test "a higher confidence gives a wider range" {
  estimate = estimate_around(100.0, 10.0, 30, 30, Standards { confidence: 0.99 })
  expect estimate.low.is_near(74.2417, 1e-4) and estimate.high.is_near(125.7583, 1e-4)
}

test "a number that overflowed is never reliable" {
  broken = each(F64.infinity(), F64.nan())
  expect answer(broken, 1.0).warnings() == [:overflow]
  expect answer(1.0, broken).warnings() == [:overflow]
}

test "a range that overflows at only one end is never reliable" {
  expect answer(each(1.7e308, -1.7e308), 1e307).warnings() == [:overflow]
}

test "an answer prints the digits that its error supports, and its warnings" {
  expect "{answer(31_000.4, 500.0)}" == "31000 (30020 to 31980)"
  expect "{answer(0.0123456, 0.001)}" == "0.0123 (0.0104 to 0.0143)"
  expect "{answer(2.5, 0.0, draws: 2)}" == "2.5 [unreliable: too few draws]"
}

test "a tiny estimate doesn't print as zero" {
  expect "{answer(1.5e-120, 3.5e-122)}".starts_with("1.5e-120 (1.431")
}

test "a printed estimate reads back to two digits of its error, at any size" {
  error = 3.7 * F64.powi(10.0, each(-300..=300))
  estimate = answer(each(123.456, -0.789) * error, error).even_if_unreliable()
  printed = "{estimate}".words().filter_map(word => word.trim_chars(ascii_set("()")).to_float())
  expect printed.size == 3
  for at, number in [estimate.value, estimate.low, estimate.high] {
    expect printed[at].is_near(number, 0.05 * error)
  }
}
