test "z scores match the published tables" {
  expect z_score(0.5).is_near(0.674489750196, 1e-11)
  expect z_score(0.95).is_near(1.959963984540, 1e-11)
  expect z_score(0.99).is_near(2.575829303549, 1e-11)
  expect z_score(0.999999).is_near(4.891638475699, 1e-9)
}
