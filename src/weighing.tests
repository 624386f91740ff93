test "weights halve every 14 days, until they're less than a millionth" {
  for age in 0..400 {
    exact = 1e6 * F64(0.5).pow(F64(age) / 14.0)
    expect (F64(weight(age)) - exact).abs() < 1.1
  }

  expect weight(forgotten_age - 1) == 1 and weight(forgotten_age) == 0
}
