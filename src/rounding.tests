test "a film is rounded down, but not past a limit that it meets" {
  expect film_um(8.0899, 4.8, :hundredths) == 8.08
  expect film_um(8.08, 4.8, :hundredths) == 8.08
  expect film_um(0.049999999999999996, 0.004, :hundredths) == 0.04
  expect film_um(4.878, 4.8768, :hundredths) == 4.8768
  expect film_um(4.876, 4.8768, :hundredths) == 4.87
}

test "a temperature is rounded up, but not past a limit that it meets" {
  expect temperature_c(62.301, 75.0, :tenths) == 62.4
  expect temperature_c(75.0, 75.0, :tenths) == 75.0
  expect temperature_c(1.7000000000000002, 75.0, :tenths) == 1.8
  expect temperature_c(-5.09, 75.0, :tenths) == -5.0
  expect temperature_c(71.105, 71.11, :tenths) == 71.11
  expect temperature_c(71.115, 71.11, :tenths) == 71.2
}

test "a fit's figures are rounded more coarsely, in the same ways" {
  expect film_um(7.399, 4.8, :tenths) == 7.3 and film_um(7.3, 4.8, :tenths) == 7.3
  expect film_um(4.89, 4.8768, :tenths) == 4.8768
  expect temperature_c(69.01, 75.0, :whole) == 70.0 and temperature_c(70.0, 75.0, :whole) == 70.0
  expect temperature_c(-5.9, 75.0, :whole) == -5.0
  expect temperature_c(71.05, 71.11, :whole) == 71.11
}

test "a pressure is rounded to the nearest, but not past a limit that it meets" {
  expect lowest_kpa(-13_789.6, -13.7896) == -13.7896
  expect lowest_kpa(-13_789.4, -13.7894) == -13.789
  expect lowest_kpa(-13_789.6, -20.0) == -13.79
  expect lowest_kpa(-13_789.6, -10.0) == -13.79
}

test "a number is written in full" {
  expect written(4.8, 2) == "4.80"
  expect written(4.8768, 2) == "4.8768"
  expect written(-20.0, 0) == "-20"
  expect written(-13.79, 0) == "-13.79"
  expect written(-0.0, 1) == "0.0"
  expect written(1.5e-7, 2) == "0.00000015"
}

test "what's written reads back as the same number" (value: F64) {
  if value.is_finite() { expect written(value, each(0..=2)).to_float() == value }
}
