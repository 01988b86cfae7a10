test "a low goes toward the greater number and a high toward the lesser, also below zero" {
  expect inward(1.51, 1.79, 1) == (1.6, 1.7)
  expect inward(-1.25, -0.25, 1) == (-1.2, -0.3)
  expect inward(0.000000001, 1.999999999, 0) == (1, 1)
}

test "a number that fits stays as it is" {
  expect inward(-3, 4, each(0..=9)) == (-3, 4)
  expect inward(-0.000000001, 0.000000001, 9) == (-0.000000001, 0.000000001)
}

test "the ends may meet, but not pass each other" {
  expect inward(1.21, 1.3, 1) == (1.3, 1.3)
  expect inward(1.2, 1.29, 1) == (1.2, 1.2)
  expect inward(1.21, 1.29, 1) is none
  expect inward(1.25, 1.25, 1) is none
}

test "an end can't be rounded to beyond the range of numbers" {
  places = each(0..=8)
  expect inward(9223372036.854775801, 9223372036.854775807, places) is none
  expect inward(-9223372036.854775808, -9223372036.854775801, places) is none
}
