test "a magnitude is interpolated, from either end" {
  expect interpolate(8, 9, 0.3) == 8.3
  expect interpolate(9, 8, 0.3) == 8.7
  expect interpolate(-1.5, 0.5, 0.25) == -1
  expect interpolate(7, 7, 0.4) == 7
  expect interpolate(-30, 40, 0) == -30 and interpolate(-30, 40, 1) == 40
}

test "a tie is rounded to the fainter magnitude, on both sides of zero" {
  expect interpolate(8, 8.001, 0.499) == 8
  expect interpolate(8, 8.001, 0.5) == 8.001
  expect interpolate(-1.001, -1, 0.5) == -1
}

test "it doesn't matter which star is named first" (a: Magnitude, b: Magnitude, part: Fraction) {
  expect interpolate(a, b, part) == interpolate(b, a, 1 - part)
}
