test "exact arithmetic agrees with whole numbers" (a: i16, b: i16, c: i16) {
  result = Exact(F64(a)).mul(Exact(F64(b))).sub(Exact(F64(c))).add(Exact(0.5))
  expect result.divide_to_float(Exact(0.5)) == F64(2 * (Int(a) * b - c) + 1)
}

test "a small number isn't lost beside a large one" {
  small = each(1.0, -0.1, 1e-300, 3 * least_positive)
  expect Exact(1e300).add(Exact(small)).sub(Exact(1e300)).divide_to_float(Exact(1)) == small
}

test "a quotient that's too small for an F64 keeps its sign" {
  expect Exact(1e-300).divide_to_float(Exact(1e300)) > 0
  expect Exact(-1e-300).divide_to_float(Exact(1e300)) < 0
  expect Exact(0).divide_to_float(Exact(1e300)) == 0
}

test "a quotient that's too large for an F64 is infinite" {
  expect Exact(1e300).divide_to_float(Exact(1e-300)) == F64.infinity()
  expect Exact(1e300).divide_to_float(Exact(-1e-300)) == -F64.infinity()
}
