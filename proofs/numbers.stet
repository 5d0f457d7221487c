// Why numbers that are in range don't overflow.

part of numbers

pub proof fn differences_are_finite(a: F64, b: F64) {
  claim if is_in_range(a) and is_in_range(b) { (b - a).is_finite() }

  if is_in_range(a) and is_in_range(b) {
    // Rounding keeps the order of two differences, so each number is pushed to its limit in turn.
    prove -largest_number - a <= b - a <= largest_number - a
    prove -largest_number - largest_number <= -largest_number - a
    prove largest_number - a <= largest_number - (-largest_number)
  }
}
