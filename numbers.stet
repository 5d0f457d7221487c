// The range of the times, values and allowances that the package accepts.

part proofs/numbers

// The limit leaves room to add and subtract a few numbers without overflowing an F64.
pub const largest_number = 1e300

pub fn is_in_range(number: F64) -> Bool { -largest_number <= number <= largest_number }
