// Arithmetic on floats with no rounding, for the rare comparison that's too close to call.

import big

// The smallest F64 above zero.
pub const least_positive = 5e-324

// The number digits * 2^exponent.
pub type Exact { digits: big.Integer, exponent: Int }

pub fn Exact.new(number: F64) -> Exact {
  require number.is_finite()

  (fraction, exponent) = number.frexp()
  digits = fraction.ldexp(53).to_int() else panic("a finite F64 has 53 bits")
  Exact { digits: big.Integer.from_int(digits), exponent: exponent - 53 }
}

pub fn Exact.add(self, other: Exact) -> Exact {
  exponent = min(@exponent, other.exponent)
  Exact { digits: @digits_at(exponent).add(other.digits_at(exponent)), exponent }
}

pub fn Exact.sub(self, other: Exact) -> Exact {
  exponent = min(@exponent, other.exponent)
  Exact { digits: @digits_at(exponent).sub(other.digits_at(exponent)), exponent }
}

pub fn Exact.mul(self, other: Exact) -> Exact {
  Exact { digits: @digits.mul(other.digits), exponent: @exponent + other.exponent }
}

pub fn Exact.sign(self) -> Int { @digits.sign() }

// Returns the nearest F64 to the quotient, except that a quotient other than zero keeps its sign
// however small it is. One that's too large is infinite.
pub fn Exact.divide_to_float(self, divisor: Exact) -> F64 {
  require divisor.sign() != 0

  sign = F64(@sign() * divisor.sign())
  exponent = min(@exponent, divisor.exponent)
  quotient = @digits_at(exponent).divide_to_float(divisor.digits_at(exponent))
    else return sign * F64.infinity()

  if quotient == 0 { sign * least_positive } else { quotient }
}

fn Exact.digits_at(self, exponent: Int) -> big.Integer { @digits.shl(@exponent - exponent) }
