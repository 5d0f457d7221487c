// Exact fractions of any size, for the models.

import big { Integer }

// It's kept in lowest terms, with a positive bottom, so that `==` compares values.
pub data Fraction { top: Integer, bottom: Integer }

pub fn Fraction.new(top: Int, bottom: Int = 1) -> Fraction {
  reduced(Integer.from_int(top), Integer.from_int(bottom))
}

fn reduced(top: Integer, bottom: Integer) -> Fraction {
  divisor = Integer.from_sign_and_magnitude(bottom.negative, top.magnitude.gcd(bottom.magnitude))
  Fraction { top: quotient(top, divisor), bottom: quotient(bottom, divisor) }
}

fn quotient(number: Integer, divisor: Integer) -> Integer {
  number.div_rem_truncated(divisor)?.quotient else panic("a fraction's bottom can't be zero")
}

pub fn Fraction.add(self, other: Fraction) -> Fraction {
  reduced(@top.mul(other.bottom).add(other.top.mul(@bottom)), @bottom.mul(other.bottom))
}

pub fn Fraction.sub(self, other: Fraction) -> Fraction {
  @add(Fraction { top: other.top.neg(), bottom: other.bottom })
}

pub fn Fraction.mul(self, other: Fraction) -> Fraction {
  reduced(@top.mul(other.top), @bottom.mul(other.bottom))
}

pub fn Fraction.div(self, other: Fraction) -> Fraction {
  reduced(@top.mul(other.bottom), @bottom.mul(other.top))
}

pub fn Fraction.times(self, top: Int, bottom: Int = 1) -> Fraction {
  reduced(@top.mul_int(top), @bottom.mul_int(bottom))
}

pub fn Fraction.sign(self) -> Int { @top.sign() }

pub fn Fraction.is_below(self, other: Fraction) -> Bool {
  @top.mul(other.bottom).compare(other.top.mul(@bottom)) < 0
}

pub fn Fraction.max(self, other: Fraction) -> Fraction {
  if @is_below(other) { other } else { self }
}

pub fn Fraction.float(self) -> F64 { @top.divide_to_float(@bottom) else panic("too large") }
