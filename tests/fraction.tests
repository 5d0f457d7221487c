// Exact fractions of small numbers, for the models.

pub data Fraction { top: Int, bottom: Int } where bottom > 0

pub fn Fraction.new(top: Int, bottom: Int = 1) -> Fraction {
  divisor = top.gcd(bottom) * bottom.sign()
  Fraction { top: top / divisor, bottom: bottom / divisor }
}

pub fn Fraction.add(self, other: Fraction) -> Fraction {
  Fraction(@top * other.bottom + other.top * @bottom, @bottom * other.bottom)
}

pub fn Fraction.sub(self, other: Fraction) -> Fraction { @add(other.times(-1)) }

pub fn Fraction.times(self, top: Int, bottom: Int = 1) -> Fraction {
  Fraction(@top * top, @bottom * bottom)
}

pub fn Fraction.is_below(self, other: Fraction) -> Bool {
  @top * other.bottom < other.top * @bottom
}

pub fn Fraction.max(self, other: Fraction) -> Fraction {
  if @is_below(other) { other } else { self }
}

pub fn Fraction.float(self) -> F64 { F64(@top) / F64(@bottom) }
