// Exact sums of fractions. As floats, two sums that are equal can round apart.
import big { Integer }

pub type Fraction { numerator: Integer, denominator: Integer }

pub fn Fraction.of(whole: Int) -> Fraction {
  Fraction { numerator: Integer.from_int(whole), denominator: Integer.from_int(1) }
}

pub fn Fraction.subtract(edit self, numerator: Int, denominator: Int) {
  require denominator > 0

  @numerator = @numerator.mul_int(denominator).sub(@denominator.mul_int(numerator))
  @denominator = @denominator.mul_int(denominator)
}

// The result is negative if this is the smaller, zero if they're equal, and otherwise positive.
pub fn Fraction.compare(self, other: Fraction) -> Int {
  @numerator.mul(other.denominator).compare(other.numerator.mul(@denominator))
}

test "long sums tie if they're equal, and not if they differ by too little for a float" {
  // 1 - 1/2 - 1/6 - 1/12 ... leaves 1/100.
  var long = Fraction.of(1), short = Fraction.of(1)
  for n in 1..100 { long.subtract(1, n * (n + 1)) }
  short.subtract(99, 100)
  expect long.compare(short) == 0

  short.subtract(1, Int.max_value())
  expect long.compare(short) > 0 and short.compare(long) < 0
}
