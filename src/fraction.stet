// Exact fractions of any size.
import big { Integer }

// It's kept in lowest terms, so `==` compares values.
pub type Fraction { pub readonly numerator: Integer, pub readonly denominator: Integer }
  where denominator.sign() > 0

pub fn Fraction.new(numerator: Integer, denominator: Integer) -> Fraction {
  require denominator.sign() > 0
  claim result.is_ratio(numerator.value(), denominator.value())

  common = numerator.magnitude.gcd(denominator.magnitude).to_integer()
  Fraction {
    numerator: divide_exactly(numerator, common),
    denominator: divide_exactly(denominator, common),
  }
}

// Whether the fraction has the value of the first number divided by the second.
pub spec fn Fraction.is_ratio(self, dividend: Int, divisor: Int) -> Bool {
  divisor > 0 and @numerator.value() * divisor == dividend * @denominator.value()
}

pub fn of(numerator: Int, denominator: Int = 1) -> Fraction {
  claim result.is_ratio(numerator, denominator)

  Fraction(Integer.from_int(numerator), Integer.from_int(denominator))
}

pub fn divide_exactly(dividend: Integer, divisor: Integer) -> Integer {
  claim result.value() * divisor.value() == dividend.value()

  division = dividend.div_rem_truncated(divisor) else panic("the divisor isn't zero")
  if not division.remainder.is_zero() { panic("the division leaves no remainder") }
  division.quotient
}

pub fn Fraction.minus(self, other: Fraction) -> Fraction {
  claim result.is_ratio(
    @numerator.value() * other.denominator.value() - other.numerator.value() * @denominator.value(),
    @denominator.value() * other.denominator.value(),
  )

  difference = @numerator.mul(other.denominator).sub(other.numerator.mul(@denominator))
  Fraction(difference, @denominator.mul(other.denominator))
}

pub spec fn Fraction.is_at_most(self, other: Fraction) -> Bool {
  @numerator.value() * other.denominator.value() <= other.numerator.value() * @denominator.value()
}

pub proof fn order_is_transitive(low: Fraction, middle: Fraction, high: Fraction) {
  claim if low.is_at_most(middle) and middle.is_at_most(high) { low.is_at_most(high) }
}

pub fn Fraction.is_less_than(self, other: Fraction) -> Bool {
  claim result == not other.is_at_most(self)

  @numerator.mul(other.denominator).compare(other.numerator.mul(@denominator)) < 0
}

// How many 64-bit words the longer of its two numbers takes, which is what budgets go by.
pub fn Fraction.words(self) -> Size {
  max(@numerator.magnitude.limbs.size, @denominator.magnitude.limbs.size)
}

// Returns text such as "2/3", or "2" for a whole number.
pub fn Fraction.exact(self) -> Text {
  if @denominator.to_int() == 1 { "{@numerator}" } else { "{@numerator}/{@denominator}" }
}

// Rounds to so many decimal places, and returns that in units of the last one.
pub fn Fraction.rounded(self, places: Size) -> Integer {
  @numerator.mul(Integer.from_int(10).pow(places)).div_rounded(@denominator, :half_even)
    else panic("the denominator isn't zero")
}

// Returns text such as "0.6667".
pub fn Fraction.decimal(self) -> Text { @with_point(@rounded(4), places: 4) }

// Returns text such as "66.67%".
pub fn Fraction.percent(self, places: Size = 2) -> Text {
  "{@with_point(@rounded(places + 2), places)}%"
}

// Writes the rounded fraction with its sign, and puts the point before that many of the digits.
fn Fraction.with_point(self, rounded: Integer, places: Size) -> Text {
  digits = rounded.magnitude.decimal().pad_start(places + 1, '0')
  point = digits.size - places
  sign = if @numerator.negative { "-" } else { "" }
  "{sign}{digits[..point]}.{digits[point..]}"
}
