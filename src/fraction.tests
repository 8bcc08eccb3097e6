test "a fraction is in lowest terms" {
  expect of(6, 8).exact() == "3/4"
  expect of(-6, 3).exact() == "-2"
  expect of(0, 7) == of(0)
}

test "decimals are rounded to the nearest, and a tie goes to the even digit" {
  expect of(2, 3).decimal() == "0.6667"
  expect of(2, 3).percent() == "66.67%"
  expect of(1, 32).decimal() == "0.0312"
  expect of(3, 32).decimal() == "0.0938"
  expect of(199_999, 20_000).decimal() == "10.0000"
  expect of(1, 2_000).percent() == "0.05%"
  expect of(0).percent() == "0.00%"
  expect of(1, 64).percent(places: 3) == "1.562%"
  expect of(3, 64).percent(places: 3) == "4.688%"
}

test "a loss keeps its sign, however small it is" {
  expect of(-5, 4).decimal() == "-1.2500"
  expect of(-1, 1_000_000).decimal() == "-0.0000"
}

test "arithmetic agrees with cross-multiplying" (a: i16, b: u8, c: i16, d: u8) {
  (below_a, below_c) = (Int(b) + 1, Int(d) + 1)
  (left, right) = (of(a, below_a), of(c, below_c))
  expect left.minus(right) == of(a * below_c - c * below_a, below_a * below_c)
  expect left.is_less_than(right) == (a * below_c < c * below_a)
}

test "a common factor that's too large for an Int cancels" (a: i16, b: u8, power: u8) {
  factor = Integer.from_int(3).pow(40 + Int(power))
  reduced = Fraction(factor.mul_int(a), factor.mul_int(Int(b) + 1))
  common = Int(a).abs().gcd(Int(b) + 1)
  expect reduced.numerator.to_int() == a / common
  expect reduced.denominator.to_int() == (Int(b) + 1) / common
}
