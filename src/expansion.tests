const prime = 257

// Writes out each fraction's digits by long division from the low end, and guesses them back.
fn guess(fractions: [(Int, Int)], digit_count: Int) -> List<Int>? {
  var expansion = Expansion(prime, fractions.size), rests = fractions.map(fraction => fraction.0)
  for _ in 0..digit_count {
    var digits = List<u32>()
    for i, fraction in fractions {
      var digit = 0
      while (rests[i] - digit * fraction.1) % prime != 0 { digit += 1 }
      rests[i] = (rests[i] - digit * fraction.1) / prime
      digits.push(u32(digit))
    }

    expansion.push(digits)
  }

  numerators = try expansion.guess_numerators()
  numerators.map(numerator => numerator.to_integer().to_int() else panic("it's small"))
}

test "fractions come back over their common denominator" {
  expect guess([(1, 2), (0, 1), (1, 3), (1, 6)], 2) == [3, 0, 2, 1]
}

test "too few digits aren't enough" {
  fractions = [(1_000, 100_003), (99_003, 100_003)]
  expect guess(fractions, 0) is none
  expect guess(fractions, 2) != [1_000, 99_003]
  expect guess(fractions, 5) == [1_000, 99_003]
}

test "any two shares of a whole come back in lowest terms" (part: u8, other: u8) {
  whole = max(Int(part), Int(other)) + 1
  common = whole.gcd(part)
  expect guess([(part, whole), (whole - part, whole)], 3)
    == [part / common, (whole - part) / common]
}
