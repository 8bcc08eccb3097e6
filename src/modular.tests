import random

expect prime_below(1 << 31) == 2_147_483_647
expect prime_below(2_147_483_647) == 2_147_483_629
expect prime_below(26) == 23
expect prime_below(3) == 2
expect reduce(-1, 7) == 6

test "a number times its inverse is 1" {
  prime = each(2, 7, 2_147_483_647)
  number = each(1, prime / 2, prime - 1)
  expect number * inverse(u32(number), prime) % prime == 1
}

test "a zero on the diagonal is swapped away" {
  factors = factor([[0, 0, 1], [2, 0, 0], [0, 3, 0]], 7) else panic("it isn't singular")
  expect factors.solve([5, 4, 2]) == [2, 3, 5]
}

test "a matrix can be singular for one prime alone" {
  expect factor([[1, 2], [4, 1]], 7) is none
  expect factor([[1, 2], [4, 1]], 5) is not none
}

test "the unknowns are found again from their totals" (seed: u64, is_small: Bool) {
  prime = if is_small { 5 } else { 2_147_483_647 }
  var rng = random.new(seed)
  size = rng.below(20)
  matrix = List.filled_by(size, _ => List.filled_by(size, _ => u32(rng.below(prime))))
  unknowns = List.filled_by(size, _ => u32(rng.below(prime)))
  totals = matrix.map(row => {
    var total = 0
    for i, entry in row { total = (total + Int(entry) * unknowns[i]) % prime }
    u32(total)
  })

  if factor(matrix, prime) is some(factors) {
    expect factors.solve(totals) == unknowns
  } else {
    expect is_small
  }
}
