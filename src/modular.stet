// Linear equations modulo a prime, where numbers never grow.

// Two numbers below such a prime can be multiplied, and the product added to another, in an Int.
pub type Prime = Int where 2 <= it < 1 << 31

// Returns the largest prime that's below the bound.
pub fn prime_below(bound: Int) -> Prime {
  require 3 <= bound <= 1 << 31

  var candidate = bound - 1
  while not is_prime(candidate) { candidate -= 1 }
  candidate
}

fn is_prime(number: Int) -> Bool {
  for divisor in 2..=number.isqrt() {
    if number % divisor == 0 { return false }
  }

  true
}

pub fn reduce(number: i128, prime: Prime) -> u32 { u32(number.floor_mod(prime)) }

// By Fermat's little theorem, the inverse is the number to the power of the prime minus 2.
pub fn inverse(number: u32, prime: Prime) -> u32 {
  require 0 < number < prime

  var product = 1, square = Int(number), exponent = prime - 2
  while exponent > 0 {
    if exponent % 2 == 1 { product = product * square % prime }
    square = square * square % prime
    exponent /= 2
  }

  u32(product)
}

// A square matrix after LU decomposition, which solves each right-hand side in quadratic time.
pub type Factors {
  prime: Prime,
  rows: List<List<u32>>,  // L is left of the diagonal, and U is the rest.
  inverse_pivots: List<u32>,
  unknowns: List<Size>,  // which unknown each column stands for, after the swaps
}

// Returns none if the matrix is singular modulo this prime. Its entries have to be below the prime.
pub fn factor(take rows: List<List<u32>>, prime: Prime) -> Factors? {
  size = rows.size
  var inverse_pivots = List<u32>(), unknowns = List<Size>.filled_by(size, column => column)
  for i in 0..size {
    var sums = rows[i].map(entry => u64(entry))
    for k in 0..i {
      multiple = reduce(i128(reduce(sums[k], prime)) * inverse_pivots[k], prime)
      sums[k] = multiple
      if multiple > 0 {
        add_multiple(edit sums[k + 1..], rows[k][k + 1..], u32(prime - multiple), prime)
      }
    }

    rows[i] = sums.map(sum => reduce(sum, prime))
    pivot = i + try rows[i][i..].find_where(entry => entry > 0)
    for edit row in rows { row.swap(i, pivot) }
    unknowns.swap(i, pivot)
    inverse_pivots.push(inverse(rows[i][i], prime))
  }

  Factors { prime, rows, inverse_pivots, unknowns }
}

// The sums are only kept below the prime's square, since that takes no division.
simd fn add_multiple(edit sums: [u64], row: [u32], multiple: u32, prime: Prime) {
  require sums.size == row.size

  square = u64(prime * prime)
  for i in 0..sums.size {
    sum = sums[i] + u64(row[i]) * u64(multiple)
    sums[i] = if sum >= square { sum - square } else { sum }
  }
}

fn dot(left: [u32], right: [u32]) -> i128 {
  require left.size == right.size

  var sum: i128 = 0
  for i in 0..left.size { sum += u64(left[i]) * u64(right[i]) }
  sum
}

// Returns the unknowns for which the matrix's rows add up to these totals.
pub fn Factors.solve(self, totals: [u32]) -> List<u32> {
  require totals.size == @rows.size

  var values = List<u32>()
  for i, row in @rows {
    values.push(reduce(totals[i] - dot(row[..i], values), @prime))
  }

  for i, row in reverse @rows {
    rest = reduce(values[i] - dot(row[i + 1..], values[i + 1..]), @prime)
    values[i] = reduce(i128(rest) * @inverse_pivots[i], @prime)
  }

  var solution = List<u32>.filled(values.size, 0)
  for column, unknown in @unknowns { solution[unknown] = values[column] }
  solution
}
