// Recovering fractions from their digits in a prime base (rational reconstruction).
//
// A fraction has an endless expansion in a prime base, and its first k digits are the fraction
// modulo the prime to the power k. Once that modulus has twice as many bits as the numerator and
// the denominator, no other fraction so short has the same digits.
import big { Integer, Nat }
import ./modular { Prime }

// The digits so far of several fractions from 0 to 1.
pub type Expansion { prime: Prime, modulus: Nat, residues: List<Nat> }

pub fn Expansion.new(prime: Prime, count: Size) -> Expansion {
  Expansion { prime, modulus: Nat.from_u64(1), residues: List.filled(count, Nat.zero()) }
}

// Adds the next digit of each fraction.
pub fn Expansion.push(edit self, digits: [u32]) {
  require digits.size == @residues.size

  for i, digit in digits {
    @residues[i] = @residues[i].add(@modulus.mul(Nat.from_u64(digit)))
  }

  @modulus = @modulus.mul(Nat.from_u64(u64(@prime)))
}

// Returns the fractions' numerators over a common denominator. With too few digits it returns none
// or, now and then, a wrong guess, so the caller has to check the answer.
pub fn Expansion.guess_numerators(self) -> List<Nat>? {
  max_bits = @modulus.bit_length() / 2 - 1
  var denominator = Nat.from_u64(1), numerators = List<Nat>()
  for residue in @residues {
    // The fractions share most of their denominator, so after the first there's little to find.
    scaled = big.mul_mod(residue, denominator, @modulus) else panic("the modulus isn't zero")
    (numerator, factor) = try shortest_fraction(scaled, @modulus, max_bits)
    denominator = denominator.mul(factor)
    if denominator.bit_length() > max_bits { return none }
    if factor.to_u64() != 1 { numerators = numerators.map(earlier => earlier.mul(factor)) }
    numerators.push(numerator)
  }

  numerators
}

// Runs Euclid's algorithm until the remainder is short enough to be the numerator. Returns that
// and its denominator, or none if the fraction is negative.
fn shortest_fraction(residue: Nat, modulus: Nat, max_bits: Int) -> (Nat, Nat)? {
  // Each remainder is the residue times its multiplier, modulo the modulus.
  var previous = copy modulus, previous_multiplier = Integer.from_int(0)
  var current = copy residue, multiplier = Integer.from_int(1)
  while current.bit_length() > max_bits {
    division = try previous.div_rem(current)
    next_multiplier = previous_multiplier.sub(multiplier.mul(division.quotient.to_integer()))
    previous = replace(edit current, division.remainder)
    previous_multiplier = replace(edit multiplier, next_multiplier)
  }

  if multiplier.negative { none } else { (current, multiplier.magnitude) }
}
