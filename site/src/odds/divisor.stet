// The greatest common divisor, for putting a fraction in lowest terms. `Nat.gcd` has no claims, so
// nothing could be proved of a fraction that had been divided by its answer.
import big { Nat }

// Euclid's rule. The lemmas below show that it earns its name.
pub spec fn gcd(a: Int, b: Int) -> Int {
  require a >= 0 and b >= 0
  decreases b
  claim result >= 0 and (result == 0) == (a == 0 and b == 0)

  if b == 0 { a } else { gcd(b, a % b) }
}

pub fn greatest_common(a: Nat, b: Nat) -> Nat {
  claim result.value() == gcd(a.value(), b.value())

  var dividend = a, divisor = b
  while dividend.div_rem(divisor) is some(division) {
    // Each smaller pair has the same common divisors.
    invariant gcd(dividend.value(), divisor.value()) == gcd(a.value(), b.value())

    dividend = replace(edit divisor, division.remainder)
  }

  dividend
}

pub proof fn divides_both(a: Int, b: Int) {
  require a >= 0 and b >= 0 and a + b > 0
  decreases b
  claim a % gcd(a, b) == 0 and b % gcd(a, b) == 0

  if b > 0 { divides_both(b, a % b) }
}

pub proof fn is_greatest(a: Int, b: Int, common: Int) {
  require a >= 0 and b >= 0 and common > 0 and a % common == 0 and b % common == 0
  decreases b
  claim gcd(a, b) % common == 0

  if b > 0 { is_greatest(b, a % b, common) }
}

pub proof fn leaves_no_common_factor(a: Int, b: Int) {
  require a >= 0 and b > 0

  spec common = gcd(a, b)
  claim a / common * common == a and b / common * common == b
  claim gcd(a / common, b / common) == 1

  divides_both(a, b)
  spec left = gcd(a / common, b / common)
  divides_both(a / common, b / common)
  division_is_unique(a, left * common, a / common / left, 0)
  division_is_unique(b, left * common, b / common / left, 0)
  is_greatest(a, b, left * common)
}
