// Greatest common divisors, and the facts about them that keep a factor in lowest terms.

// This is here in place of `u64.gcd`, whose claims don't say that it divides anything.
pub fn gcd(a: u64, b: u64) -> u64 {
  claim result == euclid(a, b).gcd

  // For importers: `Factor.new` divides both terms by this, and neither may come out as 0.
  claim min(a, b) == 0 or 1 <= result <= min(a, b)

  var x = a, y = b
  while y != 0 {
    // Taking a remainder keeps the greatest common divisor.
    invariant euclid(x, y).gcd == euclid(a, b).gcd

    // One of the two is always within that bound, and the last that isn't 0 is the answer.
    invariant min(a, b) == 0 or 1 <= x and (x <= min(a, b) or 1 <= y <= min(a, b))
    decreases y

    (x, y) = (y, x % y)
  }

  x
}

// The rest of this file is only for proofs.

// A common divisor of two numbers, what's left of each without it, and the weights that add them up
// to it. No common divisor can be greater than one that has such weights.
pub spec data Euclid { gcd: Int, a_rest: Int, b_rest: Int, a_weight: Int, b_weight: Int }

pub spec fn euclid(a: Int, b: Int) -> Euclid {
  claim if a >= 0 and b >= 0 {
    a == result.gcd * result.a_rest and b == result.gcd * result.b_rest
  }

  claim a * result.a_weight + b * result.b_weight == result.gcd
  claim if a >= 0 and b >= 0 and a + b > 0 { result.gcd >= 1 }
  decreases max(b, 0)

  if a < 0 or b <= 0 {
    return Euclid { gcd: a, a_rest: 1, b_rest: 0, a_weight: 1, b_weight: 0 }
  }

  next = euclid(b, a % b)
  Euclid {
    gcd: next.gcd,
    a_rest: a / b * next.a_rest + next.b_rest,
    b_rest: next.a_rest,
    a_weight: next.b_weight,
    b_weight: next.a_weight - a / b * next.b_weight,
  }
}

pub spec fn are_coprime(a: Int, b: Int) -> Bool { a >= 1 and b >= 1 and euclid(a, b).gcd == 1 }

// This ties `are_coprime` to its everyday meaning.
pub proof fn nothing_divides_both(a: Int, b: Int, divisor: Int) {
  require are_coprime(a, b), divisor >= 1, a % divisor == 0, b % divisor == 0
  claim divisor == 1

  found = euclid(a, b)
  prove divisor * (a / divisor * found.a_weight + b / divisor * found.b_weight) == 1
}

proof fn coprime_by_weights(a: Int, b: Int, a_weight: Int, b_weight: Int) {
  require a >= 1, b >= 1, a * a_weight + b * b_weight == 1
  claim are_coprime(a, b) and are_coprime(b, a)

  one = euclid(a, b)
  prove one.gcd * (one.a_rest * a_weight + one.b_rest * b_weight) == 1
}

pub proof fn quotients_are_coprime(a: Int, b: Int) {
  require a >= 1, b >= 1

  spec found = euclid(a, b)
  claim a / found.gcd == found.a_rest and b / found.gcd == found.b_rest
  claim are_coprime(found.a_rest, found.b_rest)

  coprime_by_weights(found.a_rest, found.b_rest, found.a_weight, found.b_weight)
}

pub proof fn divisors_are_coprime(a: Int, b: Int, a_times: Int, b_times: Int) {
  require a >= 1, b >= 1, are_coprime(a * a_times, b * b_times)
  claim are_coprime(a, b) and are_coprime(b, a)

  found = euclid(a * a_times, b * b_times)
  coprime_by_weights(a, b, a_times * found.a_weight, b_times * found.b_weight)
}

proof fn product_is_coprime(a: Int, b: Int, other: Int) {
  require are_coprime(a, other), are_coprime(b, other)
  claim are_coprime(a * b, other) and are_coprime(other, a * b)

  x = euclid(a, other)
  y = euclid(b, other)
  coprime_by_weights(
    a * b,
    other,
    x.a_weight * y.a_weight,
    x.b_weight + a * x.a_weight * y.b_weight,
  )
}

pub proof fn products_are_coprime(a: Int, b: Int, c: Int, d: Int) {
  require are_coprime(a, c), are_coprime(a, d), are_coprime(b, c), are_coprime(b, d)
  claim are_coprime(a * b, c * d)

  // a * b is coprime to c and to d.
  product_is_coprime(a, b, c)
  product_is_coprime(a, b, d)

  // So it's coprime to their product.
  product_is_coprime(c, d, a * b)
}

// No other way to write a / b has smaller terms.
pub proof fn lowest_terms_are_least(a: Int, b: Int, other_a: Int, other_b: Int) {
  require are_coprime(a, b), other_a >= 1, other_b >= 1, other_a * b == other_b * a
  claim a <= other_a and b <= other_b

  found = euclid(a, b)
  times = other_a * found.a_weight + other_b * found.b_weight
  prove other_a == a * times and other_b == b * times
}
