import ./model { exact }

const max_term = u64.max_value()

fn terms(factor: Factor?) -> (u64, u64)? { factor.map(f => (u64(f.numerator), u64(f.denominator))) }

expect "{Factor(6, 4)}" == "3/2"
expect Factor(max_term, max_term) == Factor.one()
expect Factor(1, 10).inverse() == Factor(10, 1)
expect Factor(2, 3).compose(Factor(3, 4)) == Factor(1, 2)

test "a product may use all 64 bits, and no more" {
  expect Factor((1 << 32) - 1, 1).compose(Factor((1 << 32) + 1, 1)) == Factor(max_term, 1)
  expect Factor(1, (1 << 32) - 1).compose(Factor(1, (1 << 32) + 1)) == Factor(1, max_term)
  expect Factor(1 << 32, 1).compose(Factor(1 << 32, 1)) is none
  expect Factor(1, 1 << 32).compose(Factor(1, 1 << 32)) is none
}

test "a product that only overflows before it's reduced is accepted" {
  expect Factor(max_term, max_term - 1).compose(Factor(max_term - 1, max_term)) == Factor.one()
  expect Factor(max_term, 2).compose(Factor(4, 3)) == Factor(max_term / 3 * 2, 1)
}

test "composing agrees with big integers" (a: Term, b: Term, c: Term, d: Term) {
  expect terms(Factor(a, b)) == exact(a, b).lowest_terms()
  expect terms(Factor(a, b).compose(Factor(c, d))) == exact(a, b).times(exact(c, d)).lowest_terms()
}

test "every product of small ratios agrees with big integers" {
  for a in u64(1)..=12 {
    for b in u64(1)..=12 {
      for c in u64(1)..=12 {
        for d in u64(1)..=12 {
          expect terms(Factor(a, b).compose(Factor(c, d))) == exact(a * c, b * d).lowest_terms()
        }
      }
    }
  }
}
