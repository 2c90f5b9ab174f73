import ./tests/support/model { exact }

const max_term = u64.max_value()

fn terms(factor: Factor?) -> (u64, u64)? { factor.map(f => (u64(f.numerator), u64(f.denominator))) }

expect "{Factor(6, 4)}" == "3/2"
expect Factor(max_term, max_term) == Factor.one()
expect Factor(1, 10).inverse() == Factor(10, 1)
expect Factor(2, 3).compose(Factor(3, 4)) == Factor(1, 2)

test "a product may use all 64 bits, and no more" {
  expect Factor((1 << 32) - 1, 1).compose(Factor((1 << 32) + 1, 1)) == Factor(max_term, 1)
  expect Factor(1, (1 << 32) - 1).compose(Factor(1, (1 << 32) + 1)) == Factor(1, max_term)
  expect Factor(1 << 32, 1).compose(Factor(1 << 32, 1)) is none
  expect Factor(1, 1 << 32).compose(Factor(1, 1 << 32)) is none
}

test "a product that only overflows before it's reduced is accepted" {
  expect Factor(max_term, max_term - 1).compose(Factor(max_term - 1, max_term)) == Factor.one()
  expect Factor(max_term, 2).compose(Factor(4, 3)) == Factor(max_term / 3 * 2, 1)
}

test "composing agrees with big integers" (a: Term, b: Term, c: Term, d: Term) {
  expect terms(Factor(a, b)) == exact(a, b).lowest_terms()
  expect terms(Factor(a, b).compose(Factor(c, d))) == exact(a, b).times(exact(c, d)).lowest_terms()
}

test "every product of small ratios agrees with big integers" {
  for a in u64(1)..=12 {
    for b in u64(1)..=12 {
      for c in u64(1)..=12 {
        for d in u64(1)..=12 {
          expect terms(Factor(a, b).compose(Factor(c, d))) == exact(a * c, b * d).lowest_terms()
        }
      }
    }
  }
}

test "a half rounds away from zero, and anything else to the nearest tick" {
  for (price, halved) in [(0, 0), (1, 1), (3, 2), (4, 2), (5, 3)] {
    expect Factor(1, 2).apply(price) == halved and Factor(1, 2).apply(-price) == -halved
  }

  expect Factor(1, 3).apply(100) == 33 and Factor(1, 3).apply(-100) == -33
  expect Factor(1, 3).apply(101) == 34 and Factor(1, 3).apply(-101) == -34

  // These are as close to a half as 64 bits allow.
  expect Factor(max_term / 2, max_term).apply(1) == 0
  expect Factor(max_term / 2 + 1, max_term).apply(1) == 1
}

test "a price may use all 64 bits, and no more" {
  expect Factor.one().apply(Int.max_value()) == Int.max_value()
  expect Factor.one().apply(Int.min_value()) == Int.min_value()
  expect Factor(2, 1).apply(-(1 << 62)) == Int.min_value()
  expect Factor(2, 1).apply(1 << 62) is none
  expect Factor(max_term, 1).apply(Int.min_value()) is none
  expect Factor(max_term - 1, max_term).apply(Int.max_value()) == Int.max_value()
}

test "rounding alone can take a price out of range" {
  expect Factor(max_term, 2).apply(1) is none
  expect Factor(max_term, 2).apply(-1) == Int.min_value()
}

test "a price agrees with big integers" (numerator: Term, denominator: Term, price: Ticks) {
  expect Factor(numerator, denominator).apply(price) == exact(numerator, denominator).adjust(price)
}

test "a composed factor gives the price of each split in turn, when those are exact" {
  second = Factor(each(u64(1), 3, 10), each(u64(1), 2, 7))
  for a in u64(1)..=6 {
    for b in u64(1)..=6 {
      first = Factor(a, b)
      for multiple in -5..=5 {
        price = multiple * Int(b * second.denominator)
        between = first.apply(price) else panic("a small price fits")
        expect first.compose(second)?.apply(price) == second.apply(between)
      }
    }
  }
}
