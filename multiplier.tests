import ./factor { Term }
import ./tests/support/model { exact }

fn expect_exact_near_limit(numerator: Term, denominator: Term, price: Ticks) {
  multiplier = Multiplier(Factor(numerator, denominator))
  limit = Int(multiplier.fast_limit)

  // The fraction's error is greatest at the limit.
  for tried in [price, price.floor_mod(limit + 1), limit - 1, limit, limit + 1] {
    expect multiplier.apply(tried) == exact(numerator, denominator).adjust(tried)
  }
}

test "any factor agrees with big integers" (numerator: Term, denominator: Term, price: Ticks) {
  expect_exact_near_limit(numerator, denominator, price)
}

test "factors with a wide fast range agree too" (numerator: u32, denominator: u32, price: Ticks) {
  expect_exact_near_limit(u64(numerator) + 1, u64(denominator) + 1, price)
}

test "every remainder rounds correctly, at both ends of the fast range" {
  for numerator in u64(1)..=24 {
    for denominator in u64(1)..=24 {
      multiplier = Multiplier(Factor(numerator, denominator))
      for offset in 0..Int(denominator) {
        for price in [offset, Int(multiplier.fast_limit) - offset] {
          expect multiplier.apply_fast(price) == exact(numerator, denominator).adjust(price)
        }
      }
    }
  }
}

test "the prices that need no division are those that README.md gives" {
  (dividends, limit) = each((6, 3_862_214), (7, 37_497), (8, 364))
  var factor = Factor.one()
  for _ in 0..dividends {
    factor = factor.compose(Factor(100, 103)) else panic("nine of them fit")
  }

  multiplier = Multiplier(factor)
  expect multiplier.is_fast(0) and multiplier.is_fast(limit)
  expect not multiplier.is_fast(-1) and not multiplier.is_fast(limit + 1)
}
