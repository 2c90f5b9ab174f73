// Tests of `factor_at`. The tests of each change also compare its factors with the model's.
import splitadjust { Basis }
import ./support/checks { path_of, split, two_splits }

fn factors_around_splits(basis: Basis) -> Text {
  path = path_of<4>(two_splits, basis)
  [9, 10, 19, 20].map(time => "{path.factor_at(time)}").join(" ")
}

expect factors_around_splits(:latest) == "10/3 10/1 10/1 1/1"
expect factors_around_splits(:original) == "1/1 3/1 3/1 3/10"
expect factors_around_splits(:as_of(10)) == "1/3 1/1 1/1 1/10"

test "a factor's inverse adjusts a volume" {
  factor = path_of<16>([split(3, 2, 10), split(1, 10, 20)]).factor_at(5)
  expect "{factor} {factor.inverse()}" == "20/3 3/20"
  expect factor.inverse().apply(1_010) == 152
}
