// Tests of `trim`.
import splitadjust { Basis, PricePath, Span }
import ./support/checks {
  dividends, expect_factor, expect_trim, greatest, least, path_of, refusal_of, split, try_add,
}
import ./support/draws { Day, DrawnSplits, SmallSplits, addable }
import ./support/model { edges, refused }

test "trimming frees a place" {
  var path = path_of<2>([split(2, 1, 10), split(3, 1, 20)])
  expect try_add(edit path, split(5, 1, 30)) == :full
  expect path.adjust_price(15, 600) == 200
  expect path.trim(15) == 1
  expect path.splits() == [split(3, 1, 20)] and path.split_count == 1
  expect path.adjust_price(15, 600) == 200
  expect try_add(edit path, split(5, 1, 30)) is none
  expect path.adjust_price(15, 600) == 40
}

test "trimming drops a split at just the cutoff, and none after it" {
  var path = path_of<16>([split(2, 1, 10), split(3, 1, 20)])
  expect path.adjust_price(20, 600) == 600
  for (cutoff, dropped) in [(9, 0), (19, 1), (19, 0), (20, 1)] {
    expect path.trim(cutoff) == dropped
    expect path.adjust_price(20, 600) == 600
  }

  expect path.splits().is_empty() and path == PricePath<16>(:latest)
}

test "trimming makes room in the factors for another stock dividend" {
  var path = path_of<16>(dividends(9))
  expect try_add(edit path, split(103, 100, 10)) == :factor_overflow
  expect path.adjust_price(5, 10_000) == 8_885
  expect path.trim(5) == 5
  expect path.adjust_price(5, 10_000) == 8_885
  expect try_add(edit path, split(103, 100, 10)) is none
  expect path.adjust_price(5, 10_000) == 8_626
}

test "trimming leaves the basis and the other splits, and changes only earlier prices" {
  var path = path_of<16>([split(2, 1, 10), split(6, 2, 20), split(1, 10, 30)], :as_of(25))
  expect [5, 12, 25, 30].map(time => path.adjust_price(time, 100)) == [17, 33, 100, 10]
  expect path.trim(12) == 1
  expect path.splits() == [split(6, 2, 20), split(1, 10, 30)] and path.basis == :as_of(25)
  expect [5, 12, 25, 30].map(time => path.adjust_price(time, 100)) == [33, 33, 100, 10]
}

test "a trimmed split isn't held, and reloading or adding brings it back" {
  both = [split(2, 1, 10), split(3, 1, 20)]
  var path = path_of<16>(both)
  expect path.trim(10) == 1
  expect refusal_of(path, :withdraw(both[0])) == refused(:withdraw, both[0], :not_held)
  expect path.reload(both, []) == Span { first: least, last: 9 }
  expect path.adjust_price(5, 600) == 100

  expect path.trim(10) == 1
  expect try_add(edit path, both[0]) is none
  expect path == path_of<16>(both)
}

test "a cutoff may be the least or the greatest time" {
  var path = path_of<16>([split(2, 1, least + 1), split(3, 1, greatest)])
  expect path.trim(least) == 0
  expect path.trim(greatest) == 2
  expect path.splits().is_empty()
  expect path.trim(greatest) == 0

  var no_room = PricePath<0>(:latest)
  expect no_room.trim(each(least, greatest)) == 0
}

test "trimming keeps the splits after the basis that later prices need" {
  held = [split(2, 1, 10), split(3, 1, 20), split(5, 1, 30)]
  (basis, dropped, price) = each(
    (Basis.original, 0, 3600),
    (Basis.as_of(9), 0, 3600),
    (Basis.as_of(10), 1, 1800),
    (Basis.as_of(19), 1, 1800),
    (Basis.as_of(20), 2, 600),
  )

  var path = path_of<3>(held, basis)
  expect path.adjust_price(25, 600) == price
  expect path.trim(25) == dropped
  expect path.adjust_price(25, 600) == price
  expect path == path_of<3>(held[dropped..], basis)
}

test "trimming drops splits after the basis as far as they multiply to 1" {
  held = [split(5, 5, 10), split(2, 1, 20), split(3, 6, 30), split(3, 1, 40), split(1, 1, 50)]
  (cutoff, dropped) = each((9, 0), (10, 1), (29, 1), (30, 3), (40, 3), (greatest, 3))
  var path = path_of<16>(held, :original)
  price = path.adjust_price(cutoff, 600)
  expect path.trim(cutoff) == dropped
  expect path.adjust_price(cutoff, 600) == price
  expect path == path_of<16>(held[dropped..], :original)
}

test "trimming agrees with the model, at a cutoff on each side of every split" (
  then: Day,
  drawn: DrawnSplits,
) {
  basis = each(Basis.original, Basis.latest, Basis.as_of(then))
  path = path_of<6>(addable(drawn, basis), basis)
  for cutoff in edges(path.splits()) {
    var trimmed = copy path
    expect_trim(edit trimmed, cutoff)
    expect trimmed.trim(cutoff) == 0
  }
}

test "trimming agrees with the model on every short run of splits that can cancel" {
  var path = PricePath<4>(each(Basis.original, Basis.as_of(1), Basis.as_of(2)))
  for time in 1..=4 {
    (new_shares, old_shares) = each((u64(2), u64(1)), (u64(1), u64(2)), (u64(1), u64(1)))
    path.add(split(new_shares, old_shares, time), [])
  }

  for cutoff in 0..=4 {
    var trimmed = copy path
    expect_trim(edit trimmed, cutoff)
  }
}

test "a trimmed list gives other prices on a basis that's before a dropped split" {
  both = [split(2, 1, 10), split(3, 1, 20)]
  var path = path_of<16>(both)
  expect path.trim(15) == 1
  (basis, with_both, trimmed_price) = each(
    (Basis.latest, 600, 600),
    (Basis.as_of(15), 1800, 1800),
    (Basis.as_of(9), 3600, 1800),
    (Basis.original, 3600, 1800),
  )

  var rebased = PricePath<16>(basis)
  _ = rebased.reload(path.splits(), [])
  expect path_of<16>(both, basis).adjust_price(25, 600) == with_both
  expect rebased.adjust_price(25, 600) == trimmed_price
}

test "a trimmed list is as good as the whole one from the cutoff on, on the bases in README.md" (
  then: Day,
  drawn: SmallSplits,
  cutoff: Day,
  delay: Day,
) {
  own_basis = each(Basis.original, Basis.latest, Basis.as_of(then))
  var path = path_of<6>(addable(drawn, own_basis), own_basis)
  whole = path.splits()
  _ = path.trim(cutoff)
  basis = each(own_basis, Basis.latest, Basis.as_of(cutoff + delay))
  var rebased = PricePath<6>(basis)
  _ = rebased.reload(path.splits(), [])
  expect rebased.basis == basis
  for time in cutoff..=8 { expect_factor(rebased, whole, time) }
}
