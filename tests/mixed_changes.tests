// Tests that make more than one kind of change.
import splitadjust { BarOverflow, Basis, Change, PricePath, Reason, Split }
import ./support/checks {
  apply, dividends, expect_factor, expect_trim, flat_bar, path_of, refusal_of, split, try_add,
}
import ./support/draws { Day, DrawnBar, DrawnSplit, DrawnSplits }
import ./support/model { Request, edges, refused }

test "a path with no room can be reloaded with nothing, and has nothing to take out" {
  var path = PricePath<0>(:latest)
  given = split(2, 1, 10)
  expect path.reload([], []) is none
  expect refusal_of(path, :reload([given])) == refused(:reload, given, :full)
  expect refusal_of(path, :withdraw(given)) == refused(:withdraw, given, :not_held)
  expect refusal_of(path, :correct(given, given)) == refused(:correct, given, :not_held)
}

test "a bar that overflows already blocks even a change that would leave every factor alone" {
  held = split(1, 10, 20)
  (change, request) =
    each((Change.correct, Request.correct(held, held)), (Change.reload, Request.reload([held])))

  expect refusal_of(path_of<1>([held]), request, [flat_bar(10, Int.max_value())])
    == refused(change, held, :history_overflow(BarOverflow { index: 0 }))
}

test "a factor's overflow is put down to the added split, or to a reload's furthest" {
  path = path_of<16>(dividends(9))
  expect refusal_of(path, :add(split(103, 100, 10))).map(refusal => "{refusal}")
    == "refused the split of 103 for 100 at time 10: a composed factor would overflow 64 bits"
  expect refusal_of(path, :reload(dividends(10))).map(refusal => "{refusal}")
    == "refused the reload because of 103 for 100 at time 1: a composed factor would overflow 64 bits"
}

test "a bar's overflow is put down to the added split, or to a reload's nearest" {
  history = [flat_bar(5, 1 << 61)]
  reason = Reason.history_overflow(BarOverflow { index: 0 })
  var path = PricePath<16>(:latest)
  expect try_add(edit path, split(1, 2, 10), history) is none
  expect try_add(edit path, split(1, 2, 30), history) == reason
  expect refusal_of(path, :reload([split(1, 2, 10), split(1, 2, 30)]), history)
    == refused(:reload, split(1, 2, 10), reason)
}

// A drawn split is seldom one that the path holds, so a step can pick one by its position.
type Target = held(u8) | other(DrawnSplit)

fn Target.split(self, held: [Split]) -> Split {
  match self {
    :held(at) => if held.is_empty() { split(2, 1, 0) } else { held[Int(at) % held.size] }
    :other(entry) => entry.split()
  }
}

type Step =
  | add(DrawnSplit)
  | withdraw(Target)
  | correct(Target, DrawnSplit)
  | move(u8, Day)
  | reload(DrawnSplits)
  | trim(Day)

type Steps = List<Step> where it.size <= 12

test "any run of changes agrees with the model" (
  any_basis: Basis,
  then: Day,
  steps: Steps,
  drawn_bars: [DrawnBar; 2],
) {
  basis = each(any_basis, Basis.as_of(then))
  history = drawn_bars[..each(0, 2)].map(one => one.bar())
  var path = PricePath<4>(basis)
  for step in steps {
    held = path.splits()
    request: Request = match step {
      :add(entry) => :add(entry.split())
      :withdraw(target) => :withdraw(target.split(held))
      :correct(target, entry) => :correct(target.split(held), entry.split())
      :move(at, day) => {
        given = Target.held(at).split(held)
        :correct(given, Split { ..given, effective: day })
      }
      :reload(entries) => :reload(entries.map(entry => entry.split()))
      :trim(cutoff) => {
        expect_trim(edit path, cutoff)
        continue
      }
    }

    after = model.splits_after(request, held, basis, 4, history) catch expected {
      expect refusal_of(path, request, history) == expected
      continue
    }

    changed = apply(edit path, request, history)
    if request is not :add(_) { expect changed == model.changed_span(held, after, basis) }
    expect path.splits() == after and path.basis == basis
    for time in edges(held + after) { expect_factor(path, after, time) }
  }
}
