// The splits and bars that are drawn for a test with parameters.
import splitadjust { Bar, Basis, Split, Ticks }
import ./checks { flat_bar, split }
import ./model

// With few times, splits often meet each other and the basis.
pub type Day = Int where 0 <= it <= 8
type SmallShares = u64 where 1 <= it <= 12
type Shift = Int where 0 <= it <= 4

pub type DrawnSplit =
  | small(SmallShares, SmallShares, Day)  // These often have matching ratios.
  | power(Shift, Shift, Day)  // Powers of two cancel each other, and a few of them overflow.
  | large(u64, u64, Day)
  | wild(Split)

pub type DrawnSplits = List<DrawnSplit> where it.size <= 7

// Six small splits can't overflow a factor, on any basis.
type SmallSplit = DrawnSplit where it is :small(_, _, _)
pub type SmallSplits = List<SmallSplit> where it.size <= 6

pub fn DrawnSplit.split(self) -> Split {
  match self {
    :small(new_shares, old_shares, day) => split(new_shares, old_shares, day)
    :power(up, down, day) => split(u64(1) << (up * 13), u64(1) << (down * 13), day)
    :large(new_shares, old_shares, day) => split(new_shares, old_shares, day)
    :wild(given) => given
  }
}

// Returns those of the drawn splits that a path with room for 6 should accept, in the order drawn.
pub fn addable(drawn: [DrawnSplit], basis: Basis) -> List<Split> {
  var accepted = List<Split>()
  for given in drawn.map(one => one.split()) {
    _ = model.splits_after(:add(given), accepted, basis, 6, []) catch _ { continue }
    accepted.push(given)
  }

  accepted
}

// Most are ordinary, so that a batch gets past its first few.
pub type DrawnBar = ordinary(Day, u16, u16, u16, u16) | flat(Day, Ticks) | wild(Bar)

pub fn DrawnBar.bar(self) -> Bar {
  match self {
    :ordinary(time, open, high, low, close) => Bar { time, open, high, low, close }
    :flat(time, price) => flat_bar(time, price)
    :wild(bar) => bar
  }
}
