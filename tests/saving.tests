// Tests of saving a path in a record of the caller's, and restoring it.
import bytes { Bytes }
import codec
import json { Json }
import splitadjust { Basis, PricePath, Split }
import ./support/checks { greatest, least, path_of, refusal_of, split }
import ./support/draws { Day, DrawnSplit, addable }
import ./support/model { refused }

data Saved is Json, Bytes { basis: Basis, splits: List<Split> }

// Saves a path in each format, reads it back, and reloads it into a new one.
fn saved_and_restored<capacity>(path: PricePath<capacity>) -> PricePath<capacity> {
  saved = Saved { basis: path.basis, splits: path.splits() }
  read_back = each(
    json.try_decode<Saved>(json.encode(saved)),
    bytes.try_decode<Saved>(bytes.encode(saved)),
  ) else panic("what was saved can't be read")

  var restored = PricePath<capacity>(read_back.basis)
  _ = restored.reload(read_back.splits, [])
  restored
}

test "a saved path is restored with its basis, and its splits as they were given" {
  given = [split(2, 1, 10), split(6, 2, 20), split(1, 10, 30)]
  path = saved_and_restored(path_of<16>(given, :as_of(25)))
  expect path.splits() == given and path.basis == :as_of(25)
  expect [5, 12, 25, 30].map(time => path.adjust_price(time, 100)) == [17, 33, 100, 10]
  expect json.encode(path.splits()[1]) == `{"effective":20,"new_shares":6,"old_shares":2}`
  expect "{path.splits()[1]}" == "6 for 2 at time 20"
}

test "saving keeps all 64 bits of a split's numbers" {
  given = [split(2, 1, least + 1), split(u64.max_value(), u64.max_value(), greatest)]
  path = saved_and_restored(path_of<16>(given))
  expect path.splits() == given
  expect path.adjust_price(least, 600) == 300 and path.adjust_price(0, 600) == 600
}

test "any path is the same once it's been saved and restored, trimmed or not" (
  basis: Basis,
  drawn: List<DrawnSplit>,
  cutoff: Day?,
) {
  var path = path_of<6>(addable(drawn, basis), basis)
  if cutoff is some(day) { _ = path.trim(day) }
  expect saved_and_restored(path) == path
}

test "the bytes that an earlier version wrote still read, and restore where there's room" {
  written = codec.from_hex("82580e5f8fc1530e1819a303fc440b9551dc010a020214060a181e01")
    else panic("that's hex")
  saved = bytes.try_decode<Saved>(written) else panic("what was saved can't be read")
  expect saved.basis == :as_of(25)
  expect saved.splits == [split(2, 1, 10), split(6, 2, 20), split(1, 10, 30)]

  var path = PricePath<3>(saved.basis)
  _ = path.reload(saved.splits, [])
  expect path.adjust_price(5, 100) == 17
  expect refusal_of(PricePath<2>(saved.basis), :reload(saved.splits))
    == refused(:reload, split(1, 10, 30), :full)
}

test "an empty path is written as JSON with its basis" {
  path = PricePath<16>(:original)
  expect json.encode(Saved { basis: path.basis, splits: path.splits() })
    == `{"basis":"original","splits":[]}`
}

test "a split in JSON may have its fields in any order, but needs three that fit" {
  expect json.decode<Split>(`{"old_shares":1,"new_shares":2,"effective":10}`) == split(2, 1, 10)
  damaged = each(
    `{"new_shares":2,"effective":10}`,
    `{"old_shares":1,"new_shares":1.5,"effective":10}`,
    `{"old_shares":1,"new_shares":18446744073709551616,"effective":10}`,
  )

  expect json.try_decode<Split>(damaged) is none
}

test "an invalid split can be read and is then refused, and negative shares can't be read" {
  text = `{"basis":"latest","splits":[{"effective":10,"new_shares":0,"old_shares":1}]}`
  saved = json.decode<Saved>(text)
  expect refusal_of(path_of<16>([]), :reload(saved.splits))
    == refused(:reload, split(0, 1, 10), :invalid)
  expect json.decode<Saved>(text.replace(":0,", ":-1,")) fails json.Error {
    path: "splits[0].new_shares",
    ..,
  }
}
