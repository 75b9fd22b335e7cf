test "the gap is spread in proportion to what was volunteered" {
  expect spread(9_000, [10_000, 5_000, 0]) == [6_000, 3_000, 0]
}

test "if the gap is only just closed, everyone gives all that she volunteered" {
  expect spread(10_001, [7_000, 3_001]) == [7_000, 3_001]
}

test "a cent too little doesn't close the gap" {
  expect spread(10_002, [7_000, 3_001]) is none
  expect spread(1, []) is none
}

test "an offer at the asking price takes nothing from anyone" {
  expect spread(0, [0, 0]) == [0, 0]
  expect spread(0, [500, 0]) == [0, 0]
}

test "an odd cent comes from whoever was rounded down the most, or else the first" {
  expect spread(100, [100, 200]) == [33, 67]
  expect spread(100, [0, 50, 50, 50]) == [0, 34, 33, 33]
  expect spread(2, [1, 1, 1]) == [1, 1, 0]
}

test "the largest amounts don't overflow" {
  everything: List<Cents> = List.filled(max_makers, 100_000_000)
  expect spread(100_000_000, everything) == List.filled(max_makers, 2_000_000)
}

type Hundredths = Decimal(2)

test "the parts are those of the library's largest remainder method" (gap: u16, amounts: [u16; 5]) {
  volunteered: List<Cents> = amounts.map(amount => Int(amount))
  parts = spread(gap, volunteered) else return
  expected = Hundredths.units(gap).split_by_weights(amounts.map(amount => Int(amount))) else return
  expect parts == expected.map(part => part.units)
}
