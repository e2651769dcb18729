import ./samples

fn price(length: Length, grade: Grade) -> Money? { samples.yard().price_of(length, grade) }

test "a piece costs its length at its grade's rate, to the nearest cent, plus the fee" {
  expect price(1_000, :standard) == 3.70
  expect price(1_000, :select) == 5.95
  expect price(99, :select) == 1.04
  expect price(2, :economy) == 0.50
  expect price(100, :select) == 1.05  // The wood is 54.5 cents.
}

test "a piece is sold only if a full board of its own grade is long enough" {
  expect price(2_400, :economy) == 5.30
  expect price(2_401, :economy) is none
  expect Yard { ..samples.yard(), stock: [] }.price_of(1, :select) is none
}

test "a yard file with an impossible value or a repeated grade is rejected" {
  (good, bad) = each(
    (`"kerf": 3`, `"kerf": -1`),
    ("0.50", "-0.50"),
    ("3.20", "3.205"),
    ("4800", "0"),
    ("economy", "select"),
    ("economy", "oak"),
  )
  expect json.try_decode<Yard>(samples.yard_file.replace(good, bad)) is none
}
