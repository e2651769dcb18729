import ./samples { joist, post }

fn price(length: Length, grade: Grade) -> Money? {
  samples.plain_yard().price_of(length, grade, plain)
}

test "a piece costs its length at its grade's rate, to the nearest cent, plus the fee" {
  expect price(1_000, :standard) == 3.70
  expect price(1_000, :select) == 5.95
  expect price(99, :select) == 1.04
  expect price(2, :economy) == 0.50
  expect price(100, :select) == 1.05  // The wood is 54.5 cents.
}

test "a piece is sold only if a full board of its own grade is long enough" {
  expect price(2_400, :economy) == 5.30
  expect price(2_401, :economy) is none
  expect Yard { ..samples.plain_yard(), stock: [] }.price_of(1, :select, plain) is none
}

test "a yard file with an impossible value or a repeated grade is rejected" {
  (good, bad) = each(
    (`"kerf": 3`, `"kerf": -1`),
    ("0.50", "-0.50"),
    ("3.20", "3.205"),
    ("4800", "0"),
    ("economy", "select"),
    ("economy", "oak"),
  )
  expect json.try_decode<Yard>(samples.plain_yard_file.replace(good, bad)) is none
}

test "a piece is priced and sold by the entry for its section and grade" {
  mixed = samples.mixed_yard()
  expect mixed.price_of(1_000, :standard, plain) == 3.70
  expect mixed.price_of(1_000, :standard, joist) == 6.50
  expect mixed.price_of(3_000, :standard, post) == 34.70
  expect mixed.price_of(3_001, :standard, post) is none
  expect mixed.price_of(400, :economy, post) is none
}

// Reads the mixed yard file with this JSON in place of the name of its last entry's section.
fn last_section(name: Str) -> Text? {
  mixed = try json.try_decode<Yard>(samples.mixed_yard_file.replace(`"90x90"`, name))
  "{(try mixed.stock.last()).section}"
}

test "a section's name is 1 to 32 letters, digits and hyphens, in either case" {
  expect last_section(`"90X90-Treated"`) == "90x90-treated"
  expect last_section("\"{"a".repeat(32)}\"") == "a".repeat(32)
  expect last_section("\"{"a".repeat(33)}\"") is none
  expect last_section(each(`""`, `"90/90"`, `"90 90"`, `"90_90"`, `"90×90"`, "90")) is none
}

test "a grade can't be in one section twice, however its name is written" {
  expect last_section(each(`"45x145"`, `"45X145"`, `"plain"`, `"PLAIN"`)) is none
}

test "a yard has the sections of its entries, or plain alone if it has no entries" {
  mixed = samples.mixed_yard()
  expect mixed.has_section(plain) and mixed.has_section(post)
  expect not samples.plain_yard().has_section(post)
  expect not Yard { ..mixed, stock: mixed.stock[3..] }.has_section(plain)

  bare = Yard { ..mixed, stock: [] }
  expect bare.has_section(plain) and not bare.has_section(post)
}

test "a length that has run out is gone from its own entry alone, even if it was listed twice" {
  stock = [(Grade.standard, plain), (Grade.select, plain), (Grade.standard, joist)].map(
    ((grade, section)) => Stock { grade, per_metre: 1, lengths: [3_600, 2_400, 3_600], section }
  )
  yard = Yard { ..samples.plain_yard(), stock }.without(3_600, :standard, plain)
  expect yard.stock[0].lengths == [2_400] and yard.stock[1..] == stock[1..]
}
