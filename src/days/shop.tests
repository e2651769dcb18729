// The model's own idea of wood, yard files and prices, which shares no code with the server's.

pub const grades: List<Text> = ["economy", "standard", "select"]

pub type Millimetres = Int where 1 <= it <= 5_000
pub type Blade = Int where 0 <= it <= 100
pub type Cents = Int where 0 <= it <= 100_000_000
pub type Few = Int where 1 <= it <= 3
pub type Rank = Int where 0 <= it <= 2  // A place in `grades`.

pub table Section | spelling: Str {
  plain           | "plain"
  joist           | "45x145"
  post            | "90x90-treated"
}

pub data Wood { length: Int, rank: Int, section: Section }

// Returns the wood as ADD and SAVE take it, with plain left unnamed.
pub fn Wood.words(self) -> Text {
  "{@length} {grades[@rank]}" + if @section is :plain { "" } else { " {@section.spelling}" }
}

// A line of a customer's list.
pub data Wanted { count: Few, length: Millimetres, rank: Rank, section: Section }

// What a yard file says. Each section that's in it has a supply for each rank, and one with no
// lengths isn't sold.
pub data Shop { kerf: Blade, shortest_offcut: Millimetres, fee: Cents, supplies: [[Supply; 3]?; 3] }
pub data Supply { per_metre: Cents, lengths: List<Millimetres> }

pub const usual_shop = Shop {
  kerf: 3,
  shortest_offcut: 300,
  fee: 50,
  supplies: [
    [supply(200, [2_400]), supply(320, [3_000, 2_400, 4_800]), supply(545, [2_400])],
    [supply(410, [3_000]), supply(600, [3_600, 4_800]), supply(900, [3_600])],
    [supply(0, []), supply(1_140, [2_400, 3_000]), supply(1_500, [2_000])],
  ],
}

pub const odd_shops: List<Shop> = [
  // Only the blade differs.
  Shop { ..usual_shop, kerf: 6 },
  // The blade takes nothing, and every leftover is saved.
  Shop { ..usual_shop, kerf: 0, shortest_offcut: 1, fee: 0 },
  // The blade often runs off the end of a board.
  Shop { ..usual_shop, kerf: 100, shortest_offcut: 50, supplies: [[supply(1, [400, 650]); 3]; 3] },
  // No leftover is saved, one grade isn't sold, and there's only plain.
  Shop {
    ..usual_shop,
    shortest_offcut: 5_000,
    supplies: [[supply(999, [5_000, 5_000]), supply(0, []), supply(0, [900])], none, none],
  },
  // Boards are so short that exact fits and ties are common.
  Shop { kerf: 1, shortest_offcut: 3, fee: 1, supplies: [[supply(100_500, [12, 7]); 3]; 3] },
  // The blade differs, and plain has left the yard file.
  Shop { ..usual_shop, kerf: 5, supplies: [none, usual_shop.supplies[1], usual_shop.supplies[2]] },
]

fn supply(per_metre: Cents, lengths: [Millimetres]) -> Supply { Supply { per_metre, lengths } }

pub fn money(cents: Int) -> Text { "{cents / 100}.{(cents % 100).zero_pad(2)}" }

pub fn Shop.file(self) -> Text {
  var stock = List<Text>()
  for rank, grade in grades {
    for section in Section.all {
      Supply { per_metre, lengths } = (@supplies[Int(section)] else continue)[rank]
      named = if section is :plain { "" } else { "\"section\": \"{section.spelling}\", " }
      prices = "\"per_metre\": {money(per_metre)}, \"lengths\": {lengths}"
      stock.push("\{{named}\"grade\": \"{grade}\", {prices}}")
    }
  }

  """
    \{
      "kerf": {@kerf},
      "shortest_offcut": {@shortest_offcut},
      "fee_per_piece": {money(@fee)},
      "stock": [{stock.join(", ")}]
    }
    """
}

pub fn Shop.has(self, section: Section) -> Bool {
  @supplies[Int(section)] is not none
    or (section is :plain and @supplies.all(supplies => supplies is none))
}

// Returns the line's price in cents, or none if it isn't sold.
pub fn Shop.price(self, line: Wanted) -> Int? {
  Supply { per_metre, lengths } = (try @supplies[Int(line.section)])[line.rank]
  if lengths.all(length => length < line.length) { return none }
  exact = per_metre * line.length
  line.count * (exact / 1_000 + Int(exact % 1_000 >= 500) + @fee)
}

pub fn Shop.without(self, board: Wood) -> Shop {
  var shop = copy self
  edit supplies = shop.supplies[Int(board.section)] else panic("that section wasn't sold")
  supplies[board.rank].lengths.retain(length => length != board.length)
  shop
}

// Returns the lengths of the full boards in this wood's section and grade.
pub fn Shop.lengths(self, wood: Wood) -> List<Millimetres> {
  (@supplies[Int(wood.section)] else panic("that section wasn't sold"))[wood.rank].lengths
}
