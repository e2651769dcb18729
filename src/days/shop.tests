// The model's own idea of wood, yard files and prices, which shares no code with the server's.

pub const grades: List<Text> = ["economy", "standard", "select"]

pub type Millimetres = Int where 1 <= it <= 5_000
pub type Blade = Int where 0 <= it <= 100
pub type Cents = Int where 0 <= it <= 100_000_000
pub type Few = Int where 1 <= it <= 3
pub type Rank = Int where 0 <= it <= 2  // A place in `grades`.

pub table Section | spelling: Str {
  plain           | "plain"
  joist           | "45x145"
  post            | "90x90-treated"
}

pub data Wood { length: Int, rank: Int, section: Section }

// Returns the wood as ADD and SAVE take it, with plain left unnamed.
pub fn Wood.words(self) -> Text {
  "{@length} {grades[@rank]}" + if @section is :plain { "" } else { " {@section.spelling}" }
}

// A line of a customer's list.
pub data Wanted { count: Few, length: Millimetres, rank: Rank, section: Section }

// What a yard file says. Each section that's in it has a supply for each rank, and one with no
// lengths isn't sold.
pub data Shop { kerf: Blade, shortest_offcut: Millimetres, fee: Cents, supplies: [[Supply; 3]?; 3] }
pub data Supply { per_metre: Cents, lengths: List<Millimetres> }

pub fn money(cents: Int) -> Text { "{cents / 100}.{(cents % 100).zero_pad(2)}" }

pub fn Shop.file(self) -> Text {
  var stock = List<Text>()
  for rank, grade in grades {
    for section in Section.all {
      Supply { per_metre, lengths } = (@supplies[Int(section)] else continue)[rank]
      named = if section is :plain { "" } else { "\"section\": \"{section.spelling}\", " }
      prices = "\"per_metre\": {money(per_metre)}, \"lengths\": {lengths}"
      stock.push("\{{named}\"grade\": \"{grade}\", {prices}}")
    }
  }

  """
    \{
      "kerf": {@kerf},
      "shortest_offcut": {@shortest_offcut},
      "fee_per_piece": {money(@fee)},
      "stock": [{stock.join(", ")}]
    }
    """
}

pub fn Shop.has(self, section: Section) -> Bool {
  @supplies[Int(section)] is not none
    or (section is :plain and @supplies.all(supplies => supplies is none))
}

// Returns the line's price in cents, or none if it isn't sold.
pub fn Shop.price(self, line: Wanted) -> Int? {
  Supply { per_metre, lengths } = (try @supplies[Int(line.section)])[line.rank]
  if lengths.all(length => length < line.length) { return none }
  exact = per_metre * line.length
  line.count * (exact / 1_000 + Int(exact % 1_000 >= 500) + @fee)
}

pub fn Shop.without(self, board: Wood) -> Shop {
  var shop = copy self
  edit supplies = shop.supplies[Int(board.section)] else panic("that section wasn't sold")
  supplies[board.rank].lengths.retain(length => length != board.length)
  shop
}

// Returns the lengths of the full boards in this wood's section and grade.
pub fn Shop.lengths(self, wood: Wood) -> List<Millimetres> {
  (@supplies[Int(wood.section)] else panic("that section wasn't sold"))[wood.rank].lengths
}
