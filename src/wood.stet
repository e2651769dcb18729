// The terms that wood is described in. All lengths are whole millimetres.

pub const max_length = 100_000

pub type Length = Int where 1 <= it <= max_length
pub type Span = Int where 0 <= it <= max_length  // An amount of wood, which may be none.
pub type Kerf = Int where 0 <= it <= 100         // The width that the blade removes.

pub table Grade | rank: Int {
  economy       | 1
  standard      | 2
  select        | 3
}

// A piece of a customer's order. Its number tells it from others of the same length.
pub data Piece { number: Size, length: Length, grade: Grade }

pub fn Grade.is_at_least(self, other: Grade) -> Bool {
  claim result == (self == other or self is :select or other is :economy)

  @rank >= other.rank
}
