// The terms that wood is described in. All lengths are whole millimetres.

pub const max_length = 100_000

pub type Length = Int where 1 <= it <= max_length
pub type Span = Int where 0 <= it <= max_length  // An amount of wood, which may be none.
pub type Kerf = Int where 0 <= it <= 100         // The width that the blade removes.

pub table Grade | rank: Int {
  economy       | 1
  standard      | 2
  select        | 3
}

// A cross-section, such as 45x145. Wood of one section is no use for another. Its name is padded
// with zeros, and isn't a Text, so that copying a piece or an offcut allocates nothing.
pub type Section { pub readonly name: SectionName }

pub type SectionName = [u8; 32]

// The section of whatever names none.
pub const plain = Section.read("plain") else panic("that's a good name")

pub Section is Shown {
  fn text(self) -> Text { Text.from_latin1(@name.filter(c => c != 0)) }
}

pub Section is FromText {
  misfit = "must be 1 to 32 letters, digits and hyphens"

  // A name is read in either case.
  fn read(text: Str) -> Section? {
    name = text.lower_ascii().into_bytes()
    if not (1 <= name.size <= 32 and name.all(c => c is 'a'..='z' | '0'..='9' | '-')) {
      return none
    }

    var padded = [u8(0); 32]
    padded[..name.size].copy_from(name)
    Section { name: padded }
  }
}

// A piece of a customer's order. Its number tells it from others of the same length.
pub data Piece { number: Size, length: Length, grade: Grade, section: Section = plain }

pub fn Grade.is_at_least(self, other: Grade) -> Bool {
  claim result == (self == other or self is :select or other is :economy)

  @rank >= other.rank
}
