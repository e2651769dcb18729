// The terms that wood is described in. All lengths are whole millimetres.

pub const max_length = 100_000

pub type Length = Int where 1 <= it <= max_length
pub type Span = Int where 0 <= it <= max_length  // An amount of wood, which may be none.
pub type Kerf = Int where 0 <= it <= 100         // The width that the blade removes.

pub table Grade | rank: Int {
  economy       | 1
  standard      | 2
  select        | 3
}

// A cross-section, such as 45x145. Wood of one section is no use for another. Its name is padded
// with zeros, and isn't a Text, so that copying a piece or an offcut allocates nothing. Plain has
// none, so that it takes next to no room in the store.
pub type Section { name: [u8; 32]? }

pub const plain = Section { name: none }  // The section of whatever names none.

pub Section is Shown {
  fn text(self) -> Text {
    if @name is some(name) { Text.from_latin1(name.filter(c => c != 0)) } else { "plain" }
  }
}

pub Section is FromText {
  misfit = "must be 1 to 32 letters, digits and hyphens"

  // A name is read in either case.
  fn read(text: Str) -> Section? {
    name = text.lower_ascii().into_bytes()
    if name == "plain" { return plain }
    if not (1 <= name.size <= 32 and name.all(c => c is 'a'..='z' | '0'..='9' | '-')) {
      return none
    }

    var padded = [u8(0); 32]
    padded[..name.size].copy_from(name)
    Section { name: padded }
  }
}

// What an index knows a section by, since its keys can't be optional.
pub type SectionKey = (Bool, [u8; 32])

pub fn Section.key(self) -> SectionKey { (@name is none, @name else [0; 32]) }

// A piece of a customer's order. Its number tells it from others of the same length.
pub data Piece { number: Size, length: Length, grade: Grade, section: Section = plain }

pub fn Grade.is_at_least(self, other: Grade) -> Bool {
  claim result == (self == other or self is :select or other is :economy)

  @rank >= other.rank
}
