// A customer's list of pieces, as the counter enters it.
import ./refusal { Refusal }
import ./wood { Grade, Length, Piece, Section }
import ./yard { Money, Yard }

pub const max_pieces = 1_000

pub type Count = Int where 1 <= it <= max_pieces

pub data Line { count: Count, length: Length, grade: Grade, section: Section, price: Money }

pub type Order {
  pub readonly yard: Yard,  // The one that prices the list, and that its job is planned for.
  pub readonly lines: List<Line> = [],
  pub readonly is_quoted: Bool = false,
}
  claim @lines.sum(line => line.count) <= max_pieces
  claim not (@is_quoted and @lines.is_empty())

  // The yard sells each line's piece, and the line costs its count times the price of one.
  claim every line in @lines {
    @yard.sells(line.length, line.grade, line.section)
      and line.price.units
        == line.count * cents_for_one(@yard, line.length, line.grade, line.section)
  }

  claim every method { @yard == old @yard }

  // A quote stands only until the list changes.
  claim every method {
    if @is_quoted { @lines == old @lines }
  }

pub fn Order.new(yard: Yard) -> Order { Order { yard } }

pub fn Order.add(edit self, count: Count, length: Length, grade: Grade, section: Section) -> Line {
  claim succeeds
    == (@yard.sells(length, grade, section)
      and (old @lines).sum(line => line.count) + count <= max_pieces)
  claim if succeeds {
    result.count == count
      and result.length == length
      and result.grade == grade
      and result.section == section
  }

  claim @lines == if succeeds { old @lines + [result] } else { old @lines }

  if not @yard.has_section(section) { fail Refusal.section }
  each_price = @yard.price_of(length, grade, section) else fail Refusal.not_sold
  if @lines.sum(line => line.count) + count > max_pieces { fail Refusal.too_many }
  line = Line { count, length, grade, section, price: each_price * count }
  @lines.push(line)
  @is_quoted = false
  line
}

// Lines count from 1, and the later ones move up.
pub fn Order.remove(edit self, number: Int) {
  claim succeeds == (1 <= number <= old @lines.size)
  claim @lines == if succeeds { (old @lines).without(number - 1) } else { old @lines }

  if not (1 <= number <= @lines.size) { fail Refusal.no_line }
  _ = @lines.remove(number - 1)
  @is_quoted = false
}

pub fn Order.clear(edit self) {
  claim @lines.is_empty()

  @lines.clear()
  @is_quoted = false
}

pub fn Order.mark_quoted(edit self) {
  claim succeeds == not @lines.is_empty()
  claim if succeeds { @is_quoted } else { identical(self, old self) }

  if @lines.is_empty() { fail Refusal.empty }
  @is_quoted = true
}

pub fn Order.total(self) -> Money {
  claim result.units == @lines.sum(line => line.price.units)

  @lines.sum(line => line.price)
}

// Numbers the pieces from 1, in the order of the lines.
pub fn Order.pieces(self) -> List<Piece> {
  claim every at, piece in result { piece.number == at + 1 }

  // There are as many pieces of each length, grade and section as the customer asked for.
  claim every length: Length, grade: Grade, section: Section {
    made(result, length, grade, section) == wanted(@lines, length, grade, section)
  }

  claim every piece in result { @yard.sells(piece.length, piece.grade, piece.section) }

  // The customer pays for these pieces, each once, and for nothing else.
  claim cents_for_all(@yard, result) == @lines.sum(line => line.price.units)

  var pieces = List<Piece>()
  for done, line in @lines {
    invariant cents_for_all(@yard, pieces) == @lines[..done].sum(one => one.price.units)

    for added in 0..line.count {
      invariant cents_for_all(@yard, pieces)
        == @lines[..done].sum(one => one.price.units)
          + added * cents_for_one(@yard, line.length, line.grade, line.section)
      invariant every length: Length, grade: Grade, section: Section {
        made(pieces, length, grade, section)
          == wanted(@lines[..done], length, grade, section)
            + if line.length == length and line.grade == grade and line.section == section {
              added
            } else {
              0
            }
      }

      pieces.push(Piece {
        number: pieces.size + 1,
        length: line.length,
        grade: line.grade,
        section: line.section,
      })
    }
  }

  pieces
}

spec fn cents_for_one(yard: Yard, length: Length, grade: Grade, section: Section) -> Int {
  yard.price_of(length, grade, section)?.units else 0
}

spec fn cents_for_all(yard: Yard, pieces: [Piece]) -> Int {
  pieces.sum(piece => cents_for_one(yard, piece.length, piece.grade, piece.section))
}

spec fn made(pieces: [Piece], length: Length, grade: Grade, section: Section) -> Int {
  pieces.count(
    piece => piece.length == length and piece.grade == grade and piece.section == section
  )
}

spec fn wanted(lines: [Line], length: Length, grade: Grade, section: Section) -> Int {
  lines.sum(line => if line.length == length and line.grade == grade and line.section == section {
    line.count
  } else {
    0
  })
}
