// A customer's list of pieces, as the counter enters it.
import ./refusal { Refusal }
import ./wood { Grade, Length, Piece }
import ./yard { Money, Yard }

pub const max_pieces = 1_000

pub type Count = Int where 1 <= it <= max_pieces

pub data Line { count: Count, length: Length, grade: Grade, price: Money }

pub type Order { pub readonly lines: List<Line> = [], pub readonly is_quoted: Bool = false }
  claim @lines.sum(line => line.count) <= max_pieces

  // A quote stands only until the list changes.
  claim every method {
    if @is_quoted { @lines == old @lines }
  }

pub fn Order.new() -> Order { Order {} }

pub fn Order.add(edit self, count: Count, length: Length, grade: Grade, yard: Yard) -> Line {
  each_price = yard.price_of(Piece { number: 1, length, grade }) else fail Refusal.not_sold
  if @lines.sum(line => line.count) + count > max_pieces { fail Refusal.too_many }
  line = Line { count, length, grade, price: each_price * count }
  @lines.push(line)
  @is_quoted = false
  line
}

// Lines count from 1, and the later ones move up.
pub fn Order.remove(edit self, number: Int) {
  if not (1 <= number <= @lines.size) { fail Refusal.no_line }
  _ = @lines.remove(number - 1)
  @is_quoted = false
}

pub fn Order.mark_quoted(edit self) {
  if @lines.is_empty() { fail Refusal.empty }
  @is_quoted = true
}

pub fn Order.total(self) -> Money { @lines.sum(line => line.price) }

// Numbers the pieces from 1, in the order of the lines.
pub fn Order.pieces(self) -> List<Piece> {
  claim every at, piece in result { piece.number == at + 1 }

  // There are as many pieces of each length and grade as the customer asked for.
  claim every length: Length, grade: Grade {
    made(result, length, grade) == wanted(@lines, length, grade)
  }

  var pieces = List<Piece>()
  for done, line in @lines {
    for added in 0..line.count {
      invariant every length: Length, grade: Grade {
        made(pieces, length, grade)
          == wanted(@lines[..done], length, grade)
            + if line.length == length and line.grade == grade { added } else { 0 }
      }

      pieces.push(Piece { number: pieces.size + 1, length: line.length, grade: line.grade })
    }
  }

  pieces
}

spec fn made(pieces: [Piece], length: Length, grade: Grade) -> Int {
  pieces.count(piece => piece.length == length and piece.grade == grade)
}

spec fn wanted(lines: [Line], length: Length, grade: Grade) -> Int {
  lines.sum(line => if line.length == length and line.grade == grade { line.count } else { 0 })
}
