// The yard's blade, standard boards and prices, which its owner writes in a JSON file.
import json { Json }
import ./wood { Grade, Kerf, Length, Piece, plain, Section, Span }

pub type Money = Decimal(2)
pub type Rate = Money where 0 <= it <= 1_000_000

// The full boards of one grade in one section.
pub data Stock { grade: Grade, per_metre: Rate, lengths: List<Length>, section: Section = plain }

pub data Yard {
  kerf: Kerf,
  shortest_offcut: Length,  // A shorter leftover is scrap.
  fee_per_piece: Rate,
  stock: List<Stock>,
} where has_distinct_grades(stock), "lists a grade twice in one section"

pub Yard is Json

fn has_distinct_grades(stock: [Stock]) -> Bool {
  stock.all(
    one => stock.count(other => other.grade == one.grade and other.section == one.section) == 1
  )
}

// A yard with no stock names no section, so it has plain alone.
pub fn Yard.has_section(self, section: Section) -> Bool {
  if @stock.is_empty() { section == plain } else { @stock.any(stock => stock.section == section) }
}

// Returns the yard without the stock of any other section.
pub fn Yard.only(self, sections: [Section]) -> Yard {
  claim result.kerf == @kerf and result.shortest_offcut == @shortest_offcut
  claim every stock: Stock {
    result.stock.has(stock) == (@stock.has(stock) and sections.has(stock.section))
  }

  Yard {
    kerf: @kerf,
    shortest_offcut: @shortest_offcut,
    fee_per_piece: @fee_per_piece,
    stock: @stock.filter(stock => sections.has(stock.section)),
  }
}

// Returns the yard without its full boards of this length, grade and section.
pub fn Yard.without(self, length: Length, grade: Grade, section: Section) -> Yard {
  claim result.kerf == @kerf and result.is_reduced_from(self)
  claim result.lacks_just(self, length, grade, section)
  claim every piece: Piece {
    result.sells(piece.length, piece.grade, piece.section)
      == if piece.grade == grade and piece.section == section {
        @has_another_board_for(piece, length)
      } else {
        @sells(piece.length, piece.grade, piece.section)
      }
  }

  stock = @stock.map(one => if one.grade == grade and one.section == section {
    Stock { ..one, lengths: one.lengths.filter(full => full != length) }
  } else {
    one
  })

  Yard { ..self, stock }
}

// A piece is sold if a full board of its own grade and section is long enough. The yard sells no
// other piece, even if an offcut would do, since it couldn't replace one that split.
pub spec fn Yard.sells(self, length: Length, grade: Grade, section: Section) -> Bool {
  any stock in @stock {
    stock.grade == grade
      and stock.section == section
      and any full in stock.lengths { full >= length }
  }
}

// The piece fits a full board of its own grade and section that isn't of the `missing` length.
pub spec fn Yard.has_another_board_for(self, piece: Piece, missing: Length) -> Bool {
  any stock in @stock {
    stock.grade == piece.grade
      and stock.section == piece.section
      and any full in stock.lengths { full != missing and full >= piece.length }
  }
}

pub spec fn Yard.stocks(self, length: Length, grade: Grade, section: Section) -> Bool {
  any stock in @stock {
    stock.grade == grade and stock.section == section and stock.lengths.has(length)
  }
}

// It's the `earlier` yard, but for its blade and any lengths that it has lost.
pub spec fn Yard.is_reduced_from(self, earlier: Yard) -> Bool {
  @shortest_offcut == earlier.shortest_offcut
    and @fee_per_piece == earlier.fee_per_piece
    and @stock.size == earlier.stock.size
    and every at, stock in @stock {
      was = earlier.stock[at]
      stock == Stock { ..was, lengths: stock.lengths }
        and every length in stock.lengths { was.lengths.has(length) }
    }
}

// It has exactly the full boards of the `earlier` yard, but for these.
pub spec fn Yard.lacks_just(
  self,
  earlier: Yard,
  length: Length,
  grade: Grade,
  section: Section,
) -> Bool {
  every its_length: Length, its_grade: Grade, its_section: Section {
    @stocks(its_length, its_grade, its_section)
      == (earlier.stocks(its_length, its_grade, its_section)
        and not (its_length == length and its_grade == grade and its_section == section))
  }
}

// Returns the full boards of the piece's grade and section, if one of them is long enough for it.
pub fn Yard.stock_for(self, length: Length, grade: Grade, section: Section) -> read Stock? {
  @stock.first_where(
    stock => stock.grade == grade
      and stock.section == section
      and stock.lengths.any(full => full >= length)
  )
}

// Returns none if the yard doesn't sell such a piece.
pub fn Yard.price_of(self, length: Length, grade: Grade, section: Section) -> Money? {
  claim (result is not none) == @sells(length, grade, section)

  // Rounding moves the price by no more than half a cent.
  claim if result is some(price) {
    any stock in @stock {
      stock.grade == grade
        and stock.section == section
        and -500
          < (price.units - @fee_per_piece.units) * 1_000 - stock.per_metre.units * length
          <= 500
    }
  }

  stock = try @stock_for(length, grade, section)
  millicents = stock.per_metre.units * length
  Money.units((millicents + 500) / 1_000) + @fee_per_piece
}

pub fn Yard.is_worth_saving(self, leftover: Span) -> Bool { leftover >= @shortest_offcut }
