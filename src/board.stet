// One board, and the pieces that are laid out on it. Other modules can't write its fields, so its
// claims hold for every plan, however that was made.
import server/store
import ./rack { Offcut, OffcutId }
import ./wood { Grade, Kerf, Length, Piece, plain, Section, Span }

pub type Source = full | offcut(OffcutId)

// `loss` is the wood that the blade removes after the piece.
pub data Cut { piece: Piece, loss: Kerf }

pub type Board {
  pub readonly source: Source,
  pub readonly grade: Grade,
  pub readonly length: Length,
  pub readonly kerf: Kerf,
  pub readonly cuts: List<Cut> = [],
  pub readonly leftover: Span,
  pub readonly section: Section = plain,
}
  // Pieces, blade losses and the leftover add up to the board's length exactly.
  claim @cuts.sum(cut => cut.piece.length + cut.loss) + @leftover == @length

  // No piece comes from a lower grade than was ordered.
  claim every cut in @cuts { @grade.is_at_least(cut.piece.grade) }

  // Nor from another section.
  claim every cut in @cuts { cut.piece.section == @section }

  // No piece comes out short. Each cut allows for the whole blade, unless that runs off the end.
  claim every at, cut in @cuts {
    cut.loss == @kerf or (cut.loss < @kerf and at == @cuts.size - 1 and @leftover == 0)
  }

pub Board is store.Row

pub fn Board.full(grade: Grade, length: Length, section: Section, kerf: Kerf) -> Board {
  Board { source: :full, grade, length, kerf, leftover: length, section }
}

pub fn Board.of_offcut(offcut: Offcut, kerf: Kerf) -> Board {
  // The board is that offcut's wood, and would go back to the rack as the same offcut.
  claim result.grade == offcut.grade and result.length == offcut.length
  claim result.section == offcut.section
  claim result.source == :offcut(offcut.id) and result.as_offcut() == offcut

  Offcut { id, grade, length, section } = offcut
  Board { source: :offcut(id), grade, length, kerf, leftover: length, section }
}

// Returns the offcut that this board was on the rack, or none for a full board.
pub fn Board.as_offcut(self) -> Offcut? {
  :offcut(id) = @source else return none
  Offcut { id, grade: @grade, length: @length, section: @section }
}

pub fn Board.has_room_for(self, piece: Piece) -> Bool {
  @grade.is_at_least(piece.grade) and piece.length <= @leftover and piece.section == @section
}

pub fn Board.add(edit self, piece: Piece) {
  proved require @has_room_for(piece)

  loss = min(@kerf, @leftover - piece.length)
  @cuts.push(Cut { piece, loss })
  @leftover -= piece.length + loss
}

// Returns the length that's still in one piece once the first `count` cuts have been made.
pub fn Board.remaining_after(self, count: Size) -> Int {
  require count <= @cuts.size
  claim never panics
  claim result == @cuts[count..].sum(cut => cut.piece.length + cut.loss) + @leftover

  @length - @cuts[..count].sum(cut => cut.piece.length + cut.loss)
}

// Returns the board without its later cuts, whose wood goes back to the leftover.
pub fn Board.stopped_after(self, count: Size) -> Board {
  require count < @cuts.size
  claim result.is_same_wood(self)
  claim result.cuts == @cuts[..count] and result.leftover == @remaining_after(count)

  Board { ..self, cuts: @cuts[..count], leftover: @remaining_after(count) }
}

pub fn Board.blade_loss(self) -> Int { @cuts.sum(cut => cut.loss) }

// The two are one board, whatever is laid out on it.
pub spec fn Board.is_same_wood(self, other: Board) -> Bool {
  @source == other.source
    and @grade == other.grade
    and @length == other.length
    and @kerf == other.kerf
    and @section == other.section
}

pub spec fn Board.times_cut(self, piece: Piece) -> Int { @cuts.count(cut => cut.piece == piece) }
