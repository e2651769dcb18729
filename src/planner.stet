// Chooses the board that each piece is cut from. It's greedy, so it may not find the very best
// plan.
import ./board { Board, Cut }
import ./rack { Offcut, OffcutId, Rack }
import ./wood { Grade, Kerf, Piece, Section }
import ./yard { Yard }

pub spec fn times_cut(boards: [Board], piece: Piece) -> Int {
  boards.sum(board => board.times_cut(piece))
}

pub spec fn times_used(boards: [Board], offcut: Offcut) -> Int {
  boards.count(board => board.as_offcut() == offcut)
}

pub spec fn times_id_used(boards: [Board], id: OffcutId) -> Int {
  boards.count(board => board.source == :offcut(id))
}

pub spec fn sells_all(yard: Yard, pieces: [Piece]) -> Bool {
  every piece in pieces { yard.sells(piece.length, piece.grade, piece.section) }
}

// The board allows for this yard's blade, and if it's a full one, the yard has such boards.
pub spec fn suits(yard: Yard, board: Board) -> Bool {
  board.kerf == yard.kerf
    and (board.source is not :full or yard.stocks(board.length, board.grade, board.section))
}

spec fn is_one_section(pieces: [Piece], offcuts: [Offcut]) -> Bool {
  every piece in pieces {
    every offcut in offcuts { offcut.section == piece.section }
  }
}

// Returns the boards in the order to cut them in. Each section is planned alone, and they come in
// the order of their first pieces. A plan's own pieces are in that order, so a replan keeps it.
pub fn plan(pieces: [Piece], rack: Rack, yard: Yard) -> List<Board> {
  proved require sells_all(yard, pieces)

  // A plan is always found. That this can't panic is claimed in always_ends.stet.
  claim terminates

  // The plan has exactly the pieces that were asked for.
  claim every piece: Piece { times_cut(result, piece) == pieces.count_of(piece) }

  // It uses only offcuts that are on the rack, and none of them twice.
  claim every offcut: Offcut { times_used(result, offcut) <= Int(rack.holds(offcut)) }

  claim every board in result { suits(yard, board) and not board.cuts.is_empty() }

  var boards = List<Board>()
  sections = sections_of(pieces)
  for done, section in sections {
    invariant every piece: Piece {
      times_cut(boards, piece)
        == if sections[..done].has(piece.section) { pieces.count_of(piece) } else { 0 }
    }

    invariant every offcut: Offcut {
      times_used(boards, offcut) <= Int(rack.holds(offcut) and sections[..done].has(offcut.section))
    }

    prove not sections[..done].has(section)
    own = pieces.filter(piece => piece.section == section)
    boards.append(plan_section(own, rack.offcuts(section), yard))
  }

  boards
}

// Returns the pieces' sections, each once, in the order of their first pieces.
pub fn sections_of(pieces: [Piece]) -> List<Section> {
  claim every section: Section {
    result.count_of(section) == Int(pieces.any(piece => piece.section == section))
  }

  var sections = List<Section>()
  for piece in pieces {
    if not sections.has(piece.section) { sections.push(piece.section) }
  }

  sections
}

// Returns the pieces of these boards, but for the `cuts_made` that have been cut from the first.
pub fn pieces_to_cut(boards: [Board], cuts_made: Size) -> List<Piece> {
  proved require not boards.is_empty() and cuts_made <= boards[0].cuts.size
  claim every piece: Piece {
    result.count_of(piece)
      == times_cut(boards, piece) - boards[0].cuts[..cuts_made].count(cut => cut.piece == piece)
  }

  claim every piece in result {
    any board in boards {
      any cut in board.cuts { cut.piece == piece }
    }
  }

  var pieces = List<Piece>()
  add_pieces(edit pieces, boards[0].cuts[cuts_made..])
  for later in boards[1..] { add_pieces(edit pieces, later.cuts) }

  pieces
}

pub fn add_pieces(edit pieces: List<Piece>, cuts: [Cut]) {
  claim every piece: Piece {
    pieces.count_of(piece) == (old pieces).count_of(piece) + cuts.count(cut => cut.piece == piece)
  }

  for cut in cuts { pieces.push(cut.piece) }
}

// Plans the pieces of one section. Offcuts are used before any full board.
fn plan_section(pieces: [Piece], offcuts: [Offcut], yard: Yard) -> List<Board> {
  proved require sells_all(yard, pieces)
  proved require is_one_section(pieces, offcuts)

  claim never panics
  claim terminates

  claim every piece: Piece { times_cut(result, piece) == pieces.count_of(piece) }
  claim every offcut: Offcut { times_used(result, offcut) <= offcuts.count_of(offcut) }
  claim every board in result { suits(yard, board) and not board.cuts.is_empty() }

  // The pieces that are hardest to place go first.
  var waiting = pieces.sorted_by(piece => (-piece.grade.rank, -piece.length))
  var boards = fill_offcuts(edit waiting, offcuts, yard.kerf)
  while not waiting.is_empty() {
    decreases waiting.size
    invariant every piece: Piece {
      times_cut(boards, piece) + waiting.count_of(piece) == pieces.count_of(piece)
    }

    var board = best_full_board(waiting, yard)
    fill(edit board, edit waiting)
    boards.push(board)
  }

  boards
}

// Places the waiting pieces that fit on an offcut, and leaves the rest waiting.
fn fill_offcuts(edit waiting: List<Piece>, offcuts: [Offcut], kerf: Kerf) -> List<Board> {
  proved require is_one_section(waiting, offcuts)
  claim every piece: Piece {
    times_cut(result, piece) + waiting.count_of(piece) == (old waiting).count_of(piece)
  }

  claim every offcut: Offcut { times_used(result, offcut) <= offcuts.count_of(offcut) }
  claim every board in result {
    board.source is :offcut(_) and board.kerf == kerf and not board.cuts.is_empty()
  }

  var unused = offcuts.sorted_by(offcut => (offcut.grade.rank, offcut.length))
  var boards = List<Board>(), next = 0
  while next < waiting.size {
    decreases unused.size + waiting.size - next
    invariant every piece in waiting { (old waiting).has(piece) }
    invariant every offcut in unused { offcuts.has(offcut) }
    invariant every offcut: Offcut {
      times_used(boards, offcut) + unused.count_of(offcut) == offcuts.count_of(offcut)
    }

    found = find_offcut(unused, waiting[next]) else {
      next += 1
      continue
    }

    // The pieces before `next` fit no offcut, so this leaves them where they are.
    prove unused[found].section == waiting[next].section
    var board = Board.of_offcut(unused.remove(found), kerf)
    fill(edit board, edit waiting)
    boards.push(board)
  }

  boards
}

// Finds the lowest grade that has an offcut for the piece, and the shortest such offcut in it.
// `offcuts` is sorted by grade and then by length.
fn find_offcut(offcuts: [Offcut], piece: Piece) -> Size? {
  claim if result is some(at) {
    at < offcuts.size
      and offcuts[at].grade.is_at_least(piece.grade)
      and offcuts[at].length >= piece.length
  }

  for grade in Grade.all {
    if not grade.is_at_least(piece.grade) { continue }
    at = offcuts.partition_point(one => (one.grade.rank, one.length) < (grade.rank, piece.length))
    if offcuts.get(at) is some(offcut) and offcut.grade == grade and offcut.length >= piece.length {
      return at
    }
  }

  none
}

// Returns an empty full board that can take the first piece, in the length that leaves the smallest
// share of itself over. Lower grades don't count, or good wood would be opened for their sake.
fn best_full_board(waiting: [Piece], yard: Yard) -> Board {
  proved require not waiting.is_empty()
    and yard.sells(waiting[0].length, waiting[0].grade, waiting[0].section)
  claim result.source is :full and suits(yard, result) and result.cuts.is_empty()
  claim result.has_room_for(waiting[0])

  first = waiting[0]
  stock = yard.stock_for(first.length, first.grade, first.section)
    else panic("the yard sells every piece")
  same_grade = waiting.filter(piece => piece.grade == first.grade)
  long_enough = stock.lengths.filter(length => length >= first.length)
  length = long_enough.min_by(length => {
    (share_left_over(Board.full(first.grade, length, first.section, yard.kerf), same_grade), length)
  }) else panic("the stock has a board that's long enough")

  Board.full(first.grade, length, first.section, yard.kerf)
}

fn share_left_over(take board: Board, pieces: [Piece]) -> F64 {
  for piece in pieces {
    if board.has_room_for(piece) { board.add(piece) }
  }

  F64(board.leftover) / F64(board.length)
}

// Moves each waiting piece that still fits onto the board.
fn fill(edit board: Board, edit waiting: List<Piece>) {
  claim board.is_same_wood(old board)
  claim waiting.size <= old waiting.size
  claim if (old waiting).any(piece => (old board).has_room_for(piece)) {
    not board.cuts.is_empty() and waiting.size < old waiting.size
  }

  claim every piece: Piece {
    board.times_cut(piece) + waiting.count_of(piece)
      == (old board).times_cut(piece) + (old waiting).count_of(piece)
  }

  var others = List<Piece>()
  for at, piece in waiting {
    invariant if others.size == at {
      board == old board and every skipped in waiting[..at] { not board.has_room_for(skipped) }
    } else {
      not board.cuts.is_empty()
    }

    if board.has_room_for(piece) { board.add(piece) } else { others.push(piece) }
  }

  waiting = others
}
