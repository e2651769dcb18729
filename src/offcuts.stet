// Moves offcuts between the rack and a job: into its plan, back out of it, and from the saw to the
// rack.
import server/store
import ./board { Board }
import ./planner
import ./rack { Offcut, OffcutId, Rack }
import ./wood { Piece, Span }
import ./yard { Yard }

// A board that has left the saw. It has just the cuts that were made.
pub type UsedBoard {
  pub readonly board: Board,
  pub readonly saved: List<Offcut>,
  pub readonly scrap: Span,
}
  // What was left of it went to the rack or the bin, to the millimetre.
  claim @saved.sum(offcut => offcut.length) + @scrap == @board.leftover

  // An offcut isn't passed off as better wood than it came from.
  claim every offcut in @saved { offcut.grade == @board.grade }

  // Nor as wood of another section.
  claim every offcut in @saved { offcut.section == @board.section }

pub UsedBoard is store.Row

// Its offcuts are exactly the sound lengths that are long enough.
pub spec fn UsedBoard.saves(self, sound: [Span], yard: Yard) -> Bool {
  @saved.map(offcut => Span(offcut.length))
    == sound.filter(length => length >= yard.shortest_offcut)
}

pub fn offcuts_in(boards: [Board]) -> List<Offcut> {
  claim every offcut: Offcut {
    result.count_of(offcut) == planner.times_used(boards, offcut)
  }

  claim every id: OffcutId {
    result.count(offcut => offcut.id == id) == planner.times_id_used(boards, id)
  }

  boards.filter_map(board => board.as_offcut())
}

// Gives up a plan's boards. If the first was begun, it's put away with all the rest of it as one
// sound length. The others are still whole.
pub fn free_wood(
  plan: [Board],
  cuts_made: Size,
  yard: Yard,
  edit used: List<UsedBoard>,
  edit rack: Rack,
) {
  first_whole_board = if cuts_made == 0 { 0 } else { 1 }
  give_back(plan[first_whole_board..], edit rack)
  if cuts_made > 0 {
    board = plan[0].stopped_after(cuts_made)
    used.push(put_away(board, [board.leftover], yard, edit rack))
  }
}

// Returns the offcuts among these whole boards to the rack.
pub fn give_back(boards: [Board], edit rack: Rack) {
  claim rack.ids_given == old rack.ids_given
  claim every offcut: Offcut {
    Int(rack.holds(offcut)) == Int((old rack).holds(offcut)) + planner.times_used(boards, offcut)
  }

  claim every id: OffcutId {
    rack.places_left(id) == (old rack).places_left(id) - planner.times_id_used(boards, id)
  }

  offcuts = offcuts_in(boards)
  for done, offcut in offcuts {
    invariant every id: OffcutId {
      rack.places_left(id)
        == (old rack).places_left(id) - offcuts[..done].count(one => one.id == id)
    }

    invariant every other: Offcut {
      Int(rack.holds(other)) == Int((old rack).holds(other)) + offcuts[..done].count_of(other)
    }

    rack.put_back(offcut)
  }
}

// Plans the pieces, and takes the offcuts that the plan uses off the rack.
pub fn plan_and_take(pieces: [Piece], yard: Yard, edit rack: Rack) -> List<Board> {
  proved require planner.sells_all(yard, pieces)
  claim every piece: Piece { planner.times_cut(result, piece) == pieces.count_of(piece) }
  claim every board in result { planner.suits(yard, board) and not board.cuts.is_empty() }
  claim every board in result {
    every cut in board.cuts { pieces.has(cut.piece) }
  }

  claim rack.ids_given == old rack.ids_given
  claim every offcut: Offcut {
    Int(rack.holds(offcut)) + planner.times_used(result, offcut) == Int((old rack).holds(offcut))
  }

  claim every id: OffcutId {
    rack.places_left(id) == (old rack).places_left(id) + planner.times_id_used(result, id)
  }

  boards = planner.plan(pieces, rack, yard)
  offcuts = offcuts_in(boards)
  for done, offcut in offcuts {
    invariant every id: OffcutId {
      rack.places_left(id)
        == (old rack).places_left(id) + offcuts[..done].count(one => one.id == id)
    }

    invariant every other: Offcut {
      Int(rack.holds(other)) + offcuts[..done].count_of(other) == Int((old rack).holds(other))
    }

    // allow(slow-guard): it's one lookup for each offcut.
    rack.hand_out(offcut)
  }

  boards
}

// Saves the sound parts of a board's leftover that are long enough. The rest is scrap.
pub fn put_away(take board: Board, sound: [Span], yard: Yard, edit rack: Rack) -> UsedBoard {
  proved require sound.sum() <= board.leftover
  claim result.board == board and result.saves(sound, yard)

  // They get the next ids, and go on the rack.
  claim rack.ids_given == old rack.ids_given + result.saved.size
  claim every at, offcut in result.saved { Int(offcut.id) == old rack.ids_given + at + 1 }
  claim every offcut: Offcut {
    Int(rack.holds(offcut)) == Int((old rack).holds(offcut)) + result.saved.count_of(offcut)
  }

  claim every id: OffcutId { rack.places_left(id) == (old rack).places_left(id) }

  var saved = List<Offcut>()
  for at, length in sound {
    invariant saved.size <= at and saved.sum(offcut => offcut.length) <= sound[..at].sum()
    invariant rack.ids_given == old rack.ids_given + saved.size
    invariant every id: OffcutId { rack.places_left(id) == (old rack).places_left(id) }

    if yard.is_worth_saving(length) { saved.push(rack.save(board.grade, length, board.section)) }
  }

  scrap = board.leftover - saved.sum(offcut => offcut.length)
  UsedBoard { board, saved, scrap }
}
