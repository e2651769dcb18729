// Plans one section of a job again, once the board on the saw has split or turned out not to be
// there.
import ./board { Board }
import ./offcuts
import ./planner
import ./rack { Offcut, OffcutId, Rack }
import ./wood { Piece, Section }
import ./yard { Yard }

pub spec fn other_boards(boards: [Board], section: Section) -> List<Board> {
  boards.filter(board => board.section != section)
}

pub spec fn sells_pieces(yard: Yard, board: Board) -> Bool {
  every cut in board.cuts {
    yard.sells(cut.piece.length, cut.piece.grade, cut.piece.section)
  }
}

// Returns whether the yard sells each of the plan's pieces in this section.
pub fn sells_section(yard: Yard, plan: [Board], section: Section) -> Bool {
  claim result == every board in plan { board.section != section or sells_pieces(yard, board) }

  plan.all(
    board => board.section != section or board.cuts.all(cut => {
      yard.stock_for(cut.piece.length, cut.piece.grade, cut.piece.section) is not none
    })
  )
}

// Drops the plan's first board, from which `cuts_made` pieces have been cut, and plans the
// unfinished pieces of its section again. That section's other offcuts go back to the rack first.
// It's inline for the proof in always_ends.stet.
pub inline fn replan_section(edit plan: List<Board>, cuts_made: Size, yard: Yard, edit rack: Rack) {
  proved require not plan.is_empty() and cuts_made < plan[0].cuts.size
  proved require every board in plan { sells_pieces(yard, board) and not board.cuts.is_empty() }
  proved require every board in plan {
    board.section == plan[0].section or planner.suits(yard, board)
  }

  spec dropped = (old plan)[0]

  // It's now a plan for this yard, with just the pieces that were unfinished.
  claim not plan.is_empty()
  claim every board in plan {
    sells_pieces(yard, board) and not board.cuts.is_empty() and planner.suits(yard, board)
  }

  claim every piece: Piece {
    planner.times_cut(plan, piece)
      == planner.times_cut(old plan, piece)
        - dropped.cuts[..cuts_made].count(cut => cut.piece == piece)
  }

  // Each offcut but the dropped one is still in the plan or on the rack.
  claim rack.ids_given == old rack.ids_given
  claim every offcut: Offcut {
    Int(rack.holds(offcut)) + planner.times_used(plan, offcut)
      == Int((old rack).holds(offcut)) + planner.times_used((old plan)[1..], offcut)
  }

  claim every id: OffcutId {
    rack.places_left(id) - planner.times_id_used(plan, id)
      == (old rack).places_left(id) - planner.times_id_used((old plan)[1..], id)
  }

  // The other sections' boards and offcuts are where they were.
  claim other_boards(plan, dropped.section) == other_boards(old plan, dropped.section)
  claim every offcut: Offcut {
    offcut.section == dropped.section or rack.holds(offcut) == (old rack).holds(offcut)
  }

  own = take_first_section(edit plan)
  unfinished = planner.pieces_to_cut(own, cuts_made)
  offcuts.give_back(own[1..], edit rack)
  replanned = offcuts.plan_and_take(unfinished, yard, edit rack)

  prove unfinished.count_of(own[0].cuts[cuts_made].piece) > 0  // So the new plan isn't empty.
  prove every piece in unfinished { piece.section == dropped.section }
  proof section_then_rest(own[1..], plan, dropped.section)
  proof section_then_rest(replanned, plan, dropped.section)

  plan = replanned + plan.take()
}

// Moves the boards of its first section out of the plan. Filters would copy each board and its
// cuts.
fn take_first_section(edit plan: List<Board>) -> List<Board> {
  proved require not plan.is_empty()

  spec first = (old plan)[0]

  claim not result.is_empty() and result[0] == first
  claim every board in result { board.section == first.section and (old plan).has(board) }
  claim plan == other_boards(old plan, first.section) and plan == other_boards(plan, first.section)
  claim add_up_to(result, plan, old plan)

  section = copy plan[0].section
  var own = List<Board>()
  for board in take plan.take() {
    if board.section == section { own.push(board) } else { plan.push(board) }
  }

  prove own == (old plan).filter(board => board.section == section)
  own
}

// Between them, `own` and `others` have just the pieces and offcuts of `plan`.
spec fn add_up_to(own: [Board], others: [Board], plan: [Board]) -> Bool {
  (every piece: Piece {
    planner.times_cut(plan, piece)
      == planner.times_cut(own, piece) + planner.times_cut(others, piece)
  })
    and (every offcut: Offcut {
      planner.times_used(plan, offcut)
        == planner.times_used(own, offcut) + planner.times_used(others, offcut)
    })
    and every id: OffcutId {
      planner.times_id_used(plan, id)
        == planner.times_id_used(own, id) + planner.times_id_used(others, id)
    }
}

// What a plan adds up to, if it begins with the `own` boards of one section.
proof fn section_then_rest(own: [Board], later: [Board], section: Section) {
  require every board in own { board.section == section }
  claim other_boards(own + later, section) == other_boards(later, section)
  claim every offcut: Offcut {
    offcut.section == section or planner.times_used(own, offcut) == 0
  }

  claim add_up_to(own, later, own + later)
}
