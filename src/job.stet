// An accepted order, from its first cut to its last.
import server/store
import ./board { Board, Cut }
import ./offcuts { offcuts_in, UsedBoard }
import ./order { Order }
import ./planner { add_pieces, pieces_to_cut }
import ./rack { Offcut, OffcutId, Rack }
import ./refusal { Refusal }
import ./replan { other_boards, replan_section, sells_section }
import ./state { looks_like_out }
import ./wood { Kerf, Piece, Section, Span }
import ./yard { Money, Yard }

pub type Status = open | finished | canceled

pub type Job {
  pub readonly price: Money,
  pub readonly yard: Yard,  // Its own sections as accepted, less what has run out, and its blade.
  pub readonly used: List<UsedBoard> = [],
  pub readonly plan: List<Board>,    // The first is on the saw. Their offcuts are off the rack.
  pub readonly cuts_made: Size = 0,  // On the first board of the plan.
  pub readonly step: Size = 1,       // Reports name this. They and new blades advance it.
  uncut: List<Piece> = [],           // The unfinished pieces that a cancel gave up.
}
  claim @plan.is_empty() or @uncut.is_empty()
  claim every board in @plan { not board.cuts.is_empty() }
  claim if @plan.is_empty() { @cuts_made == 0 } else { @cuts_made < @plan[0].cuts.size }

  // Its own yard sells each planned piece, so a split can always be planned again.
  // allow(slow-guard): a job has at most 1,000 pieces, and a yard has a few lengths.
  claim every board in @plan {
    every cut in board.cuts {
      @yard.sells(cut.piece.length, cut.piece.grade, cut.piece.section)
    }
  }

  // allow(slow-guard): as above.
  claim every board in @plan { planner.suits(@yard, board) }

  // Nothing changes the accepted price. Its yard may get another blade or lose lengths, and that's
  // all, so a length that has run out never comes back.
  claim every method { @price == old @price and @yard.is_reduced_from(old @yard) }

  // A job that has ended never changes.
  claim every method {
    if (old @plan).is_empty() { identical(self, old self) }
  }

  // The record of a used board is never changed.
  claim every method { (old @used).is_prefix_of(@used) }

  // A finished piece stays finished, and no piece is gained or lost. So none is cut twice.
  claim every method {
    every piece: Piece {
      @times_finished(piece) >= (old self).times_finished(piece)
        and @times_listed(piece) == (old self).times_listed(piece)
    }
  }

  // If you add a command, it mustn't look like an OUT. `State.rules` would let it lose the offcut
  // that the next cut was to come from, and would refuse to save it if it kept that offcut.
  claim every method except [report_out] { not looks_like_out(old self, self) }

pub Job is store.Row { uncut as "canceled" }  // Saved data has the field's first name.

spec fn Job.times_finished(self, piece: Piece) -> Int {
  on_saw = if @plan.is_empty() {
    0
  } else {
    @plan[0].cuts[..@cuts_made].count(cut => cut.piece == piece)
  }

  @used.sum(used => used.board.times_cut(piece)) + on_saw
}

// Counts the piece whether it's finished, planned or uncut.
spec fn Job.times_listed(self, piece: Piece) -> Int {
  @used.sum(used => used.board.times_cut(piece))
    + planner.times_cut(@plan, piece)
    + @uncut.count_of(piece)
}

// Counts the offcut on the rack, in the job's plan and among the boards that it has used, less the
// times that the job saved it. This never changes unless an offcut is lost, altered or made up.
spec fn Job.balance(self, rack: Rack, offcut: Offcut) -> Int {
  Int(rack.holds(offcut))
    + planner.times_used(@plan, offcut)
    + @used.count(used => used.board.as_offcut() == offcut)
    - @used.sum(used => used.saved.count_of(offcut))
}

spec fn Job.keeps_offcuts(self, rack: Rack, was: Job, rack_was: Rack) -> Bool {
  rack.ids_given >= rack_was.ids_given
    and every offcut: Offcut { @balance(rack, offcut) == was.balance(rack_was, offcut) }
}

pub spec fn Job.times_held(self, id: OffcutId) -> Int { planner.times_id_used(@plan, id) }

// Every section but the one that was on the saw keeps its boards exactly, and its offcuts stay
// where they were.
spec fn Job.keeps_other_sections(self, rack: Rack, was: Job, rack_was: Rack) -> Bool {
  section = was.plan.first()?.section else return false
  other_boards(@plan, section) == other_boards(was.plan, section) and every offcut: Offcut {
    offcut.section == section or rack.holds(offcut) == rack_was.holds(offcut)
  }
}

// Each planned piece of the board's grade and section fits a full board of another length.
spec fn Job.can_do_without(self, missing: Board) -> Bool {
  every board in @plan {
    every cut in board.cuts {
      if cut.piece.grade == missing.grade and cut.piece.section == missing.section {
        @yard.has_another_board_for(cut.piece, missing.length)
      }
    }
  }
}

// No id is in more places than it was, unless it's new.
spec fn Job.keeps_ids(self, rack: Rack, was: Job, rack_was: Rack) -> Bool {
  every id: OffcutId {
    rack.places_left(id) - @times_held(id) >= rack_was.places_left(id) - was.times_held(id)
  }
}

// The board that was on the saw in `was` has left it, with its first `count` cuts made, and its
// `sound` lengths were put away. No other board has.
spec fn Job.has_put_away(self, was: Job, count: Int, sound: [Span]) -> Bool {
  @used.size == was.used.size + 1
    and @used.last() is some(last)
    and was.plan.first() is some(on_saw)
    and last.board.is_same_wood(on_saw)
    and last.board.cuts.size == count
    and last.board.cuts.is_prefix_of(on_saw.cuts)
    and last.saves(sound, was.yard)
}

// Plans the order from the rack as it is now, and takes the offcuts that the plan needs.
pub fn Job.new(order: Order, edit rack: Rack) -> Job {
  claim result.price == order.total()
  claim result.yard == order.yard.only(planner.sections_of(order.pieces()))
  claim every piece: Piece {
    result.times_listed(piece) == order.pieces().count_of(piece)
      and result.times_finished(piece) == 0
  }

  // What leaves the rack is just the offcuts in its plan.
  claim result.used.is_empty() and rack.ids_given == old rack.ids_given
  claim every offcut: Offcut {
    result.balance(rack, offcut) == Int((old rack).holds(offcut))
  }

  claim every id: OffcutId {
    rack.places_left(id) == (old rack).places_left(id) + result.times_held(id)
  }

  pieces = order.pieces()
  yard = order.yard.only(planner.sections_of(pieces))
  plan = offcuts.plan_and_take(pieces, yard, edit rack)
  Job { price: order.total(), yard, plan }
}

pub fn Job.status(self) -> Status {
  claim (result is :open) == not @plan.is_empty()

  // A job isn't called finished while the customer is owed a piece.
  claim if result is :finished {
    every piece: Piece { @times_finished(piece) == @times_listed(piece) }
  }

  if not @plan.is_empty() { :open } else if @uncut.is_empty() { :finished } else { :canceled }
}

pub fn Job.next_cut(self) -> Cut? {
  claim (result is not none) == (@status() is :open)

  // The operator is never told to cut a piece that's already finished.
  claim if result is some(cut) { @times_finished(cut.piece) < @times_listed(cut.piece) }

  // Nor one that's longer than the wood on the saw.
  claim if result is some(cut) { cut.piece.length <= @wood_on_saw() }

  (try @plan.first()).cuts[@cuts_made]
}

// Returns the length of what's left of the board on the saw.
pub fn Job.wood_on_saw(self) -> Int {
  require not @plan.is_empty()
  claim never panics
  claim result
    == @plan[0].length - @plan[0].cuts[..@cuts_made].sum(cut => cut.piece.length + cut.loss)

  @plan[0].remaining_after(@cuts_made)
}

pub fn Job.held_offcuts(self) -> List<Offcut> { offcuts_in(@plan) }

pub fn Job.finished(self) -> List<Piece> {
  claim every piece: Piece { result.count_of(piece) == @times_finished(piece) }

  var pieces = List<Piece>()
  for used in @used { add_pieces(edit pieces, used.board.cuts) }

  if @plan.first() is some(on_saw) { add_pieces(edit pieces, on_saw.cuts[..@cuts_made]) }
  pieces
}

// Returns the pieces that are still planned, or else those that a cancel left uncut.
pub fn Job.unfinished(self) -> List<Piece> {
  claim every piece: Piece {
    result.count_of(piece) == @times_listed(piece) - @times_finished(piece)
  }

  if @plan.is_empty() { @uncut } else { pieces_to_cut(@plan, @cuts_made) }
}

pub fn Job.uncut_by_number(self) -> List<Piece> {
  // A canceled job's finished and uncut pieces are exactly those that were ordered.
  claim if @status() is :canceled {
    every piece: Piece {
      @times_finished(piece) + result.count_of(piece) == @times_listed(piece)
    }
  } else {
    result.is_empty()
  }

  @uncut.sorted_by(piece => piece.number)
}

// Records that the next cut was made. After a board's last cut, its leftover is put away.
pub fn Job.finish_cut(edit self, step: Int, edit rack: Rack) {
  // A report counts exactly when it's for the current step, so a repeat of it doesn't.
  claim succeeds == (step == old @step and old @status() is :open)
  claim if succeeds { @step == step + 1 } else { identical(self, old self) }
  claim @yard == old @yard

  // It finishes the piece that the operator was told to cut, and no other.
  claim if succeeds and (old self).next_cut() is some(cut) {
    every piece: Piece {
      @times_finished(piece) == (old self).times_finished(piece) + Int(piece == cut.piece)
    }
  }

  // The board leaves the saw after its last cut and no sooner, and its leftover is all sound.
  claim if succeeds {
    on_saw = (old @plan)[0]
    if old @cuts_made + 1 == on_saw.cuts.size {
      @has_put_away(old self, on_saw.cuts.size, [on_saw.leftover]) and @plan == (old @plan)[1..]
    } else {
      @used == old @used and @plan == old @plan
    }
  }

  claim @keeps_offcuts(rack, old self, old rack)
  claim @keeps_ids(rack, old self, old rack)

  @check_step(step)
  @step += 1
  if @cuts_made + 1 < @plan[0].cuts.size {
    @cuts_made += 1
    return
  }

  board = @plan.remove(0)
  @used.push(offcuts.put_away(board, [board.leftover], @yard, edit rack))
  @cuts_made = 0
}

// Records that the board on the saw split before its next cut was finished, and plans the
// unfinished pieces of its section again. `sound` has the lengths of good wood that are left of
// that board. It's inline for the proof in always_ends.stet.
pub inline fn Job.report_split(edit self, step: Int, sound: [Span], edit rack: Rack) {
  claim succeeds
    == (step == old @step and old @status() is :open and sound.sum() <= (old self).wood_on_saw())
  claim if succeeds { @step == step + 1 } else { identical(self, old self) }
  claim @yard == old @yard

  // The same pieces are finished as before, so the new plan has exactly the others.
  claim every piece: Piece { @times_finished(piece) == (old self).times_finished(piece) }

  claim if succeeds { @has_put_away(old self, old @cuts_made, sound) }

  claim if succeeds { @keeps_other_sections(rack, old self, old rack) }
  claim @keeps_offcuts(rack, old self, old rack)
  claim @keeps_ids(rack, old self, old rack)

  // An offcut that was still waiting for the saw is in the new plan, or back on the rack as it was.
  claim if succeeds {
    every board in (old @plan)[1..] {
      if board.as_offcut() is some(offcut) {
        rack.holds(offcut) or planner.times_used(@plan, offcut) > 0
      }
    }
  }

  @check_step(step)
  if sound.sum() > @wood_on_saw() { fail Refusal.too_much }
  @used.push(offcuts.put_away(@plan[0].stopped_after(@cuts_made), sound, @yard, edit rack))
  replan_section(edit @plan, @cuts_made, @yard, edit rack)
  @cuts_made = 0
  @step += 1
}

// Records that the board that the next cut asks for isn't there, and plans the unfinished pieces of
// its section again. An offcut is gone for good, and a full board's length is out for this job.
// It's inline for the proof in always_ends.stet.
pub inline fn Job.report_out(edit self, step: Int, edit rack: Rack) {
  claim if step != old @step or old @status() is not :open {
    fails :stale
  } else if old @cuts_made > 0 {
    fails :not_full
  } else if (old @plan)[0].source is :offcut(_) or (old self).can_do_without((old @plan)[0]) {
    succeeds
  } else {
    fails :needed
  }

  claim if succeeds {
    @step == step + 1 and @status() is :open
  } else {
    identical(self, old self) and identical(rack, old rack)
  }

  // `State.rules` knows it for an OUT.
  claim succeeds == looks_like_out(old self, self)

  // The board that wasn't there isn't recorded as used or as scrap, and no piece is finished.
  claim @used == old @used
  claim every piece: Piece { @times_finished(piece) == (old self).times_finished(piece) }

  // If it was a full board, the job loses just that length, and its new plan has no such board. If
  // it was an offcut, the job loses no length.
  claim @yard.kerf == old @yard.kerf
  claim if succeeds {
    missing = (old @plan)[0]
    if missing.source is :full {
      @yard.lacks_just(old @yard, missing.length, missing.grade, missing.section)
        and every board in @plan { not board.is_same_wood(missing) }
    } else {
      @yard == old @yard
    }
  }

  // A missing offcut's id was in one place, as `State.is_valid` says, and now it's in none.
  claim if succeeds and (old @plan)[0].source is :offcut(id) {
    if (old self).times_held(id) <= (old rack).places_left(id) {
      @times_held(id) == 0 and not rack.has(id)
    }
  }

  // No other offcut is lost with it.
  claim rack.ids_given == old rack.ids_given
  claim if succeeds {
    every offcut: Offcut {
      @balance(rack, offcut)
        == (old self).balance(old rack, offcut) - Int((old @plan)[0].as_offcut() == offcut)
    }
  }

  claim if succeeds { @keeps_other_sections(rack, old self, old rack) }
  claim @keeps_ids(rack, old self, old rack)

  @check_step(step)
  if @cuts_made > 0 { fail Refusal.not_full }

  yard = @yard_without(@plan[0])

  // An offcut won't do in place of a full board, since nothing could replace it if it split.
  if not sells_section(yard, @plan, @plan[0].section) { fail Refusal.needed }

  replan_section(edit @plan, 0, yard, edit rack)
  @yard = yard
  @step += 1
}

// Gives up the unfinished pieces, and frees the wood that they would have come from.
pub fn Job.cancel(edit self, step: Int, edit rack: Rack) {
  claim succeeds == (step == old @step and old @status() is :open)
  claim if succeeds {
    @plan.is_empty() and @status() is :canceled
  } else {
    identical(self, old self)
  }

  claim @yard == old @yard
  claim every piece: Piece { @times_finished(piece) == (old self).times_finished(piece) }

  // A board that was begun is put away, with all the rest of it as one sound length.
  claim if succeeds and old @cuts_made > 0 {
    @has_put_away(old self, old @cuts_made, [Span((old self).wood_on_saw())])
  } else {
    @used == old @used
  }

  claim @keeps_offcuts(rack, old self, old rack)
  claim @keeps_ids(rack, old self, old rack)

  // Every offcut that was still whole is back on the rack as it was.
  claim if succeeds {
    every at, board in old @plan {
      if board.as_offcut() is some(offcut) and (at > 0 or old @cuts_made == 0) {
        rack.holds(offcut)
      }
    }
  }

  @check_step(step)
  unfinished = @unfinished()
  prove unfinished.count_of(@plan[0].cuts[@cuts_made].piece) > 0  // So the job counts as canceled.
  offcuts.free_wood(@plan, @cuts_made, @yard, edit @used, edit rack)
  @uncut = unfinished
  @plan = []
  @cuts_made = 0
  @step += 1
}

// Returns whether the job has cuts to make that were planned for another blade.
pub fn Job.needs_new_plan(self, kerf: Kerf) -> Bool { @status() is :open and @yard.kerf != kerf }

// Frees the job's wood as `cancel` does, and plans the unfinished pieces again for this blade.
pub fn Job.change_blade(edit self, kerf: Kerf, edit rack: Rack) {
  claim every board in @plan { board.kerf == kerf }
  claim @yard == Yard { ..old @yard, kerf: @yard.kerf }

  // It takes a step if the job is open and had another blade, and otherwise does nothing.
  claim if old @status() is :open and old @yard.kerf != kerf {
    @step == old @step + 1 and @status() is :open and @cuts_made == 0
  } else {
    identical(self, old self) and identical(rack, old rack)
  }

  // The same pieces are finished as before, so the new plan has exactly the others.
  claim every piece: Piece { @times_finished(piece) == (old self).times_finished(piece) }

  // A board that was begun is put away with its old losses, and no other is used up.
  claim if old @yard.kerf != kerf and old @cuts_made > 0 {
    @has_put_away(old self, old @cuts_made, [Span((old self).wood_on_saw())])
  } else {
    @used == old @used
  }

  claim @keeps_offcuts(rack, old self, old rack)
  claim @keeps_ids(rack, old self, old rack)

  // Every offcut that was still whole is in the new plan, or back on the rack as it was.
  claim every at, board in old @plan {
    if board.as_offcut() is some(offcut) and (at > 0 or old @cuts_made == 0) {
      rack.holds(offcut) or planner.times_used(@plan, offcut) > 0
    }
  }

  if not @needs_new_plan(kerf) { return }
  unfinished = @unfinished()
  spec next = @plan[0].cuts[@cuts_made].piece
  prove unfinished.count_of(next) > 0
  offcuts.free_wood(@plan, @cuts_made, @yard, edit @used, edit rack)
  @yard.kerf = kerf
  @plan = offcuts.plan_and_take(unfinished, @yard, edit rack)
  prove planner.times_cut(@plan, next) > 0  // So the job is still open.
  @cuts_made = 0
  @step += 1
}

fn Job.check_step(self, step: Int) {
  if step != @step or @plan.is_empty() { fail Refusal.stale }
}

// A missing offcut says nothing about the full boards.
fn Job.yard_without(self, missing: Board) -> Yard {
  if missing.source is :offcut(_) { return @yard }
  @yard.without(missing.length, missing.grade, missing.section)
}
