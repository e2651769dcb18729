// Proves that planning, a split and an OUT can't panic or hang, so that their own claims say how
// every call ends. Nothing here runs.
import server/store
import ./job { Job }
import ./planner
import ./rack { OffcutId, Rack }
import ./wood { Piece, Span }
import ./yard { Yard }

pub type Call =
  | plan(pieces: List<Piece>, yard: Yard)
  | split(job: Job, step: Int, sound: List<Span>)
  | out(job: Job, step: Int)

// The job is in a valid state, as `State.is_valid` describes it, and its step won't overflow.
spec fn can_take_step(job: Job, rack: Rack) -> Bool {
  job.step < 1 << 50 and every id: OffcutId { job.times_held(id) <= rack.places_left(id) }
}

pub fn make_call(call: Call, edit rack: Rack) {
  proved require match call {
    :plan(pieces, yard) => planner.sells_all(yard, pieces)
    :split(job, _, sound) =>
      can_take_step(job, rack) and rack.ids_given < 1 << 50 and sound.size <= 1_024
    :out(job, _) => can_take_step(job, rack)
  }

  // These are the store's own panics, for a damaged table or a walk over four billion rows.
  claim never panics except [
    store.panic_too_many_rows,
    store.panic_missing_row,
    store.panic_key_has_wrong_type,
    store.panic_index_is_not_built,
    store.panic_row_is_left_out,
    store.RawIndexes.check_has_all_entries,
  ]
  claim terminates

  match call {
    :plan(pieces, yard) => _ = planner.plan(pieces, rack, yard)
    :split(before, step, sound) => {
      var job = copy before
      job.report_split(step, sound, edit rack)
    }
    :out(before, step) => {
      var job = copy before
      job.report_out(step, edit rack)
    }
  }
}
