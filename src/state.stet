// The saved data, and the rules that every change to it has to follow.
import server/saved_state
import server/store
import ./job { Job, Status }
import ./offcuts { UsedBoard }
import ./order { Order }
import ./rack { Offcut, OffcutId, Rack }
import ./refusal { Refusal }

// A job's name. The counter chooses it, so that a repeated ACCEPT can't make a second job.
pub type Ticket = Text where is_ticket(it)

fn is_ticket(text: Str) -> Bool {
  1 <= text.size <= 64 and text.bytes.all(c => c is 'a'..='z' | 'A'..='Z' | '0'..='9' | '-')
}

data JobIndexes { status: store.Index<Text>, held: store.Index<OffcutId> }

JobIndexes is store.Indexes<Ticket, Job> {
  fn add_keys(edit self, _ticket: Ticket, job: Job) {
    @status.add(job.status().name)

    // The store refuses a change that would leave two jobs holding one offcut.
    for offcut in job.held_offcuts() { @held.add_unique(offcut.id) }
  }
}

pub type State {
  pub rack: Rack = Rack(),
  jobs: store.Table<Ticket, Job, store.InMemory, JobIndexes> = store.Table(),
}

pub State is store.Tables

pub State is saved_state.Stored {
  // This runs after every change, and nothing is saved if a rule is broken.
  fn rules(before: State, after: State, edit tx: saved_state.Tx) {
    kept_prices = tx.keeps_rule(
      "a job is never removed, and its price never changes",
      prices_stand(before, after),
    )
    proved require kept_prices

    tx.guard_rule("a finished piece stays finished", pieces_stay_finished(before, after))
    tx.guard_rule("an offcut that a job holds isn't on the rack", held_are_off_rack(before, after))
    tx.guard_rule(
      "a job loses just the offcut that's reported missing",
      loses_just_missing(before, after),
    )

    kept_ids = tx.keeps_rule("ids only go up", after.rack.ids_given >= before.rack.ids_given)
    proved require kept_ids

    tx.guard_rule("an old id is never given to other wood", reuses_no_id(before, after))

    if not tx.skips_proof {
      proved require if before.is_valid() { after.is_valid() }
      proved require after.brings_back_no_length(before)
    }
  }
}

fn prices_stand(before: State, after: State) -> Bool {
  after.jobs.all_changes(before.jobs, (_, was, now) => was is none or now?.price == was?.price)
}

fn pieces_stay_finished(before: State, after: State) -> Bool {
  after.jobs.all_changes(before.jobs, (_, was, now) => {
    finished = was?.finished() else return true
    now is some(job) and job.finished().first_items(finished.size) == finished
  })
}

fn held_are_off_rack(before: State, after: State) -> Bool {
  jobs_hold_none_racked = after.jobs.all_changes(before.jobs, (_, _, now) => {
    (now?.held_offcuts() else []).all(offcut => not after.rack.has(offcut.id))
  })

  jobs_hold_none_racked and after.rack.all_added(before.rack, id => not after.is_held(id))
}

fn loses_just_missing(before: State, after: State) -> Bool {
  held_are_accounted_for = after.jobs.all_changes(before.jobs, (_, was, now) => {
    now is some(job) and accounts_for_offcuts(was, job, after)
  })

  // A change that leaves the jobs alone may discard an offcut.
  jobs_are_unchanged = after.jobs.all_changes(before.jobs, (_, _, _) => false)
  taken_are_held =
    after.rack.all_removed(before.rack, id => jobs_are_unchanged or after.is_held(id))
  held_are_accounted_for and taken_are_held
}

// Returns whether each offcut that the job held before a change, or saved in it, is now in the
// job's plan, among the boards that it used or on the rack, just as it was. The one that an OUT
// reports has to be gone instead.
fn accounts_for_offcuts(was: Job?, job: Job, after: State) -> Bool {
  boards = newly_used(was, job)
  owed = (was?.held_offcuts() else []) + boards.flat_map(used => used.saved)
  kept = Set.of(job.held_offcuts() + boards.filter_map(used => used.board.as_offcut()))
  missing = reported_missing(was, job)
  owed.all(offcut => if offcut == missing {
    not after.has_offcut(offcut.id)
  } else {
    kept.has(offcut) or after.rack.get(offcut.id) == offcut
  })
}

// Returns the offcut that the operator was sent for, if the change was an OUT.
fn reported_missing(was: Job?, job: Job) -> Offcut? {
  some(before) = was else return none
  if looks_like_out(before, job) { before.plan.first()?.as_offcut() } else { none }
}

// The rules aren't told which command ran, so that a faulty one can't excuse itself. They know an
// OUT as a step that leaves the job open with the same blade, having neither cut a piece nor used a
// board. Job's claims say that every OUT looks like this, and that no other command does.
pub fn looks_like_out(was: Job, now: Job) -> Bool {
  now.step == was.step + 1
    and now.status() is :open
    and now.yard.kerf == was.yard.kerf
    and now.cuts_made == was.cuts_made
    and now.used.size == was.used.size
}

fn reuses_no_id(before: State, after: State) -> Bool {
  racked_are_known = after.rack.all_added(before.rack, id => {
    after.rack.is_new(before.rack, id) or before.is_held(id)
  })

  held_are_known = after.jobs.all_changes(before.jobs, (_, was, now) => {
    held_before = Set.of(was?.held_offcuts() else [])
    (now?.held_offcuts() else []).all(offcut => {
      held_before.has(offcut)
        or before.rack.get(offcut.id) == offcut
        or after.rack.is_new(before.rack, offcut.id)
    })
  })

  used_are_retired = after.jobs.all_changes(before.jobs, (_, was, now) => {
    now is some(job) and newly_used(was, job).all(used => retires_id(used, before, after))
  })

  racked_are_known and held_are_known and used_are_retired
}

// Returns whether the id that was on the board is gone with it, and what was saved has new ids.
fn retires_id(used: UsedBoard, before: State, after: State) -> Bool {
  is_still_about = used.board.source is :offcut(id) and after.has_offcut(id)
  not is_still_about and used.saved.all(offcut => after.rack.is_new(before.rack, offcut.id))
}

// Returns the boards that left the saw in a change.
fn newly_used(was: Job?, job: Job) -> [UsedBoard] {
  job.used[min(was?.used.size else 0, job.used.size)..]
}

fn State.is_held(self, id: OffcutId) -> Bool { @jobs.count_by(it => it.held, id) > 0 }

fn State.has_offcut(self, id: OffcutId) -> Bool { @rack.has(id) or @is_held(id) }

// Each id is in one place at most, which is the rack or one board of one job's plan. An id that
// hasn't been given out yet is in none.
spec fn State.is_valid(self) -> Bool {
  every id: OffcutId {
    @rack.places_left(id) >= 0
      and (every ticket: Ticket { @times_held(ticket, id) <= @rack.places_left(id) })
      and every one: Ticket, other: Ticket {
        one == other or @times_held(one, id) == 0 or @times_held(other, id) == 0
      }
  }
}

spec fn State.times_held(self, ticket: Ticket, id: OffcutId) -> Int {
  if @jobs.row(ticket) is some(job) { job.times_held(id) } else { 0 }
}

// A job's plan has only the full boards of its own yard, so one that has run out is never asked
// for again.
spec fn State.brings_back_no_length(self, before: State) -> Bool {
  every ticket: Ticket {
    if before.jobs.row(ticket) is some(was) {
      @jobs.row(ticket) is some(job) and job.yard.is_reduced_from(was.yard)
    }
  }
}

pub proof fn new_state_is_valid() { claim State {}.is_valid() }

pub const database = saved_state.Database<State>.new()

pub fn State.job(self, ticket: Ticket) -> Job { @jobs.get(ticket) else fail Refusal.no_job }

// Returns the first `count` open jobs whose tickets come after `after`.
pub fn State.open_jobs(self, after: Ticket?, count: Size) -> List<(Ticket, Job)> {
  @jobs.all_with_key(it => it.status, Status.open.name).after(after).limit(count).to_list()
}

pub fn State.accept(edit self, ticket: Ticket, order: Order) -> Job {
  proved require order.is_quoted
  claim succeeds == ((old @jobs).row(ticket) is none)

  // The job is saved under its ticket, at the order's total.
  claim if succeeds {
    @jobs.row(ticket) == result and result.price == order.total()
  }

  if @jobs.has(ticket) { fail Refusal.exists }
  job = Job(order, edit @rack)
  @jobs.insert(ticket, job)
  job
}

// Returns the job as `apply` left it.
pub fn State.edit_job(
  edit self,
  ticket: Ticket,
  apply: fn(edit Job, edit Rack) fails Refusal,
) -> Job {
  var job = @job(ticket)
  apply(edit job, edit @rack)
  @jobs.put(ticket, job)
  job
}
