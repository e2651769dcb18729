// These tests break each rule in `State.rules` on purpose, which the commands never do.
import ./rack { Offcut }
import ./samples
import ./wood { Grade, Length, plain }
import ./yard { Yard }

fn two_pieces(length: Length) -> Order {
  var order = Order(samples.plain_yard())
  _ = order.add(2, length, :standard, plain)
  order
}

fn rack_with_offcut() -> Rack {
  var rack = Rack()
  _ = rack.save(:standard, 2_000, plain)
  rack
}

// Returns a job that holds offcut 1, without taking that from any State's rack.
fn job_for(order: Order) -> Job {
  var rack = rack_with_offcut()
  Job(order, edit rack)
}

// Returns a State in which Ann's job holds offcut 1, and has cut one of its two pieces from it.
// Offcut 2 is on the rack, and offcut 3 was discarded.
fn midway() -> State {
  var state = State { rack: rack_with_offcut() }
  for _ in 0..2 { _ = state.rack.save(:economy, 700, plain) }

  state.rack.discard(OffcutId(3))
  _ = state.accept("ann", two_pieces(500))
  _ = state.edit_job("ann", (job, rack) => job.finish_cut(1, edit rack))
  state
}

fn broken_rule(before: State, make_edit: fn(edit State) fails Refusal) -> Text? {
  var after = copy before, tx = saved_state.fake_tx("", Moment.epoch())
  make_edit(edit after)
  saved_state.run_rules(before, after, edit tx)
  tx.broken_rule.map(failure => copy Str(failure.text()))
}

fn is_allowed(make_edit: fn(edit State) fails Refusal) -> Bool {
  broken_rule(midway(), make_edit) is none
}

test "a split is allowed" {
  expect is_allowed(state => {
    _ = state.edit_job("ann", (job, rack) => job.report_split(2, [600], edit rack))
  })
}

test "an offcut may be discarded" { expect is_allowed(state => state.rack.discard(OffcutId(2))) }

test "a job can't be removed, made dearer or started again" {
  expect not is_allowed(state => state.jobs.remove("ann"))
  expect not is_allowed(state => state.jobs.put("ann", job_for(two_pieces(500))))
  expect not is_allowed(state => {
    dearer = Yard { ..samples.plain_yard(), fee_per_piece: 1 }
    var order = Order(dearer)
    _ = order.add(2, 500, :standard, plain)
    var job = job_for(order)
    job.finish_cut(1, edit state.rack)
    state.jobs.put("ann", job)
  })
}

test "an offcut can't be in two places" {
  expect midway().jobs.has_conflict("bo", job_for(two_pieces(600)))
  expect not is_allowed(state => {
    state.rack.put_back(Offcut { id: OffcutId(1), grade: :standard, length: 2_000 })
  })

  expect not is_allowed(state => {
    _ = state.rack.save(:standard, 2_000, plain)
    var other_rack = copy state.rack
    state.jobs.insert("bo", Job(two_pieces(600), edit other_rack))
  })
}

const loss_rule = "a job loses just the offcut that's reported missing"

test "an offcut that a job saves has to reach the rack" {
  broken = broken_rule(midway(), state => {
    _ = state.edit_job("ann", (job, rack) => job.report_split(2, [400], edit rack))
    state.rack.discard(OffcutId(4))
  })

  expect broken == loss_rule
}

test "an offcut that a job gives up has to return to the rack as it was" {
  var before = State { rack: rack_with_offcut() }
  _ = before.accept("ann", two_pieces(500))
  (returned, expected): (Offcut?, Text?) = each(
    (Offcut { id: OffcutId(1), grade: :standard, length: 2_000 }, none),
    (Offcut { id: OffcutId(1), grade: :standard, length: 1_999 }, loss_rule),
    (Offcut { id: OffcutId(1), grade: :select, length: 2_000 }, loss_rule),
    (none, loss_rule),
  )
  broken = broken_rule(before, state => {
    _ = state.edit_job("ann", (job, rack) => job.cancel(1, edit rack))
    state.rack.discard(OffcutId(1))
    if returned is some(offcut) { state.rack.put_back(offcut) }
  })

  expect broken == expected
}

test "a job can't take an offcut off the rack without holding it" {
  broken = broken_rule(midway(), state => {
    _ = state.accept("bo", two_pieces(600))
    state.rack.discard(OffcutId(2))
  })

  expect broken == loss_rule
}

const reuse_rule = "an old id is never given to other wood"

test "the rack can't get an offcut under a discarded id, one that's in use or one that's not given yet" {
  id = OffcutId(each(2, 3, 4))
  broken = broken_rule(midway(), state => {
    if state.rack.has(id) { state.rack.discard(id) }
    state.rack.put_back(Offcut { id, grade: :select, length: 900 })
  })

  expect broken == reuse_rule
}

test "a job can't hold an offcut that wasn't on the rack" {
  var before = State { rack: rack_with_offcut() }
  before.rack.discard(OffcutId(1))
  expect broken_rule(before, state => state.jobs.insert("bo", job_for(two_pieces(600))))
    == reuse_rule
}

test "an offcut that has been cut up can't return to the rack under its id" {
  broken = broken_rule(midway(), state => {
    _ = state.edit_job("ann", (job, rack) => job.finish_cut(2, edit rack))
    state.rack.put_back(Offcut { id: OffcutId(1), grade: :standard, length: 994 })
  })

  expect broken == reuse_rule
}

type Report = done | split(sound: Length) | cancel

// Each of these takes offcut 1 off the saw in `midway`.
fn State.report(edit self, report: Report) {
  _ = @edit_job("ann", (job, rack) => match report {
    :done => job.finish_cut(2, edit rack)
    :split(sound) => job.report_split(2, [min(sound, job.wood_on_saw())], edit rack)
    :cancel => job.cancel(2, edit rack)
  })
}

test "a report is allowed, but not if it brings back wood that's gone" (
  report: Report,
  grade: Grade,
  length: Length,
) {
  expect is_allowed(state => state.report(report))

  id = OffcutId(each(1, 3))
  ghost = each(Offcut { id, grade: :standard, length: 2_000 }, Offcut { id, grade, length })

  // If it's on the rack before a split, the new plan may take it.
  comes_first = each(false, true)
  expect not is_allowed(state => {
    if comes_first { state.rack.put_back(ghost) }
    state.report(report)
    if not comes_first { state.rack.put_back(ghost) }
  })
}

test "a leftover can't be saved under the id of an offcut that looks the same" {
  var before = midway(), stale_rack = copy before.rack
  _ = before.rack.save(:standard, 994, plain)
  broken = broken_rule(before, state => {
    _ = state.edit_job("ann", (job, _) => job.finish_cut(2, edit stale_rack))
  })

  expect broken == reuse_rule
}

// Returns a State in which Ann's job holds offcuts 1 and 2, and has cut neither.
fn holding_two() -> State {
  var state = State { rack: rack_with_offcut() }
  _ = state.rack.save(:standard, 2_000, plain)
  _ = state.accept("ann", two_pieces(1_500))

  // A new plan would take these instead.
  for _ in 0..2 { _ = state.rack.save(:standard, 1_500, plain) }

  state
}

fn State.report_out(edit self) {
  _ = @edit_job("ann", (job, rack) => job.report_out(1, edit rack))
}

test "an OUT may lose the offcut that was asked for, and no other" {
  expect broken_rule(holding_two(), state => state.report_out()) is none

  broken = broken_rule(holding_two(), state => {
    state.report_out()
    state.rack.discard(OffcutId(2))
  })

  expect broken == loss_rule
}

test "a cancel or a change of blade can't lose the offcut that was asked for" {
  is_cancel = each(false, true)
  broken = broken_rule(holding_two(), state => {
    _ = state.edit_job("ann", (job, rack) => {
      if is_cancel { job.cancel(1, edit rack) } else { job.change_blade(6, edit rack) }
    })

    state.rack.discard(OffcutId(1))
  })

  expect broken == loss_rule
}

test "an offcut that was reported missing can't return to the rack" {
  broken = broken_rule(holding_two(), state => {
    state.report_out()
    state.rack.put_back(Offcut { id: OffcutId(1), grade: :standard, length: 2_000 })
  })

  expect broken == loss_rule
}

test "the ids can't start again" {
  var before = State { rack: rack_with_offcut() }
  before.rack.discard(OffcutId(1))
  expect broken_rule(before, state => state.rack = Rack()) == "ids only go up"
}
