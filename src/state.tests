// These tests break each rule in `State.rules` on purpose, which the commands never do.
import ./rack { Offcut }
import ./samples
import ./wood { Length }
import ./yard { Yard }

fn two_pieces(length: Length) -> Order {
  var order = Order(samples.yard())
  _ = order.add(2, length, :standard)
  order
}

fn rack_with_offcut() -> Rack {
  var rack = Rack()
  _ = rack.save(:standard, 2_000)
  rack
}

// Returns a job that holds offcut 1, without taking that from any State's rack.
fn job_for(order: Order) -> Job {
  var rack = rack_with_offcut()
  Job(order, edit rack)
}

// Returns a State in which Ann's job holds offcut 1, and has cut one of its two pieces from it.
fn midway() -> State {
  var state = State { rack: rack_with_offcut() }
  _ = state.accept("ann", two_pieces(500))
  _ = state.edit_job("ann", (job, rack) => job.finish_cut(1, edit rack))
  state
}

fn is_allowed(make_edit: fn(edit State) fails Refusal) -> Bool {
  before = midway()
  var after = copy before, tx = saved_state.fake_tx("", Moment.epoch())
  make_edit(edit after)
  saved_state.run_rules(before, after, edit tx)
  tx.broken_rule is none
}

test "a split is allowed" {
  expect is_allowed(state => {
    _ = state.edit_job("ann", (job, rack) => job.report_split(2, [600], edit rack))
  })
}

test "a job can't be removed, made dearer or started again" {
  expect not is_allowed(state => state.jobs.remove("ann"))
  expect not is_allowed(state => state.jobs.put("ann", job_for(two_pieces(500))))
  expect not is_allowed(state => {
    dearer = Yard { ..samples.yard(), fee_per_piece: 1 }
    var order = Order(dearer)
    _ = order.add(2, 500, :standard)
    var job = job_for(order)
    job.finish_cut(1, edit state.rack)
    state.jobs.put("ann", job)
  })
}

test "an offcut can't be in two places" {
  expect midway().jobs.has_conflict("bo", job_for(two_pieces(600)))
  expect not is_allowed(state => {
    state.rack.put_back(Offcut { id: OffcutId(1), grade: :standard, length: 2_000 })
  })

  expect not is_allowed(state => {
    _ = state.rack.save(:standard, 2_000)
    var other_rack = copy state.rack
    state.jobs.insert("bo", Job(two_pieces(600), edit other_rack))
  })
}
