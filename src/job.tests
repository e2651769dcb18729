import ./rack { OffcutId }
import ./samples { joist, post, StockedSection }
import ./wood { Length, plain }

fn accept(lengths: [Length], edit rack: Rack) -> Job {
  var order = Order(samples.plain_yard())
  for length in lengths { _ = order.add(1, length, :standard, plain) }

  Job(order, edit rack)
}

fn rack_of(lengths: [Length]) -> Rack {
  var rack = Rack()
  for length in lengths { _ = rack.save(:standard, length, plain) }

  rack
}

fn lengths_on(rack: Rack) -> List<Length> { rack.offcuts(plain).map(offcut => offcut.length) }

fn numbers(pieces: [Piece]) -> List<Size> { pieces.map(piece => piece.number) }

test "a job takes its offcuts at once, and saves a leftover after its board's last cut" {
  var rack = rack_of([400, 2_000])
  var job = accept([500, 900], edit rack)
  expect lengths_on(rack) == [400]

  job.finish_cut(1, edit rack)
  expect numbers(job.finished()) == [2] and numbers(job.unfinished()) == [1]
  expect lengths_on(rack) == [400]

  job.finish_cut(2, edit rack)
  expect job.status() is :finished and job.next_cut() is none
  expect numbers(job.finished()) == [2, 1] and job.unfinished().is_empty()
  expect lengths_on(rack) == [400, 594]
}

test "a leftover that's too short to save is scrap" {
  (length, scrap) = each((2_097, 0), (2_098, 299), (2_400, 0))
  var rack = Rack()
  var job = accept([length], edit rack)
  job.finish_cut(1, edit rack)
  expect job.used[0].scrap == scrap
  expect lengths_on(rack).size == Int(length == 2_097)
}

test "a report for any step but the current one is refused" {
  var rack = Rack()
  var job = accept([500, 500], edit rack)
  job.finish_cut(1, edit rack)
  expect job.finish_cut(each(0, 1, 3), edit rack) fails :stale
  job.finish_cut(2, edit rack)
  expect job.finish_cut(3, edit rack) fails :stale
}

test "a split keeps the finished pieces, saves the sound wood and plans the rest with it" {
  var rack = Rack()
  var job = accept([790, 790, 790], edit rack)
  job.finish_cut(1, edit rack)
  expect job.report_split(2, [800, 808], edit rack) fails :too_much

  job.report_split(2, [800, 400, 299], edit rack)
  expect numbers(job.finished()) == [1] and numbers(job.unfinished()) == [2, 3]
  expect job.used[0].saved.map(offcut => offcut.length) == [800, 400] and job.used[0].scrap == 407
  expect job.plan.map(board => board.source) == [:offcut(OffcutId(1)), :full]
  expect lengths_on(rack) == [400]
  expect job.report_split(2, [], edit rack) fails :stale
}

test "a split returns an offcut that the new plan doesn't need, under its old number" {
  var rack = rack_of([2_000, 1_500])
  var job = accept([1_900, 1_000], edit rack)
  expect lengths_on(rack).is_empty()

  // The split offcut is gone for good, and the one that was saved since is a closer fit.
  _ = rack.save(:standard, 1_000, plain)
  job.report_split(1, [], edit rack)
  expect job.plan.map(board => board.source) == [:offcut(OffcutId(3)), :full]
  expect rack.offcuts(plain) == [Offcut { id: OffcutId(2), grade: :standard, length: 1_500 }]
}

test "canceling before the first cut leaves the rack as it was" {
  var rack = rack_of([2_000, 1_500])
  before = rack.offcuts(plain)
  var job = accept([1_900, 1_000, 2_400], edit rack)
  job.cancel(1, edit rack)
  expect job.status() is :canceled and job.used.is_empty() and job.unfinished().size == 3
  expect rack.offcuts(plain) == before
}

test "a split plans all of its section again, and leaves another's boards and offcuts alone" {
  var rack = Rack(), order = Order(samples.mixed_yard())
  _ = rack.save(:standard, 3_000, joist)
  for section in [post, joist] { _ = order.add(2, 2_000, :standard, section) }

  var job = Job(order, edit rack)
  joists = copy job.plan[2..]
  expect joists.map(board => board.source) == [:offcut(OffcutId(1)), :full]

  // A new plan for either section would take these.
  for section in [post, post, joist, joist] { _ = rack.save(:standard, 2_000, section) }

  job.report_split(1, [], edit rack)
  expect job.plan[..2].map(board => board.source) == [:offcut(OffcutId(2)), :offcut(OffcutId(3))]
  expect job.plan[2..] == joists
  expect rack.offcuts(joist).map(offcut => Int(offcut.id)) == [4, 5]
}

fn board_lengths(job: Job) -> List<Length> { job.plan.map(board => board.length) }

test "a length that has run out stays out through a split and a change of blade" {
  var rack = Rack()
  var job = accept([1_200, 1_200], edit rack)
  expect board_lengths(job) == [3_000]

  job.report_out(1, edit rack)
  expect board_lengths(job) == [2_400, 2_400] and job.used.is_empty()
  job.report_split(2, [], edit rack)
  expect board_lengths(job) == [2_400, 2_400]
  job.change_blade(6, edit rack)
  expect board_lengths(job) == [2_400, 2_400]
}

test "an offcut of the length that has run out may still be used" {
  var rack = Rack()
  var job = accept([1_200, 1_200], edit rack)
  offcut = rack.save(:standard, 3_000, plain)
  job.report_out(1, edit rack)
  expect job.held_offcuts() == [offcut] and job.plan.size == 1
}

test "a length is needed even if an offcut would do, so that a split can still be planned" {
  var rack = Rack()
  var job = accept([4_000], edit rack)
  _ = rack.save(:standard, 4_100, plain)
  before = copy job
  expect job.report_out(1, edit rack) fails :needed
  expect job == before and lengths_on(rack) == [4_100]
}

test "a length is needed even if a better grade has a board that would do" {
  var rack = Rack(), order = Order(samples.plain_yard())
  _ = order.add(1, 2_000, :economy, plain)
  var job = Job(order, edit rack)
  expect job.report_out(1, edit rack) fails :needed
}

test "a length isn't needed for a piece that's finished" {
  var rack = Rack()
  var job = accept([4_700, 1_590, 1_590, 1_590], edit rack)
  expect board_lengths(job) == [4_800, 4_800]
  job.finish_cut(1, edit rack)
  job.report_out(2, edit rack)
  expect board_lengths(job) == [2_400, 2_400, 2_400] and job.used.size == 1
}

test "a job is the same whatever other sections the yard stocks" {
  mixed = samples.mixed_yard()
  jobs = [mixed, Yard { ..mixed, stock: mixed.stock[3..5] }].map(yard => {
    var rack = Rack(), order = Order(yard)
    _ = order.add(2, 2_000, :standard, joist)
    Job(order, edit rack)
  })

  expect jobs[0] == jobs[1] and jobs[0].yard.stock.size == 2
}

// Each list has its first section again at the end, so that may have only the last piece left.
test "no replan changes the order of the sections, wherever in the job it comes" (
  picks: [StockedSection; 3],
  is_split: Bool,
) {
  sections = (picks[..] + [picks[0]]).map(pick => pick.section)
  var rack = Rack(), order = Order(samples.mixed_yard())
  for section in sections { _ = order.add(1, 1_100, :standard, section) }

  var job = Job(order, edit rack)
  while job.status() is :open {
    if is_split {
      job.report_split(job.step, [], edit rack)
    } else {
      job.change_blade(job.yard.kerf + 1, edit rack)
    }

    job.finish_cut(job.step, edit rack)
  }

  expect job.finished().map(piece => piece.section)
    == sections.sorted_by(section => sections.find(section) else 0)
}
