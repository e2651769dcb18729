import ./rack { OffcutId }
import ./samples
import ./wood { Grade }

fn accept(lengths: [Length], edit rack: Rack) -> Job {
  var order = Order()
  for length in lengths { _ = order.add(1, length, :standard, samples.yard()) }

  Job(order, samples.yard(), edit rack)
}

fn rack_of(lengths: [Length]) -> Rack {
  var rack = Rack()
  for length in lengths { _ = rack.save(:standard, length) }

  rack
}

fn lengths_on(rack: Rack) -> List<Length> { rack.offcuts().map(offcut => offcut.length) }

fn numbers(pieces: [Piece]) -> List<Size> { pieces.map(piece => piece.number) }

test "a job takes its offcuts at once, and saves a leftover after its board's last cut" {
  var rack = rack_of([400, 2_000])
  var job = accept([500, 900], edit rack)
  expect lengths_on(rack) == [400]

  job.finish_cut(1, edit rack)
  expect numbers(job.finished()) == [2] and numbers(job.unfinished()) == [1]
  expect lengths_on(rack) == [400]

  job.finish_cut(2, edit rack)
  expect job.status() is :finished and job.next_cut() is none
  expect numbers(job.finished()) == [2, 1] and job.unfinished().is_empty()
  expect lengths_on(rack) == [400, 594]
}

test "a leftover that's too short to save is scrap" {
  (length, scrap) = each((2_097, 0), (2_098, 299), (2_400, 0))
  var rack = Rack()
  var job = accept([length], edit rack)
  job.finish_cut(1, edit rack)
  expect job.used[0].scrap == scrap
  expect lengths_on(rack).size == Int(length == 2_097)
}

test "a report for any step but the current one is refused" {
  var rack = Rack()
  var job = accept([500, 500], edit rack)
  job.finish_cut(1, edit rack)
  expect job.finish_cut(each(0, 1, 3), edit rack) fails :stale
  job.finish_cut(2, edit rack)
  expect job.finish_cut(3, edit rack) fails :stale
}
