import ./samples { StockedSection }
import ./wood { Length, plain }

fn pieces_of(sizes: [(Length, Grade)]) -> List<Piece> {
  List.filled_by(sizes.size, at => Piece {
    number: at + 1,
    length: sizes[at].0,
    grade: sizes[at].1,
  })
}

fn rack_of(sizes: [(Length, Grade)]) -> Rack {
  var rack = Rack()
  for (length, grade) in sizes { _ = rack.save(grade, length, plain) }

  rack
}

// Describes each board as its source, grade and length, and then the lengths of its pieces.
fn layout(pieces: [(Length, Grade)], offcuts: [(Length, Grade)] = []) -> List<Text> {
  plan(pieces_of(pieces), rack_of(offcuts), samples.plain_yard()).map(board => {
    source = if board.source is :offcut(id) { "#{id}" } else { "full" }
    "{source} {board.grade.name} {board.length} {board.cuts.map(cut => cut.piece.length)}"
  })
}

test "the full board that leaves least over is chosen" {
  expect layout([]).is_empty()
  expect layout([(1_200, :standard)]) == ["full standard 2400 [1200]"]
  expect layout([(1_200, :standard); 2]) == ["full standard 3000 [1200, 1200]"]
  expect layout([(1_590, :standard); 3]) == ["full standard 4800 [1590, 1590, 1590]"]
}

test "the shortest offcut of the lowest grade that will do is used before a full board" {
  rack: List<(Length, Grade)> = [
    (900, :economy),
    (900, :select),
    (1_500, :standard),
    (1_000, :standard),
    (1_000, :standard),
  ]
  expect layout([(900, :standard)], rack) == ["#4 standard 1000 [900]"]
  expect layout([(900, :select); 2], rack) == ["#2 select 900 [900]", "full select 2400 [900]"]
  expect layout([(1_501, :standard), (1_200, :economy)], rack)
    == ["#3 standard 1500 [1200]", "full standard 2400 [1501]"]
}

test "a lower grade may use what's left of a better board, but doesn't get a longer one opened" {
  expect layout([(1_000, :economy), (1_000, :standard), (1_900, :economy)])
    == ["full standard 2400 [1000, 1000]", "full economy 2400 [1900]"]
}

type ShortLength = Int where 1 <= it <= 2_400

test "a full board is never opened for a piece that an unused offcut could hold" (
  wanted: List<(ShortLength, Grade)>,
  saved: List<(ShortLength, Grade)>,
) {
  rack = rack_of(saved.map(((length, grade)) => (Length(length), grade)))
  pieces = pieces_of(wanted.map(((length, grade)) => (Length(length), grade)))
  boards = plan(pieces, rack, samples.plain_yard())
  unused = rack.offcuts(plain)
    .filter(offcut => not boards.any(board => board.source == :offcut(offcut.id)))
  for board in boards.filter(board => board.source is :full) {
    for cut in board.cuts {
      expect not unused.any(offcut => {
        offcut.length >= cut.piece.length and offcut.grade.rank >= cut.piece.grade.rank
      })
    }
  }
}

test "a large mixed order leaves under 3% of its boards over" {
  pieces = pieces_of(List.filled_by(200, at => (Length(300 + at * 739 % 2_000), Grade.standard)))
  boards = plan(pieces, Rack(), samples.plain_yard())
  expect boards.sum(board => board.leftover) * 100 < boards.sum(board => board.length) * 3
}

test "each section gets the plan that it would get alone, in the order of their first pieces" (
  wanted: List<(ShortLength, StockedSection)>,
  saved: List<(ShortLength, Grade, StockedSection)>,
) {
  pieces = List.filled_by(wanted.size, at => {
    Piece { number: at + 1, length: wanted[at].0, grade: :standard, section: wanted[at].1.section }
  })

  var rack = Rack()
  for (length, grade, pick) in saved { _ = rack.save(grade, length, pick.section) }

  yard = samples.mixed_yard()
  sections = StockedSection.all.map(pick => pick.section)
  in_order =
    sections.sorted_by(section => pieces.find_where(piece => piece.section == section) else 0)
  alone = in_order.flat_map(section => {
    own_yard = Yard { ..yard, stock: yard.stock.filter(stock => stock.section == section) }
    plan_section(pieces.filter(piece => piece.section == section), rack.offcuts(section), own_yard)
  })

  expect plan(pieces, rack, yard) == alone
}
