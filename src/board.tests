import ./samples { post }

fn piece(length: Length, grade: Grade = :standard) -> Piece { Piece { number: 1, length, grade } }

test "two halves don't fit on a board, because the blade takes some of it" {
  var board = Board.full(:standard, 2_400, plain, 3)
  board.add(piece(1_200))
  expect board.leftover == 1_197
  expect not board.has_room_for(piece(1_200)) and board.has_room_for(piece(1_197))
}

test "at the end of a board, the blade takes only what's there" {
  (length, loss, leftover) = each((2_400, 0, 0), (2_399, 1, 0), (2_397, 3, 0), (2_396, 3, 1))
  var board = Board.full(:standard, 2_400, plain, 3)
  board.add(piece(length))
  expect board.blade_loss() == loss and board.leftover == leftover
}

test "a board takes pieces of its own grade or a lower one" {
  board = Board.of_offcut(Offcut { id: OffcutId(1), grade: :standard, length: 900 }, 3)
  expect board.has_room_for(piece(100, :economy)) and board.has_room_for(piece(100, :standard))
  expect not board.has_room_for(piece(100, :select))
}

test "a board takes no piece of another section" {
  board = Board.full(:select, 2_400, post, 3)
  expect board.has_room_for(Piece { ..piece(100), section: post })
  expect not board.has_room_for(piece(100))
}
