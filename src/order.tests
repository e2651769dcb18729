import ./samples
import ./wood { plain }

test "each piece gets a number of its own" {
  var order = Order(samples.plain_yard())
  _ = order.add(2, 900, :select, plain)
  _ = order.add(1, 450, :economy, plain)
  expect order.pieces() == [
    Piece { number: 1, length: 900, grade: :select },
    Piece { number: 2, length: 900, grade: :select },
    Piece { number: 3, length: 450, grade: :economy },
  ]
}

test "an order holds a thousand pieces, even at the highest prices" {
  stock = yard.Stock { grade: :select, per_metre: 1_000_000, lengths: [100_000] }
  dearest = Yard { ..samples.plain_yard(), fee_per_piece: 1_000_000, stock: [stock] }
  var order = Order(dearest)
  _ = order.add(999, 100_000, :select, plain)
  expect order.add(2, 100_000, :select, plain) fails :too_many
  _ = order.add(1, 100_000, :select, plain)
  expect order.total() == 101_000_000_000
}
