// The lines that replies are made of. Each is a word in capitals, and then `name=value` fields.
import ./board { Board }
import ./order { Line, Order }
import ./rack { Offcut }
import ./wood { Length }
import ./yard { Yard }

pub fn prices(yard: Yard) -> List<Text> {
  saw = "SAW kerf={yard.kerf} shortest_offcut={yard.shortest_offcut} fee={yard.fee_per_piece}"
  [saw] + yard.stock.map(stock => {
    "STOCK grade={stock.grade.name} per_metre={stock.per_metre} lengths={lengths(stock.lengths)}"
  })
}

pub fn order(order: Order) -> List<Text> {
  lines = List.filled_by(order.lines.size, at => order_line(at + 1, order.lines[at]))
  lines + ["TOTAL price={order.total()}"]
}

pub fn order_line(number: Int, line: Line) -> Text {
  "LINE number={number} count={line.count} length={line.length} grade={line.grade.name}"
    + " price={line.price}"
}

pub fn plan(boards: [Board], yard: Yard) -> List<Text> {
  List.filled_by(boards.size, at => {
    board = boards[at]
    saved = if yard.is_worth_saving(board.leftover) { board.leftover } else { 0 }
    "BOARD number={at + 1} {layout(board)} saved={saved} scrap={board.leftover - saved}"
  })
}

fn layout(board: Board) -> Text {
  "source={source(board)} grade={board.grade.name} length={board.length}"
    + " pieces={lengths(board.cuts.map(cut => cut.piece.length))} blade={board.blade_loss()}"
}

fn source(board: Board) -> Text {
  match board.source {
    :full => "full"
    :offcut(id) => "offcut-{id}"
  }
}

pub fn offcut(offcut: Offcut) -> Text {
  "OFFCUT id={offcut.id} length={offcut.length} grade={offcut.grade.name}"
}

fn lengths(items: [Length]) -> Text {
  if items.is_empty() { "none" } else { items.map(length => "{length}").join(",") }
}
