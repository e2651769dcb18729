// The lines that replies are made of. Each is a word in capitals, and then `name=value` fields.
import ./order { Line, Order }
import ./rack { Offcut }
import ./wood { Length }
import ./yard { Yard }

pub fn prices(yard: Yard) -> List<Text> {
  saw = "SAW kerf={yard.kerf} shortest_offcut={yard.shortest_offcut} fee={yard.fee_per_piece}"
  [saw] + yard.stock.map(stock => {
    "STOCK grade={stock.grade.name} per_metre={stock.per_metre} lengths={lengths(stock.lengths)}"
  })
}

pub fn order(order: Order) -> List<Text> {
  lines = List.filled_by(order.lines.size, at => order_line(at + 1, order.lines[at]))
  lines + ["TOTAL price={order.total()}"]
}

pub fn order_line(number: Int, line: Line) -> Text {
  "LINE number={number} count={line.count} length={line.length} grade={line.grade.name}"
    + " price={line.price}"
}

pub fn offcut(offcut: Offcut) -> Text {
  "OFFCUT id={offcut.id} length={offcut.length} grade={offcut.grade.name}"
}

fn lengths(items: [Length]) -> Text {
  if items.is_empty() { "none" } else { items.map(length => "{length}").join(",") }
}
