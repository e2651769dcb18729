// The lines that replies are made of. Each is a word in capitals, and then `name=value` fields.
import ./rack { Offcut }
import ./wood { Length }
import ./yard { Yard }

pub fn prices(yard: Yard) -> List<Text> {
  saw = "SAW kerf={yard.kerf} shortest_offcut={yard.shortest_offcut} fee={yard.fee_per_piece}"
  [saw] + yard.stock.map(stock => {
    "STOCK grade={stock.grade.name} per_metre={stock.per_metre} lengths={lengths(stock.lengths)}"
  })
}

pub fn offcut(offcut: Offcut) -> Text {
  "OFFCUT id={offcut.id} length={offcut.length} grade={offcut.grade.name}"
}

fn lengths(items: [Length]) -> Text {
  if items.is_empty() { "none" } else { items.map(length => "{length}").join(",") }
}
