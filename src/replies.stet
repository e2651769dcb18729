// The lines that replies are made of. Each is a word in capitals, and then `name=value` fields.
import ./rack { Offcut }

pub fn offcut(offcut: Offcut) -> Text {
  "OFFCUT id={offcut.id} length={offcut.length} grade={offcut.grade.name}"
}
