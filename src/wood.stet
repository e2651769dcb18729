// The terms that wood is described in. All lengths are whole millimetres.

pub const max_length = 100_000

pub type Length = Int where 1 <= it <= max_length

pub table Grade | rank: Int {
  economy       | 1
  standard      | 2
  select        | 3
}
