// Values that several modules' tests share.
import json
import ./wood { plain, Section }
import ./yard { Yard }

// A smaller yard with no sections, whose lengths aren't in order.
pub const plain_yard_file = """
  \{
    "kerf": 3,
    "shortest_offcut": 300,
    "fee_per_piece": 0.50,
    "stock": [
      \{ "grade": "economy", "per_metre": 2.00, "lengths": [2400] },
      \{ "grade": "standard", "per_metre": 3.20, "lengths": [3000, 2400, 4800] },
      \{ "grade": "select", "per_metre": 5.45, "lengths": [2400] }
    ]
  }
  """

// The yard that README.md and the scripts use, which has three sections.
pub const mixed_yard_file: Str = embed "../yard.json"

pub const joist = Section.read("45x145") else panic("that's a good name")
pub const post = Section.read("90x90") else panic("that's a good name")

// The mixed yard's sections, for a test to generate.
pub table StockedSection | section: Section {
  plain                  | plain
  joist                  | joist
  post                   | post
}

// Returns either yard file with another blade.
pub fn with_blade(yard_file: Str, kerf: Int) -> Text {
  expect yard_file.contains(`"kerf": 3,`)
  yard_file.replace(`"kerf": 3,`, "\"kerf\": {kerf},")
}

pub fn plain_yard() -> Yard {
  json.try_decode<Yard>(plain_yard_file) else panic("the sample is valid")
}

pub fn mixed_yard() -> Yard {
  json.try_decode<Yard>(mixed_yard_file) else panic("the sample is valid")
}
