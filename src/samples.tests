// Values that several modules' tests share.
import json
import ./wood { Section }
import ./yard { Yard }

pub const yard_file = """
  \{
    "kerf": 3,
    "shortest_offcut": 300,
    "fee_per_piece": 0.50,
    "stock": [
      \{ "grade": "economy", "per_metre": 2.00, "lengths": [2400] },
      \{ "grade": "standard", "per_metre": 3.20, "lengths": [3000, 2400, 4800] },
      \{ "grade": "select", "per_metre": 5.45, "lengths": [2400] }
    ]
  }
  """

pub const joist = Section.read("45x145") else panic("that's a good name")
pub const post = Section.read("90x90") else panic("that's a good name")

pub const mixed_yard_file = """
  \{
    "kerf": 3,
    "shortest_offcut": 300,
    "fee_per_piece": 0.50,
    "stock": [
      \{ "grade": "economy", "per_metre": 2.10, "lengths": [2400, 3000, 3600] },
      \{ "grade": "standard", "per_metre": 3.20, "lengths": [2400, 3000, 3600, 4800] },
      \{ "grade": "select", "per_metre": 5.45, "lengths": [2400, 3600] },
      \{ "section": "45x145", "grade": "standard", "per_metre": 6.00, "lengths": [3600, 4800] },
      \{ "section": "45x145", "grade": "select", "per_metre": 9.00, "lengths": [3600] },
      \{ "section": "90x90", "grade": "standard", "per_metre": 11.40, "lengths": [2400, 3000] }
    ]
  }
  """

pub fn yard() -> Yard {
  json.try_decode<Yard>(yard_file) else panic("the sample is valid")
}

pub fn mixed_yard() -> Yard {
  json.try_decode<Yard>(mixed_yard_file) else panic("the sample is valid")
}
