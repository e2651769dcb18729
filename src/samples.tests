// Values that several modules' tests share.
import json
import ./yard { Yard }

pub const yard_file = """
  \{
    "kerf": 3,
    "shortest_offcut": 300,
    "fee_per_piece": 0.50,
    "stock": [
      \{ "grade": "economy", "per_metre": 2.00, "lengths": [2400] },
      \{ "grade": "standard", "per_metre": 3.20, "lengths": [3000, 2400, 4800] },
      \{ "grade": "select", "per_metre": 5.45, "lengths": [2400] }
    ]
  }
  """

pub fn yard() -> Yard {
  json.try_decode<Yard>(yard_file) else panic("the sample is valid")
}
