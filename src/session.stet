// Carries out a terminal's requests. A change is on disk before its reply is returned.
import server/rules
import ./protocol { Request }
import ./replies
import ./state { database }
import ./yard { Yard }

const page_size = 100

// Returns the lines of the reply that come before its OK.
pub fn run(request: Request, yard: Yard) -> List<Text> {
  match request {
    :prices => replies.prices(yard)
    :list_rack(after) => database.state().rack.page(after, page_size).map(replies.offcut)
    :save_offcut(length, grade) => {
      offcut = database.change(rules.no_caller(), (state, _) => state.rack.save(grade, length))
      [replies.offcut(offcut)]
    }
    :discard_offcut(id) => {
      database.change(rules.no_caller(), (state, _) => state.rack.discard(id))
      []
    }
  }
}
