// Carries out a terminal's requests. A change is on disk before its reply is returned.
import server/rules
import ./order { Order }
import ./planner
import ./protocol { CounterRequest, Request }
import ./refusal { Refusal }
import ./replies
import ./state { database }
import ./yard { Yard }

const page_size = 100

pub type Session { order: Order = Order() }

pub fn Session.new() -> Session { Session {} }

// Returns the lines of the reply that come before its OK.
pub fn Session.run(edit self, request: Request, yard: Yard) -> List<Text> {
  match request {
    :at_counter(inner) => @run_at_counter(inner, yard)
    :prices => replies.prices(yard)
    :list_rack(after) => database.state().rack.page(after, page_size).map(replies.offcut)
    :save_offcut(length, grade) => {
      offcut = database.change(rules.no_caller(), (state, _) => state.rack.save(grade, length))
      [replies.offcut(offcut)]
    }
    :discard_offcut(id) => {
      database.change(rules.no_caller(), (state, _) => state.rack.discard(id))
      []
    }
  }
}

fn Session.run_at_counter(edit self, request: CounterRequest, yard: Yard) -> List<Text> {
  match request {
    :add(count, length, grade) => {
      line = @order.add(count, length, grade, yard)
      [replies.order_line(@order.lines.size, line)]
    }
    :remove(number) => {
      @order.remove(number)
      replies.order(@order)
    }
    :clear => {
      @order = Order()
      []
    }
    :list => replies.order(@order)
    :quote => {
      if @order.lines.is_empty() { fail Refusal.empty }
      boards = planner.plan(@order.pieces(), database.state().rack.offcuts(), yard)
      replies.plan(boards, yard) + replies.order(@order)
    }
  }
}
