// Carries out a terminal's requests. A change is on disk before its reply is returned.
import server/rules
import ./job { Job }
import ./order { Order }
import ./planner
import ./protocol { CounterRequest, Request, SawRequest }
import ./rack { Rack }
import ./refusal { Refusal }
import ./replies
import ./state { database, State, Ticket }
import ./yard { Yard }

const page_size = 100

// A job is in the store, so several sessions may be at the saw for it. Its step keeps them in line.
pub type Session = counter(Order) | saw(Ticket)

pub fn new(yard: Yard) -> Session { :counter(Order(yard)) }

// Returns the lines of the reply that come before its OK.
pub fn Session.run(edit self, request: Request, yard: Yard) -> List<Text> {
  // A list counts as quoted only if this reply ends with its total, or if it was quoted already and
  // hasn't changed.
  claim if self is :counter(order) and order.is_quoted {
    if request is :at_counter(:quote) {
      succeeds and result.last() == "TOTAL price={order.total()}"
    } else {
      self == old self
    }
  }

  // Only the counter's own commands change its list or its quote, and only going to the saw drops
  // them.
  claim if old self is :counter(_) and request is not :at_counter(_) {
    self == old self or (succeeds and self is :saw(_) and request is :accept(_) | :resume(_))
  }

  // What's accepted is that list, under the ticket that was asked for.
  claim before State.accept(_, ticket, order) {
    request == :accept(ticket) and old self == :counter(order)
  }

  // Every cut that the operator is given allows for the blade that's on the saw.
  claim before replies.instruction(job, _) {
    every board in job.plan { board.kerf == yard.kerf }
  }

  match request {
    :at_counter(inner) => {
      :counter(order) = edit self else fail Refusal.at_saw
      run_at_counter(edit order, inner)
    }
    :at_saw(inner) => {
      :saw(ticket) = self else fail Refusal.at_counter
      (job, lines) = run_at_saw(ticket, inner)
      lines + @follow(ticket, job, yard)
    }
    :accept(ticket) => {
      :counter(order) = self else fail Refusal.at_saw
      if not order.is_quoted { fail Refusal.not_quoted }
      job = database.change(rules.no_caller(), (state, _) => state.accept(ticket, order))
      @follow(ticket, job, yard)
    }
    :resume(ticket) => @follow(ticket, database.state().job(ticket), yard)
    :leave => {
      if self is :counter(_) { fail Refusal.at_counter }
      self = new(yard)
      []
    }
    :show_job(ticket) => replies.job_in_full(ticket, database.state().job(ticket))
    :list_jobs(after) => {
      jobs = database.state().open_jobs(after, page_size)
      jobs.map(((ticket, job)) => replies.job_summary(ticket, job))
    }
    :help => protocol.help()
    :prices => replies.prices(yard)
    :list_rack(after, section) =>
      database.state().rack.page(after, page_size, section).map(replies.offcut)
    :save_offcut(length, grade, section) => {
      if not yard.has_section(section) { fail Refusal.section }
      offcut = database.change(rules.no_caller(), (state, _) => {
        state.rack.save(grade, length, section)
      })

      [replies.offcut(offcut)]
    }
    :discard_offcut(id) => {
      database.change(rules.no_caller(), (state, _) => state.rack.discard(id))
      []
    }
  }
}

// Goes to the saw and gives the job's next cut. If there's none, it stays at the counter or goes
// back there. A job that was planned for another blade is planned again first. Only RESUME can find
// one, since the blade changes only at a restart.
fn Session.follow(edit self, ticket: Ticket, take found: Job, yard: Yard) -> List<Text> {
  (job, lines) = if found.needs_new_plan(yard.kerf) {
    report(ticket, (job, rack) => job.change_blade(yard.kerf, edit rack))
  } else {
    (found, [])
  }

  summary = replies.job_summary(ticket, job)
  cut = job.next_cut() else {
    if self is :saw(_) { self = new(yard) }
    return lines + [summary]
  }

  self = :saw(ticket)
  lines + [summary, replies.instruction(job, cut)]
}

fn run_at_counter(edit order: Order, request: CounterRequest) -> List<Text> {
  match request {
    :add(count, length, grade, section) => {
      line = order.add(count, length, grade, section)
      [replies.order_line(order.lines.size, line)]
    }
    :remove(number) => {
      order.remove(number)
      replies.order(order)
    }
    :clear => {
      order.clear()
      []
    }
    :list => replies.order(order)
    :quote => {
      order.mark_quoted()
      boards = planner.plan(order.pieces(), database.state().rack, order.yard)
      replies.plan(boards, 1, order.yard) + replies.order(order)
    }
  }
}

// Returns the job as the request left it, and the lines that say what the request did.
fn run_at_saw(ticket: Ticket, request: SawRequest) -> (Job, List<Text>) {
  match request {
    :next => (database.state().job(ticket), [])
    :done(step) => report(ticket, (job, rack) => job.finish_cut(step, edit rack))
    :split(step, sound) => report(ticket, (job, rack) => job.report_split(step, sound, edit rack))
    :out(step) => report(ticket, (job, rack) => job.report_out(step, edit rack))
    :cancel(step) => report(ticket, (job, rack) => job.cancel(step, edit rack))
  }
}

fn report(
  ticket: Ticket,
  apply: pure fn(edit Job, edit Rack) fails Refusal uses nothing,
) -> (Job, List<Text>) {
  (used_before, job) = database.change(rules.no_caller(), (state, _) => {
    (state.job(ticket).used.size, state.edit_job(ticket, apply))
  })

  lines = replies.used_boards(job.used[used_before..], used_before + 1)
  (job, lines)
}
