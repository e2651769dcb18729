// A model of the wood itself. It does what each of the real server's replies says, and checks that
// this is possible and gives each customer their order. It knows only the protocol and the numbers
// in the yard file, so don't have it call the server's code.
import tasks
import server/scenarios { close, kill, power_loss, send_sigterm, start, write_bytes }
import ../main
import ./records { only, read_reply, Record, refusal }
import ./shop { Millimetres, money, Rank, Section, Shop, Wanted, Wood }

const connections: List<Text> = ["left", "right", "clerk"]

pub type Percent = Int where 0 <= it <= 100
pub type Terminal = left | right

// An idle terminal takes the order, and one that's at the saw makes the report.
pub data Turn { terminal: Terminal, lines: [Wanted; 3], report: Report }
pub type Report = done | done_twice | split(Percent, Percent) | out | cancel

// A pick chooses among the day's yards, or the ids or open jobs that there are by then.
pub type Event =
  | turn(Turn)
  | save(length: Millimetres, rank: Rank, section: Section)
  | discard(pick: u8)
  | resume(terminal: Terminal, pick: u8)
  | race(pick: u8, left: Report, right: Report)
  | restart(how: Stop, pick: u8)

pub type Stop = sigterm | kill | power_loss

// Sends a request and reads its reply, after checking that only JOB shows UNCUT pieces.
fn ask_and_check(terminal: Str, request: Str) -> List<Record> {
  reply = write_bytes(terminal, "{request}\n", 10s).bytes().utf8_lossy()
  expect request.starts_with("JOB ") or not reply.contains("UNCUT")
  read_reply(reply)
}

// The board on a saw.
data Bench { number: Int, length: Int, rest: Wood, pieces: Int = 0, sawdust: Int = 0 }

// `shop` is the one that the job was accepted at, with the blade that it was last planned for, and
// without the lengths that have run out.
// `sections` has the section of each line of the list, and `plan` the boards that JOB last showed.
data Customer {
  shop: Shop,
  price: Text,
  sections: List<Section>,
  owed: Map<Int, Wood>,
  cut: Record,
  plan: List<Record>,
  bench: Bench? = none,
}

fn plan_of(ticket: Str) -> List<Record> {
  ask_and_check("clerk", "JOB {ticket}").filter(record => record.keyword == "BOARD")
}

// JOB shows just these pieces as uncut, as they were ordered, by rising number and just before its
// JOB line.
fn check_uncut(ticket: Str, pieces: Map<Int, Wood>) {
  reply = ask_and_check("clerk", "JOB {ticket}")
  uncut = reply.filter(record => record.keyword == "UNCUT")
  expect uncut.map(record => (record.int("piece"), record.wood("length")))
    == pieces.keys().sorted().map(number => (number, pieces[number]))
  expect reply.last_items(uncut.size + 2) == uncut + [only(reply, "JOB"), only(reply, "OK")]
}

// Returns all that a plan says about the boards of other sections, but for their numbers.
fn other_boards(plan: [Record], section: Section) -> List<List<Text>> {
  plan.filter(board => board.section() != section).map(board => copy board.words[1..])
}

// The sections that are still owed come one after another, in the order of their first lines.
fn Customer.check_sections(self) {
  owed = @sections.filter(section => @owed.values().any(piece => piece.section == section))
  planned = @plan.map(board => board.section())
  expect Set.of(planned) == Set.of(owed) and @cut.section() == owed[0]
  expect planned == planned.sorted_by(section => owed.find(section) else 0)
}

fn Customer.check_full_boards(self) {
  for board in @plan.filter(board => board.text("source") == "full") {
    wood = board.wood("length")
    expect @shop.lengths(wood).any(length => length == wood.length)
  }
}

// Returns the refusal that this report on the job's current step has to get, if any.
fn Customer.refusal_of(self, report: Report) -> Text? {
  if report is not :out { return none }
  if @bench is not none { return "not_full" }
  if @cut.text("source") != "full" { return none }
  shop = @shop.without(@cut.wood("remaining"))
  is_needed = @owed.values().any(piece => shop.lengths(piece).all(length => length < piece.length))
  if is_needed { "needed" } else { none }
}

// A terminal that's at the saw, and the last instruction that it was given.
data Seat { ticket: Text, cut: Record }

data Model {
  shop: Shop,
  offcuts: Map<Text, Wood> = Map(),          // Every whole offcut, whether or not a job holds it.
  customers: Map<Text, Customer> = Map(),    // Those whose jobs are open, by ticket.
  seats: Map<Text, Seat> = Map(),            // By terminal.
  uncut: Map<Text, Map<Int, Wood>> = Map(),  // What each ended job still owed, by ticket.
  tickets: Int = 0,
  last_id: Int = 0,
}

fn Model.take_order(edit self, terminal: Str, lines: [Wanted]) {
  var owed = Map<Int, Wood>(), sections = List<Section>(), total = 0
  for line in lines {
    piece = Wood { length: line.length, rank: line.rank, section: line.section }
    reply = ask_and_check(terminal, "ADD {line.count} {piece.words()}")
    cents = @shop.price(line) else {
      expect refusal(reply) == if @shop.has(line.section) { "not_sold" } else { "section" }
      continue
    }

    expect only(reply, "LINE").text("price") == money(cents)
    expect only(reply, "LINE").wood("length") == piece
    total += cents
    sections.push(line.section)
    for _ in 0..line.count { owed[owed.size + 1] = piece }
  }

  quote = ask_and_check(terminal, "QUOTE")
  if owed.is_empty() {
    expect refusal(quote) == "empty"
    return
  }

  price = money(total)
  expect only(quote, "TOTAL").text("price") == price
  @tickets += 1
  ticket = "t{@tickets}"
  accepted = ask_and_check(terminal, "ACCEPT {ticket}")
  expect only(accepted, "JOB").text("price") == price
  plan = plan_of(ticket)
  expect plan == quote.filter(record => record.keyword == "BOARD")
  @customers[ticket] = Customer {
    shop: @shop,
    price,
    sections,
    owed,
    cut: only(accepted, "CUT"),
    plan,
  }

  @follow(terminal, ticket, accepted)
}

// Returns the board that the instruction names, fetching it if it's a new one.
fn Model.fetch(edit self, customer: Customer) -> Bench {
  wood = customer.cut.wood("remaining")
  if customer.bench is some(bench) {
    expect bench.number == customer.cut.int("board") and bench.rest == wood
    return bench
  }

  source = customer.cut.text("source")
  if source == "full" {
    expect customer.shop.lengths(wood).any(length => length == wood.length)
  } else {
    expect @offcuts.swap_remove(source) == wood
  }

  Bench { number: customer.cut.int("board"), length: wood.length, rest: wood }
}

fn Model.put_away(edit self, shop: Shop, bench: Bench, sound: [Int], reply: [Record]) {
  kept = sound.filter(length => length >= shop.shortest_offcut)
  used = only(reply, "USED")
  expect used.section() == bench.rest.section
  expect used.int("length") == bench.length and used.int("blade") == bench.sawdust
  expect used.int("saved") == kept.sum() and used.int("scrap") == bench.rest.length - kept.sum()
  pieces = used.text("pieces").split(',').filter_map(word => word.to_int()).sum()
  expect pieces == bench.pieces
  expect pieces + used.int("blade") + used.int("saved") + used.int("scrap") == bench.length

  labels = reply.filter(record => record.keyword == "OFFCUT")
  expect labels.map(label => label.wood("length"))
    == kept.map(length => Wood { ..bench.rest, length })
  for label in labels { @write_on(label) }
}

// No id is used twice, even if its offcut is long gone.
fn Model.write_on(edit self, label: Record) {
  @last_id += 1
  expect label.int("id") == @last_id
  @offcuts["offcut-{@last_id}"] = label.wood("length")
}

// Returns the whole offcuts that no job's plan names. Each that a plan does name has to be as the
// plan describes it, and in no other plan.
fn Model.free_offcuts(self) -> Map<Text, Wood> {
  var free = copy @offcuts
  for ticket, customer in @customers {
    boards = plan_of(ticket)
    expect boards == customer.plan
    for board in boards[Int(customer.bench is not none)..] {
      source = board.text("source")
      if source != "full" { expect free.swap_remove(source) == board.wood("length") }
    }
  }

  free
}

fn list_rack(section: Str) -> Map<Text, Wood> {
  var listed = Map<Text, Wood>(), last_id = 0
  loop {
    page = ask_and_check("clerk", "RACK {last_id} {section}")
      .filter(record => record.keyword == "OFFCUT")
    last_id = (page.last() else break).int("id")
    for record in page { listed["offcut-{record.int("id")}"] = record.wood("length") }
  }

  listed
}

// The sections take turns to be listed alone.
fn Model.check_rack(self) {
  var free = @free_offcuts()
  expect list_rack("") == free

  section = Section.all[@last_id % 3]
  free.retain((_, wood) => wood.section == section)
  expect list_rack(section.spelling) == free
}

fn Model.save(edit self, wood: Wood) {
  reply = ask_and_check("clerk", "SAVE {wood.words()}")
  if not @shop.has(wood.section) {
    expect refusal(reply) == "section"
    return
  }

  label = only(reply, "OFFCUT")
  expect label.wood("length") == wood
  @write_on(label)
}

// The id may be free, held by a job, gone or not given out yet.
fn Model.discard(edit self, id: Int) {
  is_free = @free_offcuts().has("offcut-{id}")
  expect refusal(ask_and_check("clerk", "DISCARD {id}"))
    == if is_free { none } else { some("no_offcut") }
  if is_free { _ = @offcuts.swap_remove("offcut-{id}") }
}

// Makes the cut that the customer's instruction asks for, with the blade that's on the saw now.
// `reply` is the answer to its DONE.
fn Model.cut(edit self, edit customer: Customer, reply: [Record]) {
  var bench = @fetch(customer)
  piece = customer.owed.swap_remove(customer.cut.int("piece")) else panic("that piece isn't owed")
  expect customer.cut.int("length") == piece.length and bench.rest.section == piece.section
  expect bench.rest.rank >= piece.rank and bench.rest.length >= piece.length

  rest = max(bench.rest.length - piece.length - @shop.kerf, 0)
  bench.pieces += piece.length
  bench.sawdust += bench.rest.length - piece.length - rest
  bench.rest.length = rest

  is_used_up = reply.any(record => record.keyword == "USED")
  if is_used_up { @put_away(customer.shop, bench, [rest], reply) }
  customer.bench = if is_used_up { none } else { bench }
}

fn sound_lengths(cut: Record, first_share: Percent, second_share: Percent) -> List<Int> {
  first = cut.int("remaining") * first_share / 100
  [first, (cut.int("remaining") - first) * second_share / 100].filter(length => length > 0)
}

// Returns the line that makes this report on the instruction `cut`.
fn Report.request(self, cut: Record) -> Text {
  step = cut.int("step")
  match self {
    :done | :done_twice => "DONE {step}"
    :split(first, second) =>
      "SPLIT {step} {sound_lengths(cut, first, second).map(length => "{length}").join(" ")}"
    :out => "OUT {step}"
    :cancel => "CANCEL {step}"
  }
}

// Does to the wood what a report said, once the server has taken it.
fn Model.carry_out(edit self, terminal: Str, ticket: Str, report: Report, reply: [Record]) {
  var customer = @customers.swap_remove(ticket) else panic("the job has ended")
  match report {
    :done | :done_twice => @cut(edit customer, reply)
    :split(first, second) => {
      bench = @fetch(customer)
      @put_away(customer.shop, bench, sound_lengths(customer.cut, first, second), reply)
      customer.bench = none
    }
    :out => {
      expect reply.map(record => copy record.keyword) == ["JOB", "CUT", "OK"]
      expect only(reply, "CUT").int("board") == customer.cut.int("board")
      (source, missing) = (customer.cut.text("source"), customer.cut.wood("remaining"))
      if source == "full" {
        customer.shop = customer.shop.without(missing)
      } else {
        expect @offcuts.swap_remove(source) == missing
      }
    }
    :cancel => if customer.bench is some(bench) {
      @put_away(customer.shop, bench, [bench.rest.length], reply)
    }
  }

  job = only(reply, "JOB")
  expect job.text("price") == customer.price and job.int("unfinished") == customer.owed.size
  status = if report is :cancel {
    "canceled"
  } else if customer.owed.is_empty() {
    "finished"
  } else {
    "open"
  }

  expect job.text("status") == status
  if status == "open" {
    expect only(reply, "CUT").int("step") == customer.cut.int("step") + 1
    plan = plan_of(ticket)
    section = customer.cut.section()
    expect other_boards(plan, section) == other_boards(customer.plan, section)
    @customers[ticket] = Customer { ..customer, cut: only(reply, "CUT"), plan }
  } else {
    check_uncut(ticket, customer.owed)
    @uncut[ticket] = customer.owed
  }

  @follow(terminal, ticket, reply)
}

// Checks that the reply gives the job's one instruction, or sends the terminal back to the counter
// if the job has ended.
fn Model.follow(edit self, terminal: Str, ticket: Str, reply: [Record]) {
  is_at_saw = only(reply, "OK").words.has("saw")
  expect is_at_saw == @customers.has(ticket)
  customer = @customers.get(ticket) else {
    _ = @seats.swap_remove(terminal)
    return
  }

  expect only(reply, "CUT") == customer.cut
  customer.check_sections()
  customer.check_full_boards()
  @seats[terminal] = Seat { ticket, cut: customer.cut }
}

fn Model.report(edit self, terminal: Str, seat: Seat, report: Report) {
  request = report.request(seat.cut)
  reply = ask_and_check(terminal, request)

  // Another terminal may have reported since this one was told what to cut.
  if @customers.get(seat.ticket)?.cut != seat.cut {
    expect refusal(reply) == "stale"
    @follow(terminal, seat.ticket, ask_and_check(terminal, "NEXT"))
    return
  }

  if @customers[seat.ticket].refusal_of(report) is some(reason) {
    expect refusal(reply) == reason
    return
  }

  @carry_out(terminal, seat.ticket, report, reply)
  if report is :done_twice {
    expect refusal(ask_and_check(terminal, request))
      == if @seats.has(terminal) { "stale" } else { "at_counter" }
  }
}

fn Model.take_turn(edit self, turn: Turn) {
  terminal = turn.terminal.name
  if @seats.get(terminal) is some(seat) {
    @report(terminal, seat, turn.report)
  } else {
    @take_order(terminal, turn.lines)
  }
}

fn Model.open_ticket(self, pick: u8) -> Text? {
  if @customers.is_empty() { none } else { @customers.keys()[pick % @customers.size] }
}

// The terminals all resume the job at the same time.
fn Model.resume(edit self, terminals: [Str], ticket: Str) {
  replies = tasks.map(terminals, terminal => ask_and_check(terminal, "RESUME {ticket}"))
  offcuts_before = @last_id
  has_put_away = @change_blade(ticket, replies)
  records = replies.flat_map(reply => copy reply)
  expect records.count(record => record.keyword == "USED") == Int(has_put_away)
  expect records.count(record => record.keyword == "OFFCUT") == @last_id - offcuts_before
  for at, terminal in terminals { @follow(terminal, ticket, replies[at]) }
}

// If the job is open and was planned for another blade, it takes one step, and a board that was
// begun leaves the saw. Returns whether one did.
fn Model.change_blade(edit self, ticket: Str, replies: [List<Record>]) -> Bool {
  customer = copy @customers.get(ticket) else return false
  if customer.shop.kerf == @shop.kerf { return false }

  reply = replies.first_where(one => one[0].keyword == "USED") else replies[0]
  if customer.bench is some(bench) { @put_away(customer.shop, bench, [bench.rest.length], reply) }

  job = only(reply, "JOB")
  expect job.text("price") == customer.price and job.int("unfinished") == customer.owed.size
  cut = only(reply, "CUT")
  expect cut.int("step") == customer.cut.int("step") + 1
  shop = Shop { ..customer.shop, kerf: @shop.kerf }
  @customers[ticket] = Customer { ..customer, shop, cut, plan: plan_of(ticket), bench: none }
  customer.bench is not none
}

// Two terminals report on the job's step at the same time, and just one of the reports counts,
// unless both have to be refused.
fn Model.race(edit self, ticket: Str, reports: [(Terminal, Report)]) {
  @resume(reports.map(((terminal, _)) => terminal.name), ticket)

  cut = @customers[ticket].cut
  replies =
    tasks.map(reports, ((terminal, report)) => ask_and_check(terminal.name, report.request(cut)))
  refusals = replies.map(reply => refusal(reply))
  if_first = reports.map(((_, report)) => @customers[ticket].refusal_of(report))
  winner = refusals.find_where(reason => reason is none) else {
    expect refusals == if_first
    return
  }

  // The other was stale, unless it came first and had to be refused.
  expect refusals.count(reason => reason is none) == 1 and if_first[winner] is none
  for at, reason in refusals { expect reason == "stale" or reason == if_first[at] }

  @carry_out(reports[winner].0.name, ticket, reports[winner].1, replies[winner])
}

fn start_at_yard(number: Int, options: [Text] = []) {
  arguments: List<Text> = ["--listen", "127.0.0.1:8090", "--yard", "yard-{number}.json"]
  start(arguments + options)
  for name in connections { expect ask_and_check(name, "HELP")[0].keyword == "USAGE" }
}

// The saw gets the new yard file's blade. Only new orders use the rest of that file.
fn Model.restart(edit self, how: Stop, shops: [Shop], number: Int) {
  match how {
    :sigterm => send_sigterm()
    :kill => kill()
    :power_loss => power_loss()
  }

  for name in connections { close(name) }

  start_at_yard(number)
  @shop = shops[number]
  seats = replace(edit @seats, Map())
  for terminal, seat in seats { @resume([terminal], seat.ticket) }
}

// Checks that every instruction can be carried out, that every order is filled, and that the rack
// matches the wood after every event. The day begins at `shop`, and a restart may change to
// `other`.
pub fn run_day(shop: Shop, other: Shop, events: [Event]) {
  (first, second) = (shop.file(), other.file())
  files: List<(Str, [u8])> = [("yard-0.json", first), ("yard-1.json", second)]
  scenarios.run(main.main, autostart: false, files: files, () => {
    start_at_yard(0, ["--new"])
    var model = Model { shop }
    for event in events {
      match event {
        :turn(turn) => model.take_turn(turn)
        :save(length, rank, section) => model.save(Wood { length, rank, section })
        :discard(pick) => model.discard(model.last_id + 1 - pick % (model.last_id + 2))
        :resume(terminal, pick) => if model.open_ticket(pick) is some(ticket) {
          model.resume([terminal.name], ticket)
        }
        :race(pick, left, right) => if model.open_ticket(pick) is some(ticket) {
          model.race(ticket, [(:left, left), (:right, right)])
        }
        :restart(how, pick) => model.restart(how, [shop, other], pick % 2)
      }

      model.check_rack()
    }

    for ticket, pieces in model.uncut { check_uncut(ticket, pieces) }

    for ticket in model.customers.keys() {
      check_uncut(ticket, Map())
      model.resume(["left"], ticket)
      while model.seats.get("left") is some(seat) { model.report("left", seat, :done) }
    }

    model.check_rack()
  })
}
