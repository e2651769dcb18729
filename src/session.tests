// Runs random days at the yard through the real server. The model is the wood itself: it does what
// each reply says, and checks that this is possible and gives each customer their order. It knows
// only the protocol and the sample yard's numbers.
import random
import server/scenarios { write_bytes }
import ./main
import ./samples

with scenarios

const kerf = 3
const shortest_offcut = 300
const grades: List<Text> = ["economy", "standard", "select"]

type Millimetres = Int where 1 <= it <= 2_400
type Few = Int where 1 <= it <= 3
type Rank = Int where 0 <= it <= 2
type Percent = Int where 0 <= it <= 100
type Terminal = left | right

// An idle terminal takes the order, and one that's at the saw makes the report.
data Turn { terminal: Terminal, line: Wanted, second_line: Wanted, report: Report }
data Wanted { count: Few, length: Millimetres, rank: Rank }
type Report = done | done_twice | split(Percent, Percent) | cancel

data Wood { length: Int, rank: Int }
data Record { kind: Text, fields: Map<Text, Text> }

fn Record.text(self, name: Str) -> Text { @fields.get(name) else panic("no field {name}") }
fn Record.int(self, name: Str) -> Int { @text(name).to_int() else panic("{name} isn't a number") }

fn Record.wood(self, length_field: Str) -> Wood {
  Wood { length: @int(length_field), rank: grades.find(@text("grade")) else panic("no such grade") }
}

fn ask(terminal: Str, request: Str) -> List<Record> {
  reply = write_bytes(terminal, "{request}\n", 10s).bytes().utf8_lossy()
  reply.lines().map(line => {
    words = line.words().list()
    var fields = Map<Text, Text>()
    for word in words {
      if word.cut('=') is (name, some(value)) { fields[name] = value }
    }

    Record { kind: words[0], fields }
  })
}

// The board on a saw.
data Bench { number: Int, length: Int, rest: Wood, pieces: Int = 0, sawdust: Int = 0 }
data Customer { price: Text, owed: Map<Int, Wood>, cut: Record, bench: Bench? = none }

data Model {
  offcuts: Map<Text, Wood> = Map(),        // Every whole offcut, whether or not a job holds it.
  customers: Map<Text, Customer> = Map(),  // By terminal.
  tickets: Int = 0,
}

fn only(records: [Record], kind: Str) -> Record {
  [record] = records.filter(one => one.kind == kind) else panic("expected one {kind}")
  record
}

fn Model.take_order(edit self, terminal: Str, lines: [Wanted]) {
  var owed = Map<Int, Wood>()
  for line in lines {
    _ = ask(terminal, "ADD {line.count} {line.length} {grades[line.rank]}")
    for _ in 0..line.count {
      owed[owed.size + 1] = Wood { length: line.length, rank: line.rank }
    }
  }

  price = only(ask(terminal, "QUOTE"), "TOTAL").text("price")
  @tickets += 1
  cut = only(ask(terminal, "ACCEPT t{@tickets}"), "CUT")
  @customers[terminal] = Customer { price, owed, cut }
}

// Returns the board that the instruction names, fetching it if it's a new one.
fn Model.fetch(edit self, customer: Customer) -> Bench {
  wood = customer.cut.wood("remaining")
  if customer.bench is some(bench) {
    expect bench.number == customer.cut.int("board") and bench.rest == wood
    return bench
  }

  source = customer.cut.text("source")
  if source == "full" {
    expect wood.length == 2_400 or (wood.rank == 1 and wood.length is 3_000 | 4_800)
  } else {
    expect @offcuts.swap_remove(source) == wood
  }

  Bench { number: customer.cut.int("board"), length: wood.length, rest: wood }
}

fn Model.put_away(edit self, bench: Bench, sound: [Int], reply: [Record]) {
  kept = sound.filter(length => length >= shortest_offcut)
  used = only(reply, "USED")
  expect used.int("length") == bench.length and used.int("blade") == bench.sawdust
  expect used.int("saved") == kept.sum() and used.int("scrap") == bench.rest.length - kept.sum()
  pieces = used.text("pieces").split(',').filter_map(word => word.to_int()).sum()
  expect pieces == bench.pieces
  expect pieces + used.int("blade") + used.int("saved") + used.int("scrap") == bench.length

  labels = reply.filter(record => record.kind == "OFFCUT")
  expect labels.map(label => label.wood("length"))
    == kept.map(length => Wood { ..bench.rest, length })
  for label in labels {
    source = "offcut-{label.int("id")}"
    expect not @offcuts.has(source)
    @offcuts[source] = label.wood("length")
  }
}

// Makes the cut that the customer's terminal asks for, and reports it.
fn Model.cut(edit self, terminal: Str, edit customer: Customer) -> List<Record> {
  var bench = @fetch(customer)
  piece = customer.owed.swap_remove(customer.cut.int("piece")) else panic("that piece isn't owed")
  expect customer.cut.int("length") == piece.length
  expect bench.rest.rank >= piece.rank and bench.rest.length >= piece.length

  rest = max(bench.rest.length - piece.length - kerf, 0)
  bench.pieces += piece.length
  bench.sawdust += bench.rest.length - piece.length - rest
  bench.rest.length = rest

  reply = ask(terminal, "DONE {customer.cut.int("step")}")
  is_used_up = reply.any(record => record.kind == "USED")
  if is_used_up { @put_away(bench, [rest], reply) }
  customer.bench = if is_used_up { none } else { bench }
  reply
}

fn Model.report(edit self, terminal: Str, report: Report) {
  var customer = @customers.swap_remove(terminal) else panic("the terminal is idle")
  step = customer.cut.int("step")
  reply = match report {
    :done | :done_twice => @cut(terminal, edit customer)
    :split(first_share, second_share) => {
      bench = @fetch(customer)
      first = bench.rest.length * first_share / 100
      sound = [first, (bench.rest.length - first) * second_share / 100].filter(length => length > 0)
      answer = ask(terminal, "SPLIT {step} {sound.map(length => "{length}").join(" ")}")
      @put_away(bench, sound, answer)
      customer.bench = none
      answer
    }
    :cancel => {
      answer = ask(terminal, "CANCEL {step}")
      if customer.bench is some(bench) { @put_away(bench, [bench.rest.length], answer) }
      answer
    }
  }

  if report is :done_twice { expect ask(terminal, "DONE {step}")[0].kind == "ERR" }

  job = only(reply, "JOB")
  expect job.text("price") == customer.price and job.int("unfinished") == customer.owed.size
  status = if report is :cancel {
    "canceled"
  } else if customer.owed.is_empty() {
    "finished"
  } else {
    "open"
  }

  expect job.text("status") == status
  if status == "open" {
    @customers[terminal] = Customer { ..customer, cut: only(reply, "CUT") }
  }
}

// Checks that every instruction can be carried out, that every order is filled, and that the rack
// ends up matching the wood.
fn run_day(turns: [Turn]) {
  settings = ["--listen", "127.0.0.1:8090", "--yard", "yard.json"]
  scenarios.run(main.main, settings: settings, files: [("yard.json", samples.yard_file)], () => {
    var model = Model {}
    for turn in turns {
      terminal = turn.terminal.name
      if model.customers.has(terminal) {
        model.report(terminal, turn.report)
      } else {
        model.take_order(terminal, [turn.line, turn.second_line])
      }
    }

    for terminal in model.customers.keys() {
      while model.customers.has(terminal) { model.report(terminal, :done) }
    }

    var listed = Map<Text, Wood>(), last_id = 0
    loop {
      page = ask("clerk", "RACK {last_id}").filter(record => record.kind == "OFFCUT")
      last_id = (page.last() else break).int("id")
      for record in page { listed["offcut-{record.int("id")}"] = record.wood("length") }
    }

    expect listed == model.offcuts
  })
}

test "a short day agrees with the wood" (turns: List<Turn>) { run_day(turns) }

// Generated days are mostly too short for the rack to fill, and for a job to hold several offcuts.
test "a long day agrees with the wood" {
  set_time_limit(120s)
  var rng = random.new(each(1, 2, 3))
  run_day(List.filled_by(300, _ => random_turn(edit rng)))
}

fn random_turn(edit rng: random.Rng) -> Turn {
  report: Report = match rng.below(10) {
    0 => :cancel
    1 => :done_twice
    2..=4 => :split(rng.below(101), rng.below(101))
    else => :done
  }

  terminal: Terminal = if rng.below(2) == 0 { :left } else { :right }
  Turn { terminal, line: random_line(edit rng), second_line: random_line(edit rng), report }
}

fn random_line(edit rng: random.Rng) -> Wanted {
  Wanted { count: 1 + rng.below(3), length: 1 + rng.below(2_400), rank: rng.below(3) }
}
