// Runs the built server at its largest sizes, with a rack of 20,000 offcuts and jobs of 1,000
// pieces. The steps in `main` share one yard, which goes through a kill and a change of blade.
//
// It starts in an empty folder, with the program's path in PROGRAM and a free port in PORT.
import exec
import io
import net
import settings
import tasks
import ./built_server { ask, command, field, start, yard_file }

const grades: List<Text> = ["economy", "standard", "select"]

fn expect_refusal(port: net.Port) {
  exit_code = exec.run(command(port, []), timeout: 10s).code()
  if exit_code != 2 { panic("a start with no data ended with {exit_code}") }
}

// A refused start doesn't make the folder, or put anything in an empty one.
fn refuse_missing_data(port: net.Port) {
  expect_refusal(port)
  if io.exists("data") { panic("a refused start made the folder") }

  io.make_folders("data")
  expect_refusal(port)
  if not io.list_names("data").is_empty() { panic("a refused start wrote to the folder") }
}

fn fill_rack(port: net.Port) {
  _ = tasks.map_index(100, index => {
    terminal = net.connect("127.0.0.1", port)
    for n in 200 * index..200 * (index + 1) {
      _ = ask(terminal, "SAVE {300 + n * 37 % 1_200} {grades[n % 3]}")
    }
  })
}

const racers = 100  // Their jobs just fill one page of JOBS.

// Each terminal's best fit is the same offcut. Their jobs are left open.
fn race_for_offcuts(port: net.Port) {
  sources = tasks.map_index(racers, index => {
    terminal = net.connect("127.0.0.1", port)
    for request in ["ADD 1 1000 select", "QUOTE"] { _ = ask(terminal, request) }

    field(ask(terminal, "ACCEPT race-{index}"), "source")
  })

  if Set.of(sources).size != racers { panic("an offcut was given out twice") }
}

// Once the large job is finished, the racers' are the only open tickets that sort after `held`.
fn check_race_jobs_are_open(port: net.Port) {
  jobs = ask(net.connect("127.0.0.1", port), "JOBS held")
  if jobs.count("status=open") != racers { panic("the racers' jobs are missing") }
}

fn whole_rack(terminal: net.Conn) -> Text {
  var listing = "", page = ask(terminal, "RACK")
  while page.starts_with("OFFCUT") {
    listing.add(page)
    page = ask(terminal, "RACK {field(page, "id")}")
  }

  listing
}

// Each piece takes an offcut of its own. The report loses one, and all the rest have to come back.
fn give_back_offcuts(port: net.Port, report: Str, boards_used: Int) {
  terminal = net.connect("127.0.0.1", port)
  before = whole_rack(terminal)
  for request in ["ADD 1000 700 economy", "QUOTE"] { _ = ask(terminal, request) }

  lost_id = field(ask(terminal, "ACCEPT whim-{report}"), "source").trim_prefix("offcut-")
  _ = ask(terminal, "{report} 1")
  boards = ask(terminal, "JOB whim-{report}").count("source=offcut")
  if boards != 1_000 + boards_used { panic("the job has {boards} offcuts") }
  _ = ask(terminal, "CANCEL 2")
  if ask(terminal, "JOB whim-{report}").count("UNCUT") != 1_000 { panic("a piece isn't shown") }

  expected = offcut_lines(before).filter(line => field(line, "id") != lost_id)
  if offcut_lines(whole_rack(terminal)) != expected { panic("the rack isn't as it was") }
}

fn offcut_lines(listing: Str) -> List<Str> { listing.lines().filter(line => line != "OK") }

// Accepts a job of 1,000 pieces that each take an offcut, and cuts none of them.
fn hold_offcuts(port: net.Port) {
  terminal = net.connect("127.0.0.1", port)
  for request in ["ADD 1000 700 economy", "QUOTE", "ACCEPT held"] { _ = ask(terminal, request) }
}

// Returns the ids that are on the rack or in the plan of the job `held`.
fn whole_offcuts(terminal: net.Conn) -> List<Text> {
  boards = ask(terminal, "JOB held").lines().filter(line => line.contains("source=offcut-"))
  held = boards.map(line => copy field(line, "source").trim_prefix("offcut-"))
  (held + offcut_lines(whole_rack(terminal)).map(line => field(line, "id"))).sorted()
}

// The job is planned once for the new blade, and no offcut is lost or gets another id.
fn race_to_resume(port: net.Port) {
  clerk = net.connect("127.0.0.1", port)
  before = whole_offcuts(clerk)
  replies = tasks.map_index(racers, _ => ask(net.connect("127.0.0.1", port), "RESUME held"))
  if replies.any(reply => field(reply, "step") != "2") { panic("the job wasn't planned once") }
  if whole_offcuts(clerk) != before { panic("the offcuts aren't as they were") }
}

// Leaves a job of 1,000 pieces with only boards of 3000. Its last plan takes 500 new offcuts.
fn run_out_of_lengths(port: net.Port) {
  terminal = net.connect("127.0.0.1", port)
  for request in ["ADD 1000 1700 standard", "QUOTE", "ACCEPT bays", "OUT 1", "OUT 2"] {
    _ = ask(terminal, request)
  }

  for _ in 0..500 { _ = ask(terminal, "SAVE 1700 standard") }

  _ = ask(terminal, "OUT 3")
}

fn check_lengths_are_out(port: net.Port) {
  terminal = net.connect("127.0.0.1", port)
  _ = ask(terminal, "RESUME bays")
  job = ask(terminal, "JOB bays")
  if job.contains("USED") { panic("a missing board was recorded") }
  if job.count("source=offcut") != 500 { panic("the job didn't take the new offcuts") }
  if job.count("length=3000") != 500 { panic("the job asks for a length that's out") }
}

const large_job_pieces = 1_000
const cuts_per_split = 50

// `finished` has the numbers of the pieces that have been cut.
data LargeJob { price: Text, finished: Set<Text> = Set() }

fn begin_large_job(port: net.Port) -> LargeJob {
  terminal = net.connect("127.0.0.1", port)
  for n in 0..large_job_pieces {
    _ = ask(terminal, "ADD 1 {200 + n * 739 % 3_400} {grades[n % 3]}")
  }

  var job = LargeJob { price: field(ask(terminal, "QUOTE"), "price") }
  _ = ask(terminal, "ACCEPT large")
  _ = job.cut_half(terminal)
  job
}

fn LargeJob.finish(edit self, port: net.Port) {
  terminal = net.connect("127.0.0.1", port)
  last = @cut_half(terminal)
  if field(last, "status") != "finished" { panic("the job didn't finish") }
  if field(last, "price") != @price { panic("the price changed") }

  // Whatever the plan was, each split used up a board.
  splits = large_job_pieces / cuts_per_split
  if ask(terminal, "JOB large").count("USED") < splits { panic("the job's boards are missing") }
}

// Returns the reply to the last cut.
fn LargeJob.cut_half(edit self, terminal: net.Conn) -> Text {
  var reply = ask(terminal, "RESUME large")
  for n in 0..large_job_pieces / 2 {
    if n % cuts_per_split == 0 { reply = ask(terminal, "SPLIT {field(reply, "step")}") }
    if not @finished.add(field(reply, "piece")) { panic("a piece was cut twice") }
    reply = ask(terminal, "DONE {field(reply, "step")}")
  }

  reply
}

// Returns one of 100 names of the greatest length.
fn section(n: Int) -> Text { "{"x".repeat(30)}{(n % 100).zero_pad(2)}" }

fn hundred_section_yard() -> List<u8> {
  stock = List.filled_by(300, n => {
    "\{\"section\": \"{section(n)}\", \"grade\": \"{grades[n % 3]}\","
      + ` "per_metre": 3.20, "lengths": [2400, 3600]},`
  })

  yard_file.replace(`"stock": [`, "\"stock\": [{stock.join("\n")}")
}

// The list goes round the sections ten times, so each one's pieces are spread all through it.
fn cut_hundred_sections(port: net.Port) {
  terminal = net.connect("127.0.0.1", port)
  for n in 0..1_000 {
    _ = ask(terminal, "SAVE {300 + n * 37 % 1_200} {grades[n % 3]} {section(n)}")
    _ = ask(terminal, "ADD 1 {200 + n * 739 % 3_400} {grades[n % 3]} {section(n)}")
  }

  _ = ask(terminal, "QUOTE")
  var reply = ask(terminal, "ACCEPT mixed")
  for n in 0..1_000 {
    if n % 7 == 0 { reply = ask(terminal, "SPLIT {field(reply, "step")}") }
    piece = field(reply, "piece").to_int() else panic("a piece has no number")
    if field(reply, "section") != section(piece - 1) { panic("a piece is of the wrong section") }
    if field(reply, "section") != section(n / 10) { panic("the sections are out of order") }
    reply = ask(terminal, "DONE {field(reply, "step")}")
  }

  if field(reply, "status") != "finished" { panic("the mixed job didn't finish") }
}

fn main() {
  port = settings.port("PORT") else panic("PORT isn't set")
  io.save("yard.json", yard_file)
  refuse_missing_data(port)
  server = start(port, ["--new"])
  fill_rack(port)
  race_for_offcuts(port)
  give_back_offcuts(port, "SPLIT", boards_used: 1)
  give_back_offcuts(port, "OUT", boards_used: 0)
  run_out_of_lengths(port)
  check_lengths_are_out(port)
  var large_job = begin_large_job(port)
  hold_offcuts(port)

  _ = exec.stop(server, :kill, 10s)
  io.save("yard.json", hundred_section_yard().replace(`"kerf": 3`, `"kerf": 6`))
  restarted = start(port)
  race_to_resume(port)
  check_lengths_are_out(port)
  large_job.finish(port)
  check_race_jobs_are_open(port)
  cut_hundred_sections(port)
  if exec.stop(restarted, :term, 10s) is not :exited(0) { panic("the server didn't stop cleanly") }
}
