// Takes backups and restores them by the very commands that README.md gives, with the built server
// and the real disk.
//
// It starts in an empty folder, with the program's path in PROGRAM and a free port in PORT.
import exec
import io
import net
import settings
import ./built_server { ask, start, yard_file }

const readme = embed "../README.md"

// The indented blocks under Backups. The first takes one, and the second restores it.
fn readme_commands() -> List<Text> {
  text = readme.utf8() else panic("README.md isn't text")
  section = text.cut_text("\n## Backups\n").1 else panic("README.md has no Backups")
  section.split_text("\n\n").filter(block => block.starts_with("    ")).map(block => copy block)
}

// Runs the commands with the backup's name in place of the README's. Returns whether they
// succeeded, and checks that they said why if they didn't.
fn run(commands: Str, name: Str) -> Bool {
  example = commands.words().first_where(word => word.starts_with("OTHER_DISK/"))
    else panic("the commands name no backup")
  line: Text = commands.replace(example, "'OTHER_DISK/{name}'")
  outcome = exec.run(exec.any_shell("sh", line), timeout: 30s)
  if outcome.code() != 0 and outcome.error.is_empty() { panic("{line} failed without a word") }
  outcome.code() == 0
}

fn back_up(name: Str) -> Bool { run(readme_commands()[0], name) }
fn restore(name: Str) -> Bool { run(readme_commands()[1], name) }

// Starts the server, sends the requests and stops it. Returns their replies.
fn visit(port: net.Port, requests: [Str], options: [Text] = []) -> Text {
  server = start(port, options)
  terminal = net.connect("127.0.0.1", port)
  replies = requests.map(request => ask(terminal, request))
  if exec.stop(server, :term, 10s) is not :exited(0) { panic("the server didn't stop cleanly") }
  replies.join("")
}

const second_monday = """
  OFFCUT id=1 length=1000 grade=select
  OFFCUT id=2 length=2000 grade=standard
  OK
  JOB ticket=beam status=open price=13.30 finished=0 unfinished=1
  OK

  """

fn back_up_on_two_mondays(port: net.Port) {
  _ = visit(port, ["SAVE 1000 select"], ["--new"])
  if not back_up("monday") { panic("the first backup failed") }

  _ = visit(port, ["SAVE 2000 standard", "ADD 1 4000 standard", "QUOTE", "ACCEPT beam"])
  name = if back_up("monday") { "monday" } else { "next-monday" }
  if name != "monday" and not back_up(name) { panic("a backup under a new name failed") }

  for round in 1..=3 {
    _ = visit(port, ["SAVE 700 economy"])
    if not restore(name) { panic("restore {round} failed") }
    yard = visit(port, ["RACK", "JOBS"])
    if yard != second_monday { panic("restore {round} gave {yard}") }
  }
}

fn main() {
  port = settings.port("PORT") else panic("PORT isn't set")
  io.save("yard.json", yard_file)
  io.make_folders("OTHER_DISK")
  back_up_on_two_mondays(port)
}
