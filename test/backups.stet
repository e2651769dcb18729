// Takes backups and restores them by the very commands that README.md gives, with the built server
// and the real disk.
//
// It starts in an empty folder, with the program's path in PROGRAM and a free port in PORT.
import exec
import io
import net
import random
import settings
import ./built_server { ask, start, yard_file }

const readme = embed "../README.md"
const backup_script = embed "../backup.sh"

// The indented blocks under Backups. The first takes one, and the second restores it.
fn readme_commands() -> List<Text> {
  text = readme.utf8() else panic("README.md isn't text")
  section = text.cut_text("\n### Backups\n").1 else panic("README.md has no Backups")
  section.split_text("\n\n").filter(block => block.starts_with("    ")).map(block => copy block)
}

type Trouble = nothing | server_running | disk_full

// Runs the commands with the backup's name in place of the README's. Returns whether they
// succeeded, and checks that they said why if they didn't.
fn run(commands: Str, name: Str, trouble: Trouble) -> Bool {
  example = commands.words().first_where(word => word.starts_with("OTHER_DISK/"))
    else panic("the commands name no backup")
  limit = if trouble is :disk_full { "ulimit -f 1\n" } else { "" }
  line: Text = limit + commands.replace(example, "'OTHER_DISK/{name}'")
  outcome = exec.run(exec.any_shell("sh", line), timeout: 30s)
  if outcome.code() != 0 and outcome.error.is_empty() { panic("{line} failed without a word") }
  outcome.code() == 0
}

fn back_up(name: Str, trouble: Trouble = :nothing) -> Bool {
  run(readme_commands()[0], name, trouble)
}

fn restore(name: Str, trouble: Trouble = :nothing) -> Bool {
  run(readme_commands()[1], name, trouble)
}

// Starts the server, sends the requests and stops it. Returns their replies.
fn visit(port: net.Port, requests: [Str], options: [Text] = []) -> Text {
  server = start(port, options)
  terminal = net.connect("127.0.0.1", port)
  replies = requests.map(request => ask(terminal, request))
  if exec.stop(server, :term, 10s) is not :exited(0) { panic("the server didn't stop cleanly") }
  replies.join("")
}

const second_monday = """
  OFFCUT id=1 length=1000 grade=select
  OFFCUT id=2 length=2000 grade=standard
  OK
  JOB ticket=beam status=open price=13.30 finished=0 unfinished=1
  OK

  """

fn back_up_on_two_mondays(port: net.Port) {
  _ = visit(port, ["SAVE 1000 select"], ["--new"])
  if not back_up("monday") { panic("the first backup failed") }

  _ = visit(port, ["SAVE 2000 standard", "ADD 1 4000 standard", "QUOTE", "ACCEPT beam"])
  if back_up("monday") { panic("a backup replaced one of the same name") }
  if not back_up("next-monday") { panic("a backup under a new name failed") }

  for round in 1..=3 {
    _ = visit(port, ["SAVE 700 economy"])
    if not restore("next-monday") { panic("restore {round} failed") }
    yard = visit(port, ["RACK", "JOBS"])
    if yard != second_monday { panic("restore {round} gave {yard}") }
  }
}

// The owner has backups that were made by cp, and some have a later copy inside them.
fn restore_copied_folders(port: net.Port) {
  copy_folder = exec.any_shell("sh", "cp -a data OTHER_DISK/monday")
  first = visit(port, ["SAVE 1000 select"], ["--new"])
  _ = exec.output(copy_folder)
  _ = visit(port, ["SAVE 700 economy"])
  if not restore("monday") or visit(port, ["RACK"]) != first { panic("a copy wasn't restored") }

  _ = visit(port, ["SAVE 2000 standard", "ADD 1 4000 standard", "QUOTE", "ACCEPT beam"])
  _ = exec.output(copy_folder)
  _ = visit(port, ["SAVE 700 economy"])
  if restore("monday") { panic("the outer copy was restored") }
  if not restore("monday/data") or visit(port, ["RACK", "JOBS"]) != second_monday {
    panic("the inner copy wasn't restored")
  }
}

// What the owner has been told. A yard is known by its rack, and no two saves are alike.
data Owner {
  port: net.Port,
  yard: Text?,                       // This is none while the folder is lost.
  backups: Map<Text, Text> = Map(),  // The yard that was backed up under each name.
  damaged: Set<Text> = Set(),        // The names of those that have rotted since.
  set_aside: List<Text> = [],
}

fn Owner.work(edit self, length: Int, is_killed: Bool) {
  server = start(@port, if @yard is none { ["--new"] } else { [] })
  terminal = net.connect("127.0.0.1", @port)
  _ = ask(terminal, "SAVE {length} select")
  @yard = ask(terminal, "RACK")
  _ = exec.stop(server, if is_killed { :kill } else { :term }, 10s)
}

// Returns whether the commands succeeded, which they mustn't while the server is running.
fn Owner.attempt(self, trouble: Trouble, commands: fn() -> Bool fails exec.RunError) -> Bool {
  if trouble is not :server_running or @yard is none { return commands() }
  server = start(@port)
  if commands() { panic("the commands went ahead under a running server") }
  _ = exec.stop(server, :term, 10s)
  false
}

fn Owner.back_up(edit self, name: Str, trouble: Trouble) {
  if @attempt(trouble, () => back_up(name, trouble)) {
    if @backups.has(name) { panic("the backup {name} was replaced") }
    @backups[name] = @yard else panic("a lost folder was backed up")
  } else if trouble is :nothing and @yard is not none and not @backups.has(name) {
    panic("a backup under the new name {name} failed")
  }
}

fn Owner.restore(edit self, name: Str, trouble: Trouble) {
  if @attempt(trouble, () => restore(name, trouble)) {
    if @yard is some(yard) { @set_aside.push(yard) }
    @yard = @backups.get(name) else panic("{name} was restored, but never backed up")
  } else if trouble is :nothing and @backups.has(name) and not @damaged.has(name) {
    panic("the good backup {name} wasn't restored")
  }

  found: Text? = if io.exists("data") { visit(@port, ["RACK"]) } else { none }
  if found != @yard { panic("after a restore of {name}, the yard is wrong") }
}

// Cuts a backup short, or alters a byte of it.
fn Owner.damage(edit self, name: Str, is_cut_short: Bool) {
  if not @backups.has(name) or not @damaged.add(name) { return }
  var contents = io.read("OTHER_DISK/{name}")
  middle = contents.size / 2
  if is_cut_short { contents.truncate(middle) } else { contents[middle] = ~contents[middle] }
  io.save("OTHER_DISK/{name}", contents)
}

// Every good backup still restores, and every yard that a restore replaced still opens.
fn Owner.check_nothing_is_destroyed(edit self) {
  for name in @backups.keys() { @restore(name, :nothing) }

  folders = io.list_names(".").filter(name => name.starts_with("data-"))
  yards = folders.map(folder => visit(@port, ["RACK"], ["--data", folder]))
  if yards.sorted() != @set_aside.sorted() {
    panic("the yards that were set aside aren't all there")
  }
}

// The owner works, takes backups and restores them in any order, whatever goes wrong. Names come
// into use one by one, and each is used several times.
fn run_weeks(port: net.Port) {
  var owner = Owner { port, yard: none }, rng = random.new(1)
  for day in 0..300 {
    name = "week {max(day / 20 - rng.below(3), 0)}"
    trouble = if rng.below(3) == 0 { Trouble.all[1 + rng.below(2)] } else { :nothing }
    match rng.below(20) {
      0 => {
        io.remove_tree("data")
        owner.yard = none
      }
      1 => owner.damage(name, is_cut_short: rng.below(2) == 0)
      2..=7 => owner.work(day + 1, is_killed: rng.below(2) == 0)
      8..=13 => owner.back_up(name, trouble)
      else => owner.restore(name, trouble)
    }
  }

  owner.check_nothing_is_destroyed()
}

// Leaves the folder with no yard and no backup.
fn clear_up() {
  for name in io.list_names(".").filter(name => name.starts_with("data")) {
    io.remove_tree("./{name}")
  }

  io.remove_tree("OTHER_DISK")
  io.make_folders("OTHER_DISK")
}

fn main() {
  port = settings.port("PORT") else panic("PORT isn't set")
  io.save("yard.json", yard_file)
  io.save("backup.sh", backup_script)
  clear_up()
  back_up_on_two_mondays(port)
  clear_up()
  restore_copied_folders(port)
  clear_up()
  run_weeks(port)
}
