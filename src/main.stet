// A lumber yard's cutting counter. README.md describes the protocol.
import cli
import io
import net
import settings
import system
import tasks
import server/listener
import server/saved_state
import ./job { Job }
import ./order { Order }
import ./replies
import ./session { Session }
import ./state { database, State }
import ./talk
import ./yard { Yard }

// Only ACCEPT makes a job, and only a session's own request marks its list as quoted.
claim never uses Job.new except [State.accept]
claim never uses State.accept except [Session.run]
claim never uses Order.mark_quoted except [Session.run]

// Session.run's claim about the blade covers every cut that's given.
claim never uses replies.instruction except [Session.run]

data Options is cli.Cli {
  listen: net.Address,  // where terminals connect
  yard: cli.File,       // the JSON file with the blade, the boards and the prices
  data: cli.File?,      // the folder that holds the rack and the jobs (data by default)
  new: Bool,            // start a yard that has no data yet
}

// The store keeps everything in these two journals, and would make an empty yard if both were
// missing or empty. It can't be asked, since opening it writes to the folder.
fn holds_data(folder: Path) -> Bool {
  ["state.0", "state.1"].any(name => io.stat("{folder}/{name}") is some(file) and file.size > 0)
}

// An empty yard gives out ids from 1, so one is started only on request. The request is refused
// from then on, so that it can't be left in a startup script.
fn check_folder(folder: Path, is_new: Bool) {
  if holds_data(folder) != is_new { return }
  reason: LogLine = if is_new {
    "the folder {folder} already holds a yard's data, so start without --new"
  } else {
    "the folder {folder} is missing or holds no data. If this is a new yard, start with --new"
  }

  fail settings.invalid("--data", reason)
}

fn serve(address: net.Address, yard: Yard) {
  has_listened = listener.serve(
    address.host,
    address.port,
    talk.options,
    port => Console.line("listening on {address.line_with_port(port)}"),
    connection => talk.handle_connection(edit connection, yard),
    talk.send_goodbye,
  )
  if not has_listened { tasks.quit(1) }
}

fn main() {
  system.private_file_modes()
  options = cli.read<Options>("lumber")
  yard = settings.load(() => settings.read_json<Yard>(cli.given<Options>().yard.path()))
  data: Path = options.data?.path() else "data"
  check_folder(data, options.new)
  with saved_state.Store = database.open_in(data, saved_state.Options {}) {
    database.upkeep().run(() => serve(options.listen, yard))
  }
}
