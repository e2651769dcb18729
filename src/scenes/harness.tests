// What the scenes use to run the real main on a simulated network, disk and clock, and to talk to
// it.
import server/scenarios { start, start_command, write_bytes, write_file }
import ../main
import ../samples { mixed_yard_file, plain_yard_file }

pub const arguments: List<Text> = ["--listen", "127.0.0.1:8090", "--yard", "yard.json"]

// The store writes to its two journals in turn, and changes over at a start that follows a change.
pub const journals: List<Text> = ["data/state.0", "data/state.1"]
pub const other_files: List<Text> = ["data/state.end", "data/state.repeats", "data/state.room"]

// Runs a scene that has the plain yard's file, and no server yet.
pub fn with_yard_file(scenario: fn()) {
  scenarios.run(main.main, autostart: false, files: [("yard.json", plain_yard_file)], scenario)
}

// The server is started twice, so that any later start, as after a crash, is without --new.
pub fn with_plain_server(scenario: fn()) {
  with_yard_file(() => {
    start(arguments + ["--new"])
    start(arguments)
    scenario()
  })
}

pub fn with_mixed_server(scenario: fn()) {
  with_plain_server(() => {
    restart_with(mixed_yard_file)
    scenario()
  })
}

pub fn restart_with(yard_file: Str) {
  write_file("yard.json", yard_file)
  start(arguments)
}

// Starts the server with these options too. Returns whether it's serving, and otherwise checks that
// it was refused.
pub fn try_start(folder: Str, options: Str = "") -> Bool {
  server = start_command("{arguments.join(" ")} --data {folder} {options}")
  exit_code = server.wait_for_exit(1s) else return true
  expect exit_code != 0 and server.stdout() == ""
  expect server.stderr().contains(folder) and server.stderr().contains("--new")
  false
}

// Sends a request on the named connection, which stays open. Returns the reply, which is empty if
// there wasn't one.
pub fn send(terminal: Str, request: Str) -> Text {
  write_bytes(terminal, "{request}\n", 10s).bytes().utf8_lossy().trim_end()
}

// Returns the word after ERR, or else the whole reply.
pub fn refusal(terminal: Str, request: Str) -> Text {
  reply = send(terminal, request)
  ["ERR", reason, ..] = reply.words().list() else return reply
  reason
}

// Enters one line, has it quoted and accepts it. Returns the reply to ACCEPT.
pub fn accept(terminal: Str, ticket: Str, line: Str) -> Text {
  _ = send(terminal, "ADD {line}\nQUOTE")
  send(terminal, "ACCEPT {ticket}")
}
