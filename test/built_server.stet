// What the scripts here use to start the built server, and to talk to it.
import exec
import net

pub const yard_file = embed "../yard.json"

pub fn command(port: net.Port, options: [Text]) -> exec.Command {
  program = Env.get("PROGRAM") else panic("PROGRAM isn't set")
  arguments: List<Text> = ["--listen", "127.0.0.1:{port}", "--yard", "yard.json"]
  exec.any_program(program, arguments + options)
}

pub fn start(port: net.Port, options: [Text] = []) -> exec.Child {
  :started(server) = exec.start(command(port, options), exec.Start {
    output: :pipe,
    error: :inherit,
  }) else panic("the server didn't start")

  if Exec.stream(server, :output)?.next() is none { panic("the server didn't start") }
  server
}

// Returns the reply, and panics if it's a refusal.
pub fn ask(terminal: net.Conn, request: Str) -> Text {
  terminal.add("{request}\n".bytes)
  var reply = ""
  while not (reply.ends_with("OK\n") or reply.ends_with("OK saw\n")) {
    reply.add((terminal.next() else panic("no reply to {request}")).utf8_lossy())
    if reply.starts_with("ERR") { panic("{request} gave {reply}") }
  }

  reply
}

pub fn field(reply: Str, name: Str) -> Text {
  reply.words().filter_map(word => word.strip_prefix("{name}=")).last() else panic("no {name}")
}
