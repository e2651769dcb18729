// Handles one connection: it reads each line, and sends the reply.
import error
import net
import server/listener
import ./protocol
import ./refusal { Refusal }
import ./session { Session }
import ./yard { Yard }

const max_line_size = 1_024

pub const options: listener.Options = listener.Options {
  // A terminal is silent while its operator fetches and cuts wood. If it sends each key as it's
  // typed, that may be partway through a line, so a line has no time limit of its own.
  idle_timeout: 2h,
  shutdown_timeout: 4s,
  files_per_connection: 0,
  memory_per_connection: 512 << 10,  // The largest order, and its quote.
}

pub fn handle_connection(edit connection: listener.Connection, yard: Yard) {
  var terminal = session.new(yard), is_first_line = true
  loop {
    connection.mark_idle()  // A shutdown doesn't wait for a connection that is between requests.
    line = connection.read_line(max_line_size)
    reply = respond(edit terminal, line, yard) catch e {
      match e {
        // The client may be speaking another protocol, so its later lines mustn't run as commands.
        Refusal(:unknown) if is_first_line => return connection.send(refuse(:unknown))
        Refusal(reason) => refuse(reason)
        error.Error(failure) => {
          Log.line("can't save a change: {failure}")
          refuse(if failure.had_no_effect() { :not_saved } else { :unsure })
        }
      }
    }

    connection.send(reply)
    is_first_line = false
  }
}

fn respond(edit terminal: Session, line: [u8], yard: Yard) -> Text {
  var reply = ""
  for text in terminal.run(protocol.parse(line), yard) { reply.add("{text}\n") }

  reply + if terminal is :saw(_) { "OK saw\n" } else { "OK\n" }
}

fn refuse(reason: Refusal) -> Text { "ERR {reason.name} {reason.explanation}\n" }

// The listener calls this when a connection ends, unless handle_connection returned.
pub fn send_goodbye(socket: net.Conn, reason: listener.EndReason) {
  match reason {
    :full => _ = Net.write(socket, refuse(:busy))
    :too_long => _ = Net.write(socket, refuse(:too_long))
    :draining | :idle | :stopped(_) | :closed | :aborted => {}
  }
}
