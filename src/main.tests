// When the server starts, and when it refuses to. What it does from then on is tested in scenes/.
import server/scenarios { kill, read_file_bytes, send_sigterm, start_command, write_file }
import ./samples { mixed_yard_file }
import ./scenes/harness { arguments, journals, other_files, send, try_start, with_plain_server }
import ./scenes/harness { with_yard_file }

with scenarios

test "a start in the wrong place is refused, so an id isn't given again" {
  with_plain_server(() => {
    expect send("a", "SAVE 1300 select") == "OFFCUT id=1 length=1300 grade=select\nOK"
    send_sigterm()
    expect not try_start("elsewhere")
  })
}

test "a folder with no data is started only with --new" {
  with_yard_file(() => {
    if each(false, true) { write_file("shed/notes.txt", "This isn't the server's.") }
    expect not try_start("shed")
    expect try_start("shed", "--new")
    expect send("a", "SAVE 1300 select") == "OFFCUT id=1 length=1300 grade=select\nOK"
  })
}

test "a second start with --new is refused, and leaves the data alone" {
  with_plain_server(() => {
    _ = send("a", "SAVE 1300 select")
    if each(false, true) { kill() } else { send_sigterm() }

    files = journals + other_files
    contents = files.map(path => read_file_bytes(path))
    expect not try_start("data", "--new")
    expect files.map(path => read_file_bytes(path)) == contents

    expect try_start("data")
    expect send("b", "RACK") == "OFFCUT id=1 length=1300 grade=select\nOK"
    expect send("b", "SAVE 900 economy") == "OFFCUT id=2 length=900 grade=economy\nOK"
  })
}

test "whatever fails in a yard's first start, it can then be started with --new or without" {
  with_yard_file(() => {
    simulate(() => {
      first = start_command("{arguments.join(" ")} --new")
      _ = first.wait_for_exit(1s)
      first.signal(:kill)
    })

    expect try_start("data") or try_start("data", "--new")
    expect send("a", "SAVE 1300 select") == "OFFCUT id=1 length=1300 grade=select\nOK"
  })
}

test "a yard file with a bad section, or a grade twice in one, is refused at startup" {
  (name, reason) = each(("90/90", "letters, digits and hyphens"), ("90X90", "a grade twice"))
  with_yard_file(() => {
    write_file("yard.json", mixed_yard_file.replace("45x145", name))
    server = start_command("{arguments.join(" ")} --new")
    expect server.wait_for_exit(1s) == 2 and server.stderr().contains(reason)
  })
}
