// What a failing disk, or a damaged file, does to the server. That one command survives any fault
// is tested with that command.
import server/scenarios { kill, power_loss, read_file_bytes, remove_file, send_sigterm }
import server/scenarios { set_disk_fault, start, start_command, wait, write_file }
import ./harness { accept, arguments, journals, other_files, refusal, send, try_start }
import ./harness { with_plain_server }

with scenarios

// ## A disk that fails

test "a change that can't be saved is refused, and isn't seen" {
  with_plain_server(() => {
    set_disk_fault(:full)
    expect refusal("a", "SAVE 900 select") == "not_saved"
    expect send("a", "RACK") == "OK"
  })
}

test "after ERR unsure, what RACK and JOB show after a restart stands" {
  request = each("SAVE 2000 standard", "DISCARD 1", "DONE 1", "SPLIT 1 900", "OUT 1", "CANCEL 1")
  with_plain_server(() => {
    _ = send("a", "SAVE 500 select")
    _ = accept("a", "ann", "1 1000 standard")
    set_disk_fault(:error)
    expect refusal("a", request) == "unsure"

    if each(false, true) { kill() } else { send_sigterm() }
    set_disk_fault(:ok)
    start([])
    settled = send("b", "RACK\nJOB ann")
    expect settled.contains("JOB ticket=ann ")

    wait(1m)
    power_loss()
    start([])
    expect send("c", "RACK\nJOB ann") == settled
  })
}

// ## Files that are lost or cut short

type Fate = kept | emptied | lost

fn Fate.befall(self, path: Str) {
  match self {
    :kept => {}
    :emptied => write_file(path, "")
    :lost => remove_file(path)
  }
}

test "whichever of its files are lost, the server goes on from its last id or doesn't serve" {
  set_time_limit(120s)
  with_plain_server(() => {
    _ = send("a", "SAVE 1300 select")
    if each(false, true) { start([]) }
    if each(false, true) { kill() } else { send_sigterm() }

    for path in journals { each(Fate.all).befall(path) }

    fate = each(Fate.all)
    for path in other_files { fate.befall(path) }

    write_file("data/notes.txt", "This isn't the server's.")
    server = start_command(arguments.join(" "))
    if server.wait_for_exit(1s) is some(exit_code) {
      expect exit_code != 0 and server.stdout() == ""
    } else {
      expect send("b", "SAVE 500 standard") == "OFFCUT id=2 length=500 grade=standard\nOK"
    }
  })
}

test "a copy of a stopped server's folder restores the yard, unless it was cut short" {
  with_plain_server(() => {
    _ = send("a", "SAVE 1300 select")
    send_sigterm()
    for path in journals + other_files {
      write_file(path.replace("data", "backup"), read_file_bytes(path) else panic("no {path}"))
    }

    start([])
    _ = send("b", "DISCARD 1\nSAVE 900 economy")
    send_sigterm()

    if each(false, true) {
      // This cuts into the last change, whichever journal has it. The zeros after it are padding.
      for path in ["backup/state.0", "backup/state.1"] {
        journal = read_file_bytes(path) else panic("no {path}")
        end = journal.find_last_where(byte => byte != 0) else panic("{path} is blank")
        write_file(path, journal[..end - 30])
      }

      server = start_command("{arguments.join(" ")} --data backup")
      expect server.wait_for_exit(1s) == 4 and server.stderr().contains("cut short")
    } else {
      expect try_start("backup")
      expect send("c", "RACK") == "OFFCUT id=1 length=1300 grade=select\nOK"
    }
  })
}
