// How lines are read, and when a connection is closed.
import server/scenarios { wait, write_bytes }
import ./harness { refusal, send, with_plain_server }

with scenarios

test "a bad request is told why, and the session goes on" {
  with_plain_server(() => {
    for (request, reason) in [
      ("SAVE 900", "arguments"),
      ("SAVE 0 select", "length"),
      ("SAVE 100001 select", "length"),
      ("SAVE 1.5 select", "length"),
      ("SAVE 900 oak", "grade"),
      ("DISCARD -1", "number"),
      ("DISCARD 99999999999999999999", "number"),
      ("RAKC", "unknown"),
      ("", "unknown"),
    ] {
      expect refusal("a", request) == reason
    }

    expect send("a", "RACK") == "OK"
  })
}

test "a connection is closed if it doesn't begin with a command, or sends too long a line" {
  with_plain_server(() => {
    stranger = write_bytes("stranger", "HELO\nSAVE 900 select\n", 1s)
    expect stranger.bytes().starts_with("ERR unknown") and stranger.is_closed()

    rambler = write_bytes("rambler", "SAVE 900 select{" ".repeat(2_000)}\n", 1s)
    expect rambler.bytes().starts_with("ERR too_long") and rambler.is_closed()
    expect send("a", "RACK") == "OK"
  })
}

// Some terminals send each key as it's typed.
test "a clerk who stops partway through a line keeps the list" {
  with_plain_server(() => {
    _ = send("a", "ADD 1 500 select")
    _ = write_bytes("a", "ADD 2 ", 1s)
    wait(1m)
    expect send("a", "1000 standard")
      == "LINE number=2 count=2 length=1000 grade=standard price=7.40\nOK"
  })
}

const typed = "ADD 2 1000 standard\r\nQUOTE\r\nACCEPT ann\r\nSPLIT 1 700\r\n"

type Minutes = Int where 0 <= it < 120

// Each burst is some keys, and the silence before them.
test "replies don't depend on how the keys are spaced, if no silence lasts two hours" (
  bursts: [(Minutes, u8); 4],
) {
  var expected = ""
  with_plain_server(() => expected = write_bytes("a", typed, 1s).bytes().utf8_lossy())
  expect expected.contains("CUT step=2 ")

  with_plain_server(() => {
    var replies = write_bytes("a", "", 1s).bytes().utf8_lossy(), sent = 0
    for (minutes, keys) in bursts {
      wait(1m * minutes, jumps: 4)
      end = min(sent + 1 + keys % 20, typed.size)
      replies.add(write_bytes("a", typed[sent..end], 1s).bytes().utf8_lossy())
      sent = end
    }

    replies.add(write_bytes("a", typed[sent..], 1s).bytes().utf8_lossy())
    expect replies == expected
  })
}

test "a connection is closed after two silent hours, and its unfinished line isn't run" {
  with_plain_server(() => {
    _ = write_bytes("a", each("RACK\n", "RACK\nSAVE 900 select"), 1s)
    wait(119m)
    expect not write_bytes("a", "", 1s).is_closed()
    wait(2m)
    expect write_bytes("a", "", 1s).is_closed()
    expect send("b", "RACK") == "OK"
  })
}
