// Saving, listing and discarding offcuts.
import tasks
import server/scenarios { power_loss, start }
import ./harness { refusal, send, with_plain_server }

with scenarios

test "the rack survives a power failure, and an offcut's number isn't used again" {
  with_plain_server(() => {
    expect send("a", "SAVE 900 select") == "OFFCUT id=1 length=900 grade=select\nOK"
    expect send("a", "save  450 Economy\r") == "OFFCUT id=2 length=450 grade=economy\nOK"
    expect send("b", "DISCARD 2") == "OK"
    expect refusal("b", "DISCARD 2") == "no_offcut"

    power_loss()
    start([])
    expect send("c", "RACK") == "OFFCUT id=1 length=900 grade=select\nOK"
    expect send("c", "SAVE 450 economy") == "OFFCUT id=3 length=450 grade=economy\nOK"
  })
}

test "the rack is listed a hundred offcuts at a time" {
  with_plain_server(() => {
    _ = send("a", "SAVE 900 select\n".repeat(101).trim_end())
    expect send("a", "RACK").count("OFFCUT") == 100
    expect send("a", "RACK 100") == "OFFCUT id=101 length=900 grade=select\nOK"
  })
}

// ## Races and faults

test "an offcut that's discarded as a job is accepted goes to one or the other" {
  with_plain_server(() => {
    _ = send("a", "SAVE 900 select\nADD 1 800 select\nQUOTE")
    requests = [("a", "ACCEPT ann"), ("b", "DISCARD 1")]
    answers = simulate(only: [], () => tasks.map(requests, ((name, line)) => refusal(name, line)))
    is_held = answers[0].contains("source=offcut-1")
    expect answers[0].ends_with("OK saw")
    expect answers[1] == if is_held { "no_offcut" } else { "OK" }
    expect send("b", "RACK") == "OK"
  })
}

test "whatever fails, an id that was given out isn't given again" {
  with_plain_server(() => {
    was_confirmed = simulate(() => send("a", "SAVE 900 select")).starts_with("OFFCUT id=1 ")

    was_saved = send("b", "DISCARD 1") == "OK"
    expect was_saved or not was_confirmed
    expect send("b", "SAVE 450 economy").starts_with("OFFCUT id={1 + Int(was_saved)} ")
  })
}
