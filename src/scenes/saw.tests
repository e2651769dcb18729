// Cutting a job, and reporting a split or canceling it.
import tasks
import server/scenarios
import ../samples { plain_yard_file }
import ./harness { accept, refusal, restart_with, send, with_mixed_server, with_plain_server }

with scenarios

test "an accepted job is given one cut at a time, and then the session is back at the counter" {
  with_plain_server(() => {
    expect accept("a", "ann", "2 1000 standard") == """
      JOB ticket=ann status=open price=7.40 finished=0 unfinished=2
      CUT step=1 piece=1 length=1000 board=1 source=full grade=standard remaining=2400
      OK saw
      """
    expect send("a", "DONE 1") == """
      JOB ticket=ann status=open price=7.40 finished=1 unfinished=1
      CUT step=2 piece=2 length=1000 board=1 source=full grade=standard remaining=1397
      OK saw
      """
    expect refusal("a", "DONE 1") == "stale"
    expect send("a", "DONE 2") == """
      USED number=1 source=full grade=standard length=2400 pieces=1000,1000 blade=6 saved=394 scrap=0
      OFFCUT id=1 length=394 grade=standard
      JOB ticket=ann status=finished price=7.40 finished=2 unfinished=0
      OK
      """
    expect send("a", "LIST") == "TOTAL price=0.00\nOK"
    expect accept("a", "ann", "2 1000 standard").starts_with("ERR exists")
  })
}

test "SAVE takes a length under the shortest offcut, and a piece that needs no sawing pays the fee" {
  with_mixed_server(() => {
    _ = send("a", "SAVE 120 standard")
    _ = accept("a", "a", "1 120 economy")
    expect send("a", "DONE 1") == """
      USED number=1 source=offcut-1 grade=standard length=120 pieces=120 blade=0 saved=0 scrap=0
      JOB ticket=a status=finished price=0.75 finished=1 unfinished=0
      OK
      """
  })
}

test "a split's short end is scrap, even if the piece would fit it" {
  with_mixed_server(() => {
    _ = accept("a", "b", "1 200 standard")
    expect send("a", "SPLIT 1 299") == """
      USED number=1 source=full grade=standard length=2400 pieces=none blade=0 saved=0 scrap=2400
      JOB ticket=b status=open price=1.14 finished=0 unfinished=1
      CUT step=2 piece=1 length=200 board=2 source=full grade=standard remaining=2400
      OK saw
      """
    expect send("a", "RACK") == "OK saw"
  })
}

test "a split is replanned at the accepted price, even if the yard has since dropped the grade" {
  dearer = plain_yard_file.replace("0.50", "9.00").replace("[3000, 2400, 4800]", "[]")
  with_plain_server(() => {
    _ = accept("a", "ann", "2 1000 standard")
    _ = send("a", "DONE 1")
    restart_with(dearer)
    expect refusal("b", "ADD 1 1000 standard") == "not_sold"
    _ = send("b", "RESUME ann")
    expect refusal("b", "SPLIT 2 1398") == "too_much"
    expect send("b", "SPLIT 2 600") == """
      USED number=1 source=full grade=standard length=2400 pieces=1000 blade=3 saved=600 scrap=797
      OFFCUT id=1 length=600 grade=standard
      JOB ticket=ann status=open price=7.40 finished=1 unfinished=1
      CUT step=3 piece=2 length=1000 board=2 source=full grade=standard remaining=2400
      OK saw
      """
    expect send("b", "RACK") == "OFFCUT id=1 length=600 grade=standard\nOK saw"
  })
}

test "canceling partway saves the rest of the board, and other terminals can't go on" {
  with_plain_server(() => {
    _ = send("a", "SAVE 2100 standard\nSAVE 1100 standard")
    _ = send("a", "ADD 1 1500 standard\nADD 1 500 standard")
    _ = accept("a", "ann", "1 1000 standard")
    _ = send("b", "RESUME ann\nDONE 1")
    expect refusal("a", "CANCEL 1") == "stale"
    expect send("a", "CANCEL 2") == """
      USED number=1 source=offcut-1 grade=standard length=2100 pieces=1500 blade=3 saved=597 scrap=0
      OFFCUT id=3 length=597 grade=standard
      JOB ticket=ann status=canceled price=11.10 finished=1 unfinished=2
      OK
      """
    expect send("a", "RACK")
      == "OFFCUT id=2 length=1100 grade=standard\nOFFCUT id=3 length=597 grade=standard\nOK"
    expect refusal("b", "DONE 2") == "stale" and refusal("b", "SPLIT 3") == "stale"
    expect send("b", "NEXT").ends_with("status=canceled price=11.10 finished=1 unfinished=2\nOK")
  })
}

test "each mode refuses the other's commands" {
  with_plain_server(() => {
    for request in ["NEXT", "DONE 1", "LEAVE"] { expect refusal("a", request) == "at_counter" }

    _ = accept("a", "ann", "1 1000 standard")
    for request in ["ADD 1 1 select", "QUOTE", "ACCEPT bo"] {
      expect refusal("a", request) == "at_saw"
    }

    expect send("a", "RACK") == "OK saw"
    expect send("a", "LEAVE") == "OK"
  })
}

// ## Races and faults

test "when two terminals report on the same step, only one report counts" {
  with_plain_server(() => {
    _ = accept("a", "ann", "3 500 standard")
    _ = send("b", "RESUME ann")
    reports = [("a", "DONE 1"), ("b", each("DONE 1", "SPLIT 1"))]
    answers = simulate(only: [], () => tasks.map(reports, ((name, line)) => refusal(name, line)))
    expect answers.count(answer => answer == "stale") == 1
    expect send("a", "NEXT").contains("CUT step=2 ")
  })
}

// This runs many times, each with a different fault inside `simulate`: a crash, a power loss, a
// full disk or a failed sync, at each write and sync in turn.
test "whatever fails, a report is saved whole or not at all, and sending it again is safe" {
  with_plain_server(() => {
    _ = accept("a", "ann", "2 2000 economy")
    report = each("DONE 1", "SPLIT 1 397")
    was_confirmed = simulate(() => send("a", report)).ends_with("OK saw")

    was_saved = send("b", "RESUME ann").contains("CUT step=2 ")
    expect was_saved or not was_confirmed
    expect send("b", "RACK").count("OFFCUT") == Int(was_saved)

    expect (refusal("b", report) == "stale") == was_saved
    expect send("b", "NEXT").contains("CUT step=2 ")
    expect send("b", "RACK") == "OFFCUT id=1 length=397 grade=economy\nOK saw"
  })
}

test "whatever fails, a canceled job's offcuts are either still held or all back on the rack" {
  with_plain_server(() => {
    _ = send("a", "SAVE 900 select\nSAVE 950 select")
    whole_rack = send("a", "RACK")
    _ = accept("a", "ann", "2 800 select")
    was_confirmed = simulate(() => send("a", "CANCEL 1")).ends_with("OK")

    was_saved = send("b", "JOB ann").contains("status=canceled")
    expect was_saved or not was_confirmed
    expect send("b", "RACK") == if was_saved { whole_rack } else { "OK" }
  })
}
