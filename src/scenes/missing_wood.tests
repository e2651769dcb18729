// OUT, which reports that the wood for the next cut isn't there.
import tasks
import server/scenarios { start }
import ../samples { mixed_yard_file, with_blade }
import ./harness { accept, refusal, restart_with, send, with_mixed_server }

with scenarios

// ## A length that has run out

const shed_replanned = """
  JOB ticket=shed status=open price=11.88 finished=0 unfinished=2
  CUT step=2 piece=1 length=1700 board=1 source=full grade=standard remaining=2400
  OK saw
  """

fn accept_shed() {
  expect accept("a", "shed", "2 1700 standard")
    .contains("source=full grade=standard remaining=3600")
}

test "OUT plans again without that length, once, and records no board" {
  with_mixed_server(() => {
    expect send("a", "HELP").lines().has("USAGE OUT step")
    accept_shed()
    expect send("a", "OUT 1") == shed_replanned
    expect send("a", "JOB shed") == """
      BOARD number=1 source=full grade=standard length=2400 pieces=1700 blade=3 saved=697 scrap=0
      BOARD number=2 source=full grade=standard length=2400 pieces=1700 blade=3 saved=697 scrap=0
      JOB ticket=shed status=open price=11.88 finished=0 unfinished=2
      OK saw
      """
    expect refusal("a", "OUT 1") == "stale"
  })
}

test "a length stays out through a restart and a change of blade, and for that job alone" {
  with_mixed_server(() => {
    accept_shed()
    _ = send("a", "OUT 1")
    expect accept("b", "gate", "2 1700 standard").contains("remaining=3600")

    restart_with(with_blade(mixed_yard_file, 6))
    expect send("c", "RESUME shed") == shed_replanned.replace("step=2", "step=3")
    expect send("c", "JOB shed").count("length=2400 pieces=1700 blade=6 saved=694 scrap=0") == 2

    expect refusal("d", "OUT 3") == "at_counter"
    expect send("d", "PRICES")
      .contains("STOCK grade=standard per_metre=3.20 lengths=2400,3000,3600,4800\n")
    expect accept("d", "fence", "2 1700 standard")
      .contains("source=full grade=standard remaining=3600")
  })
}

test "a job may run out of several lengths, but not of a board that was begun" {
  with_mixed_server(() => {
    expect accept("a", "shelf", "3 1150 standard").contains("remaining=2400")
    expect send("a", "OUT 1").contains("remaining=3600")
    expect send("a", "OUT 2").contains("remaining=3000")
    _ = send("a", "DONE 3")
    expect refusal("a", "OUT 4") == "not_full" and refusal("a", "OUT 3") == "stale"
    expect send("a", "NEXT") == """
      JOB ticket=shelf status=open price=12.54 finished=1 unfinished=2
      CUT step=4 piece=2 length=1150 board=1 source=full grade=standard remaining=1847
      OK saw
      """
  })
}

test "OUT plans from the rack as it is, and leaves that length in other grades and sections" {
  with_mixed_server(() => {
    _ = send("a", "ADD 2 1700 select\nADD 2 1700 standard")
    expect accept("a", "porch", "2 1700 select 45x145").contains("price=63.02")
    expect send("a", "JOB porch").count("length=3600") == 3
    _ = send("a", "SAVE 1800 select\nSAVE 1800 select 45x145")
    _ = send("a", "OUT 1")
    expect send("a", "JOB porch") == """
      BOARD number=1 source=offcut-1 grade=select length=1800 pieces=1700 blade=3 saved=0 scrap=97
      BOARD number=2 source=full grade=select length=2400 pieces=1700 blade=3 saved=697 scrap=0
      BOARD number=3 source=full grade=standard length=3600 pieces=1700,1700 blade=6 saved=0 scrap=194
      BOARD number=4 source=full grade=select length=3600 pieces=1700,1700 blade=6 saved=0 scrap=194 section=45x145
      JOB ticket=porch status=open price=63.02 finished=0 unfinished=6
      OK saw
      """
    expect send("a", "RACK") == "OFFCUT id=2 length=1800 grade=select section=45x145\nOK saw"

    // The length is still out when that offcut turns out to be missing too.
    expect send("a", "OUT 2").ends_with("source=full grade=select remaining=2400\nOK saw")
  })
}

test "a job that needs the length goes on after a delivery" {
  with_mixed_server(() => {
    _ = accept("a", "beam", "1 4000 standard")
    expect refusal("a", "OUT") == "arguments" and refusal("a", "OUT 1") == "needed"
    expect send("a", "DONE 1").ends_with("""
      OFFCUT id=1 length=797 grade=standard
      JOB ticket=beam status=finished price=13.30 finished=1 unfinished=0
      OK
      """)
  })
}

test "a job that needs the length can be canceled, and records no board" {
  with_mixed_server(() => {
    _ = accept("a", "beam", "1 4000 standard")
    _ = send("b", "RESUME beam")
    expect refusal("a", "OUT 1") == "needed"
    _ = send("a", "CANCEL 1")
    expect send("a", "JOB beam") == """
      UNCUT piece=1 length=4000 grade=standard
      JOB ticket=beam status=canceled price=13.30 finished=0 unfinished=1
      OK
      """
    expect refusal("b", "OUT 2") == "stale"
  })
}

test "a new length doesn't lift ERR needed, but serves the uncut pieces under a new ticket" {
  with_mixed_server(() => {
    _ = accept("a", "beam", "1 4000 standard")
    restart_with(mixed_yard_file.replace("4800", "5400"))
    _ = send("b", "RESUME beam")
    expect refusal("b", "OUT 1") == "needed"

    _ = send("b", "CANCEL 1")
    expect send("b", "JOB beam").starts_with("UNCUT piece=1 length=4000 grade=standard\n")
    expect accept("b", "beam-2", "1 4000 standard").ends_with("remaining=5400\nOK saw")
  })
}

test "stale and not_full come before needed" {
  with_mixed_server(() => {
    _ = send("a", "ADD 1 500 standard")
    _ = accept("a", "beam", "2 4000 standard")
    expect refusal("a", "OUT 2") == "stale" and refusal("a", "OUT 1") == "needed"
    expect send("a", "DONE 1").contains("board=1 source=full grade=standard remaining=797")
    expect refusal("a", "OUT 1") == "stale" and refusal("a", "OUT 2") == "not_full"
  })
}

test "when two terminals say that a length is out, the job loses only that one" {
  with_mixed_server(() => {
    accept_shed()
    _ = send("b", "RESUME shed")
    answers = simulate(only: [], () => tasks.map(["a", "b"], name => refusal(name, "OUT 1")))
    expect answers.has(shed_replanned) and answers.has("stale")
    expect send("a", "NEXT") == shed_replanned
  })
}

test "whatever fails, an OUT is saved whole or not at all, and sending it again is safe" {
  with_mixed_server(() => {
    accept_shed()
    _ = send("a", "SAVE 1800 standard")
    was_confirmed = simulate(() => send("a", "OUT 1")).ends_with("OK saw")

    was_saved = send("b", "RESUME shed").contains("CUT step=2 ")
    expect was_saved or not was_confirmed
    expect send("b", "RACK").count("OFFCUT") == Int(not was_saved)

    expect (refusal("b", "OUT 1") == "stale") == was_saved
    expect send("b", "SPLIT 2")
      .ends_with("board=2 source=full grade=standard remaining=2400\nOK saw")
  })
}

// ## An offcut that can't be found

const replanned_without_offcut = """
  JOB ticket=a status=open price=6.58 finished=0 unfinished=1
  CUT step=2 piece=1 length=1900 board=1 source=full grade=standard remaining=2400
  OK saw
  """

fn accept_on_offcut() {
  _ = send("a", "SAVE 2000 standard")
  expect accept("a", "a", "1 1900 standard").contains("source=offcut-1")
}

test "OUT gives up an offcut for good, and records no scrap" {
  with_mixed_server(() => {
    accept_on_offcut()
    expect send("a", "OUT 1") == replanned_without_offcut
    expect refusal("a", "OUT 1") == "stale"

    start([])
    expect send("b", "RACK") == "OK" and refusal("b", "DISCARD 1") == "no_offcut"
    _ = send("b", "RESUME a\nDONE 2")
    expect send("b", "JOB a") == """
      USED number=1 source=full grade=standard length=2400 pieces=1900 blade=3 saved=497 scrap=0
      OFFCUT id=2 length=497 grade=standard
      JOB ticket=a status=finished price=6.58 finished=1 unfinished=0
      OK
      """
  })
}

test "no other offcut is lost with one that can't be found" {
  with_mixed_server(() => {
    _ = send("a", "SAVE 2000 standard\nSAVE 2000 standard\nSAVE 1200 standard 90x90")
    _ = send("a", "ADD 2 900 standard")
    expect accept("a", "b", "1 1100 standard 90x90").contains("source=offcut-1")
    _ = send("a", "OUT 1")
    expect send("a", "JOB b") == """
      BOARD number=1 source=offcut-2 grade=standard length=2000 pieces=900,900 blade=6 saved=0 scrap=194
      BOARD number=2 source=offcut-3 grade=standard length=1200 pieces=1100 blade=3 saved=0 scrap=97 section=90x90
      JOB ticket=b status=open price=19.80 finished=0 unfinished=3
      OK saw
      """

    _ = send("a", "DONE 2")
    expect refusal("a", "OUT 3") == "not_full"
    _ = send("a", "CANCEL 3")
    expect send("a", "RACK") == """
      OFFCUT id=3 length=1200 grade=standard section=90x90
      OFFCUT id=4 length=1097 grade=standard
      OK
      """
  })
}

test "a missing offcut doesn't put full boards of its length out" {
  with_mixed_server(() => {
    _ = send("a", "SAVE 4800 standard")
    expect accept("a", "c", "1 4000 standard").contains("source=offcut-1")
    expect send("a", "OUT 1")
      .contains("CUT step=2 piece=1 length=4000 board=1 source=full grade=standard remaining=4800")
    expect refusal("a", "OUT 2") == "needed"
  })
}

test "a missing offcut that turns up gets a new id, and the job doesn't change" {
  with_mixed_server(() => {
    _ = accept("a", "c", "1 1000 standard")
    expect send("a", "SPLIT 1 1200").contains(" board=2 source=offcut-1 ")
    _ = send("a", "OUT 2")
    expect send("a", "SAVE 1200 standard") == "OFFCUT id=2 length=1200 grade=standard\nOK saw"
    expect send("a", "JOB c") == """
      USED number=1 source=full grade=standard length=2400 pieces=none blade=0 saved=1200 scrap=1200
      OFFCUT id=1 length=1200 grade=standard
      BOARD number=2 source=full grade=standard length=2400 pieces=1000 blade=3 saved=1397 scrap=0
      JOB ticket=c status=open price=3.70 finished=0 unfinished=1
      OK saw
      """
  })
}

test "when two terminals can't find an offcut, the job loses only that one" {
  with_mixed_server(() => {
    accept_on_offcut()
    _ = send("b", "SAVE 2000 standard\nRESUME a")
    answers = simulate(only: [], () => tasks.map(["a", "b"], name => refusal(name, "OUT 1")))
    expect answers.count(answer => answer == "stale") == 1
    expect send("a", "NEXT").contains("CUT step=2 piece=1 length=1900 board=1 source=offcut-2 ")
  })
}

test "whatever fails, a missing offcut is either still held or gone" {
  with_mixed_server(() => {
    accept_on_offcut()
    was_confirmed = simulate(() => send("a", "OUT 1")).ends_with("OK saw")

    was_saved = send("b", "RESUME a") == replanned_without_offcut
    expect was_saved or not was_confirmed
    expect send("b", "RACK") == "OK saw"
    expect refusal("b", "OUT 1") == if was_saved { "stale" } else { replanned_without_offcut }
  })
}
