// What happens to open jobs when the server restarts with another blade.
import tasks
import server/scenarios { kill, set_disk_fault }
import ../samples { plain_yard_file, with_blade }
import ./harness { accept, refusal, restart_with, send, with_plain_server }

with scenarios

test "after a wider blade is fitted, a job isn't given a board that its pieces no longer fit" {
  with_plain_server(() => {
    expect accept("a", "ann", "2 1198 standard").contains("remaining=2400")
    restart_with(with_blade(plain_yard_file, 6))
    expect send("b", "RESUME ann") == """
      JOB ticket=ann status=open price=8.66 finished=0 unfinished=2
      CUT step=2 piece=1 length=1198 board=1 source=full grade=standard remaining=3000
      OK saw
      """
    expect refusal("b", "DONE 1") == "stale"
    expect send("b", "JOB ann") == """
      BOARD number=1 source=full grade=standard length=3000 pieces=1198,1198 blade=12 saved=592 scrap=0
      JOB ticket=ann status=open price=8.66 finished=0 unfinished=2
      OK saw
      """
  })
}

// Leaves Bo's job with two of its four pieces cut from a board of 2400, and a 6 mm blade fitted.
fn change_blade_midway() {
  _ = accept("a", "bo", "4 400 standard")
  _ = send("a", "DONE 1")
  _ = send("a", "DONE 2")
  restart_with(with_blade(plain_yard_file, 6))
}

const put_away_midway = """
  USED number=1 source=full grade=standard length=2400 pieces=400,400 blade=6 saved=1594 scrap=0
  OFFCUT id=1 length=1594 grade=standard
  """

const resumed_midway = """
  JOB ticket=bo status=open price=7.12 finished=2 unfinished=2
  CUT step=4 piece=3 length=400 board=2 source=offcut-1 grade=standard remaining=1594
  OK saw
  """

test "a board that was begun is put away with its old losses, once, and the rest get the new" {
  with_plain_server(() => {
    change_blade_midway()
    expect send("b", "JOB bo").contains("pieces=400,400,400,400 blade=12 saved=788 ")
    expect send("b", "RESUME bo") == "{put_away_midway}\n{resumed_midway}"
    expect send("c", "RESUME bo") == resumed_midway

    kill()
    restart_with(with_blade(plain_yard_file, 6).replace("3.20", "9.00").replace("0.50", "2.00"))
    expect send("d", "RESUME bo") == resumed_midway
    expect send("d", "DONE 4").contains(" remaining=1188\n")
    finished = "JOB ticket=bo status=finished price=7.12 finished=4 unfinished=0\nOK"
    expect send("d", "DONE 5") == """
      USED number=2 source=offcut-1 grade=standard length=1594 pieces=400,400 blade=12 saved=782 scrap=0
      OFFCUT id=2 length=782 grade=standard
      {finished}
      """

    record = send("d", "JOB bo\nRACK")
    restart_with(plain_yard_file)
    expect send("e", "RESUME bo") == finished
    expect send("e", "JOB bo\nRACK") == record
  })
}

test "an offcut that wasn't begun keeps its id through a change of blade" {
  with_plain_server(() => {
    _ = send("a", "SAVE 803 standard")
    _ = accept("a", "cy", "2 400 standard")
    expect send("a", "JOB cy").contains("source=offcut-1 grade=standard length=803 pieces=400,400 ")
    restart_with(with_blade(plain_yard_file, 6))
    expect send("b", "RESUME cy").starts_with("JOB ticket=cy status=open price=3.56 ")
    expect send("b", "JOB cy") == """
      BOARD number=1 source=offcut-1 grade=standard length=803 pieces=400 blade=6 saved=397 scrap=0
      BOARD number=2 source=full grade=standard length=2400 pieces=400 blade=6 saved=1994 scrap=0
      JOB ticket=cy status=open price=3.56 finished=0 unfinished=2
      OK saw
      """
    expect send("b", "RACK") == "OK saw"
  })
}

test "a job follows a narrower blade, and keeps its board lengths and shortest offcut" {
  with_plain_server(() => {
    _ = accept("a", "di", "1 4000 standard")
    restart_with(
      with_blade(plain_yard_file, 2).replace(": 300,", ": 1000,").replace(", 4800]", "]")
    )
    expect send("b", "PRICES").contains("kerf=2 shortest_offcut=1000 ")
    expect refusal("b", "ADD 1 4000 standard") == "not_sold"
    expect send("b", "RESUME di").contains("price=13.30 finished=0 unfinished=1\nCUT step=2 ")
    expect send("b", "DONE 2") == """
      USED number=1 source=full grade=standard length=4800 pieces=4000 blade=2 saved=798 scrap=0
      OFFCUT id=1 length=798 grade=standard
      JOB ticket=di status=finished price=13.30 finished=1 unfinished=0
      OK
      """
  })
}

test "an offcut that a change of blade saved can be missing, and its board's record stands" {
  with_plain_server(() => {
    change_blade_midway()
    expect send("b", "RESUME bo").ends_with(resumed_midway)
    expect send("b", "OUT 4").contains("CUT step=5 piece=3 length=400 board=2 source=full ")
    expect send("b", "JOB bo").starts_with("{put_away_midway}\nBOARD number=2 ")
    expect send("b", "RACK") == "OK saw"
  })
}

// ## Races and faults

test "a job is left alone if its blade is back before it's resumed, even on a full disk" {
  with_plain_server(() => {
    change_blade_midway()
    restart_with(plain_yard_file)
    set_disk_fault(:full, optional: true)
    expect send("b", "RESUME bo").contains("CUT step=3 piece=3 length=400 board=1 ")
  })
}

test "no cut is given if the new plan can't be saved" {
  with_plain_server(() => {
    change_blade_midway()
    set_disk_fault(:full)
    expect refusal("b", "RESUME bo") == "not_saved"
    expect refusal("b", "NEXT") == "at_counter" and refusal("b", "DONE 3") == "at_counter"
  })
}

test "when several terminals resume a job at once, its blade is changed once" {
  with_plain_server(() => {
    change_blade_midway()
    terminals = ["b", "c", "d"]
    answers = simulate(only: [], () => tasks.map(terminals, name => send(name, "RESUME bo")))
    expect answers.count(reply => reply == "{put_away_midway}\n{resumed_midway}") == 1
    expect answers.count(reply => reply == resumed_midway) == 2
  })
}

test "whatever fails, a change of blade is saved whole before any terminal is given its cut" {
  with_plain_server(() => {
    change_blade_midway()
    terminals = ["b", "c"]
    answers = simulate(() => tasks.map(terminals, name => send(name, "RESUME bo")))
    confirmed = answers.filter(reply => reply.ends_with("OK saw"))
    expect confirmed.all(reply => reply.ends_with(resumed_midway))

    was_saved = send("d", "JOB bo").starts_with(put_away_midway)
    expect was_saved or confirmed.is_empty()
    expect send("d", "RESUME bo")
      == if was_saved { resumed_midway } else { "{put_away_midway}\n{resumed_midway}" }
    expect send("d", "RACK") == "OK saw"
  })
}
