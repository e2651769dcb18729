// These tests run the real main on a simulated network, disk and clock.
import tasks
import server/scenarios { kill, read_file_bytes, send_sigterm, set_disk_fault, start }
import server/scenarios { start_command, write_file }
import ./samples { mixed_yard_file, plain_yard_file, with_blade }
import ./scenes/harness { accept, arguments, journals, other_files, refusal, restart_with, send }
import ./scenes/harness { try_start, with_mixed_server, with_plain_server, with_yard_file }

with scenarios

// ## Starting

test "a start in the wrong place is refused, so an id isn't given again" {
  with_plain_server(() => {
    expect send("a", "SAVE 1300 select") == "OFFCUT id=1 length=1300 grade=select\nOK"
    send_sigterm()
    expect not try_start("elsewhere")
  })
}

test "a folder with no data is started only with --new" {
  with_yard_file(() => {
    if each(false, true) { write_file("shed/notes.txt", "This isn't the server's.") }
    expect not try_start("shed")
    expect try_start("shed", "--new")
    expect send("a", "SAVE 1300 select") == "OFFCUT id=1 length=1300 grade=select\nOK"
  })
}

test "a second start with --new is refused, and leaves the data alone" {
  with_plain_server(() => {
    _ = send("a", "SAVE 1300 select")
    if each(false, true) { kill() } else { send_sigterm() }

    files = journals + other_files
    contents = files.map(path => read_file_bytes(path))
    expect not try_start("data", "--new")
    expect files.map(path => read_file_bytes(path)) == contents

    expect try_start("data")
    expect send("b", "RACK") == "OFFCUT id=1 length=1300 grade=select\nOK"
    expect send("b", "SAVE 900 economy") == "OFFCUT id=2 length=900 grade=economy\nOK"
  })
}

test "whatever fails in a yard's first start, it can then be started with --new or without" {
  with_yard_file(() => {
    simulate(() => {
      first = start_command("{arguments.join(" ")} --new")
      _ = first.wait_for_exit(1s)
      first.signal(:kill)
    })

    expect try_start("data") or try_start("data", "--new")
    expect send("a", "SAVE 1300 select") == "OFFCUT id=1 length=1300 grade=select\nOK"
  })
}

// ## A change of blade

test "after a wider blade is fitted, a job isn't given a board that its pieces no longer fit" {
  with_plain_server(() => {
    expect accept("a", "ann", "2 1198 standard").contains("remaining=2400")
    restart_with(with_blade(plain_yard_file, 6))
    expect send("b", "RESUME ann") == """
      JOB ticket=ann status=open price=8.66 finished=0 unfinished=2
      CUT step=2 piece=1 length=1198 board=1 source=full grade=standard remaining=3000
      OK saw
      """
    expect refusal("b", "DONE 1") == "stale"
    expect send("b", "JOB ann") == """
      BOARD number=1 source=full grade=standard length=3000 pieces=1198,1198 blade=12 saved=592 scrap=0
      JOB ticket=ann status=open price=8.66 finished=0 unfinished=2
      OK saw
      """
  })
}

// Leaves Bo's job with two of its four pieces cut from a board of 2400, and a 6 mm blade fitted.
fn change_blade_midway() {
  _ = accept("a", "bo", "4 400 standard")
  _ = send("a", "DONE 1")
  _ = send("a", "DONE 2")
  restart_with(with_blade(plain_yard_file, 6))
}

const put_away_midway = """
  USED number=1 source=full grade=standard length=2400 pieces=400,400 blade=6 saved=1594 scrap=0
  OFFCUT id=1 length=1594 grade=standard
  """

const resumed_midway = """
  JOB ticket=bo status=open price=7.12 finished=2 unfinished=2
  CUT step=4 piece=3 length=400 board=2 source=offcut-1 grade=standard remaining=1594
  OK saw
  """

test "a board that was begun is put away with its old losses, once, and the rest get the new" {
  with_plain_server(() => {
    change_blade_midway()
    expect send("b", "JOB bo").contains("pieces=400,400,400,400 blade=12 saved=788 ")
    expect send("b", "RESUME bo") == "{put_away_midway}\n{resumed_midway}"
    expect send("c", "RESUME bo") == resumed_midway

    kill()
    restart_with(with_blade(plain_yard_file, 6).replace("3.20", "9.00").replace("0.50", "2.00"))
    expect send("d", "RESUME bo") == resumed_midway
    expect send("d", "DONE 4").contains(" remaining=1188\n")
    finished = "JOB ticket=bo status=finished price=7.12 finished=4 unfinished=0\nOK"
    expect send("d", "DONE 5") == """
      USED number=2 source=offcut-1 grade=standard length=1594 pieces=400,400 blade=12 saved=782 scrap=0
      OFFCUT id=2 length=782 grade=standard
      {finished}
      """

    record = send("d", "JOB bo\nRACK")
    restart_with(plain_yard_file)
    expect send("e", "RESUME bo") == finished
    expect send("e", "JOB bo\nRACK") == record
  })
}

test "an offcut that wasn't begun keeps its id through a change of blade" {
  with_plain_server(() => {
    _ = send("a", "SAVE 803 standard")
    _ = accept("a", "cy", "2 400 standard")
    expect send("a", "JOB cy").contains("source=offcut-1 grade=standard length=803 pieces=400,400 ")
    restart_with(with_blade(plain_yard_file, 6))
    expect send("b", "RESUME cy").starts_with("JOB ticket=cy status=open price=3.56 ")
    expect send("b", "JOB cy") == """
      BOARD number=1 source=offcut-1 grade=standard length=803 pieces=400 blade=6 saved=397 scrap=0
      BOARD number=2 source=full grade=standard length=2400 pieces=400 blade=6 saved=1994 scrap=0
      JOB ticket=cy status=open price=3.56 finished=0 unfinished=2
      OK saw
      """
    expect send("b", "RACK") == "OK saw"
  })
}

test "a job follows a narrower blade, and keeps its board lengths and shortest offcut" {
  with_plain_server(() => {
    _ = accept("a", "di", "1 4000 standard")
    restart_with(
      with_blade(plain_yard_file, 2).replace(": 300,", ": 1000,").replace(", 4800]", "]")
    )
    expect send("b", "PRICES").contains("kerf=2 shortest_offcut=1000 ")
    expect refusal("b", "ADD 1 4000 standard") == "not_sold"
    expect send("b", "RESUME di").contains("price=13.30 finished=0 unfinished=1\nCUT step=2 ")
    expect send("b", "DONE 2") == """
      USED number=1 source=full grade=standard length=4800 pieces=4000 blade=2 saved=798 scrap=0
      OFFCUT id=1 length=798 grade=standard
      JOB ticket=di status=finished price=13.30 finished=1 unfinished=0
      OK
      """
  })
}

test "a job is left alone if its blade is back before it's resumed, even on a full disk" {
  with_plain_server(() => {
    change_blade_midway()
    restart_with(plain_yard_file)
    set_disk_fault(:full, optional: true)
    expect send("b", "RESUME bo").contains("CUT step=3 piece=3 length=400 board=1 ")
  })
}

test "no cut is given if the new plan can't be saved" {
  with_plain_server(() => {
    change_blade_midway()
    set_disk_fault(:full)
    expect refusal("b", "RESUME bo") == "not_saved"
    expect refusal("b", "NEXT") == "at_counter" and refusal("b", "DONE 3") == "at_counter"
  })
}

test "when several terminals resume a job at once, its blade is changed once" {
  with_plain_server(() => {
    change_blade_midway()
    terminals = ["b", "c", "d"]
    answers = simulate(only: [], () => tasks.map(terminals, name => send(name, "RESUME bo")))
    expect answers.count(reply => reply == "{put_away_midway}\n{resumed_midway}") == 1
    expect answers.count(reply => reply == resumed_midway) == 2
  })
}

test "whatever fails, a change of blade is saved whole before any terminal is given its cut" {
  with_plain_server(() => {
    change_blade_midway()
    terminals = ["b", "c"]
    answers = simulate(() => tasks.map(terminals, name => send(name, "RESUME bo")))
    confirmed = answers.filter(reply => reply.ends_with("OK saw"))
    expect confirmed.all(reply => reply.ends_with(resumed_midway))

    was_saved = send("d", "JOB bo").starts_with(put_away_midway)
    expect was_saved or confirmed.is_empty()
    expect send("d", "RESUME bo")
      == if was_saved { resumed_midway } else { "{put_away_midway}\n{resumed_midway}" }
    expect send("d", "RACK") == "OK saw"
  })
}

// ## Sections

test "PRICES shows each entry's section, unless it's plain" {
  with_mixed_server(() => {
    expect send("a", "PRICES") == """
      SAW kerf=3 shortest_offcut=300 fee=0.50
      STOCK grade=economy per_metre=2.10 lengths=2400,3000,3600
      STOCK grade=standard per_metre=3.20 lengths=2400,3000,3600,4800
      STOCK grade=select per_metre=5.45 lengths=2400,3600
      STOCK grade=standard per_metre=6.00 lengths=3600,4800 section=45x145
      STOCK grade=select per_metre=9.00 lengths=3600 section=45x145
      STOCK grade=standard per_metre=11.40 lengths=2400,3000 section=90x90
      OK
      """
  })
}

test "a yard file with a bad section, or a grade twice in one, is refused at startup" {
  (name, reason) = each(("90/90", "letters, digits and hyphens"), ("90X90", "a grade twice"))
  with_yard_file(() => {
    write_file("yard.json", mixed_yard_file.replace("45x145", name))
    server = start_command("{arguments.join(" ")} --new")
    expect server.wait_for_exit(1s) == 2 and server.stderr().contains(reason)
  })
}

const sectioned_offcuts = "SAVE 2000 select 45x145\nSAVE 2000 select\nSAVE 900 standard 90X90"
const offcut_1 = "OFFCUT id=1 length=2000 grade=select section=45x145"
const offcut_2 = "OFFCUT id=2 length=2000 grade=select"
const offcut_3 = "OFFCUT id=3 length=900 grade=standard section=90x90"

test "the sections share one run of ids, and RACK lists one section or all" {
  with_mixed_server(() => {
    expect send("a", sectioned_offcuts) == "{offcut_1}\nOK\n{offcut_2}\nOK\n{offcut_3}\nOK"
    expect send("a", "RACK") == "{offcut_1}\n{offcut_2}\n{offcut_3}\nOK"
    expect send("a", "RACK 0 plain") == "{offcut_2}\nOK"
    expect send("a", "RACK 0 90X90") == "{offcut_3}\nOK"
    expect send("a", "RACK 3 90x90") == "OK" and send("a", "RACK 0 oak") == "OK"
    expect refusal("a", "RACK 0 90/90") == "section"
  })
}

test "a section's offcuts are listed a hundred at a time, whatever lies between them" {
  with_mixed_server(() => {
    _ = send("a", "SAVE 900 select\nSAVE 900 select 90x90\n".repeat(101).trim_end())
    expect send("a", "RACK 0 90x90").count("section=90x90") == 100
    expect send("a", "RACK 200 90x90") == "OFFCUT id=202 length=900 grade=select section=90x90\nOK"
  })
}

test "SAVE takes any grade, but only in a section of the yard file" {
  with_mixed_server(() => {
    expect refusal("a", "SAVE 500 standard 90x45") == "section"
    expect refusal("a", "SAVE 500 standard 90/90") == "section"
    expect refusal("a", "SAVE 500 standard 90x90 treated") == "arguments"
    expect send("a", "SAVE 500 economy 90x90")
      == "OFFCUT id=1 length=500 grade=economy section=90x90\nOK"
  })
}

test "offcuts can be listed and discarded after their section has left the yard file" {
  with_mixed_server(() => {
    _ = send("a", sectioned_offcuts)
    restart_with(plain_yard_file)
    expect refusal("b", "SAVE 800 standard 90x90") == "section"
    expect send("b", "RACK 0 90x90") == "{offcut_3}\nOK"
    expect send("b", "DISCARD 3\nRACK 0 90x90") == "OK\nOK"
  })
}

const deck = """
  ADD 2 1100 standard 90x90
  ADD 2 1700 standard 45X145
  ADD 1 400 standard
  ADD 1 700 standard 90x90
  """

test "a mixed list has one total, and is planned a section at a time" {
  with_mixed_server(() => {
    _ = send("a", deck)
    expect send("a", "QUOTE") == """
      BOARD number=1 source=full grade=standard length=3000 pieces=1100,1100,700 blade=9 saved=0 scrap=91 section=90x90
      BOARD number=2 source=full grade=standard length=3600 pieces=1700,1700 blade=6 saved=0 scrap=194 section=45x145
      BOARD number=3 source=full grade=standard length=2400 pieces=400 blade=3 saved=1997 scrap=0
      LINE number=1 count=2 length=1100 grade=standard price=26.08 section=90x90
      LINE number=2 count=2 length=1700 grade=standard price=21.40 section=45x145
      LINE number=3 count=1 length=400 grade=standard price=1.78
      LINE number=4 count=1 length=700 grade=standard price=8.48 section=90x90
      TOTAL price=57.74
      OK
      """

    // The first line of 90x90 is now the last.
    _ = send("a", "REMOVE 1\nQUOTE")
    expect send("a", "ACCEPT deck").ends_with("remaining=3600 section=45x145\nOK saw")
  })
}

test "a piece takes an offcut only of its own section, where a better grade may stand in" {
  with_mixed_server(() => {
    _ = send("a", "{sectioned_offcuts}\nADD 1 1500 standard 90x90")
    _ = accept("a", "gate", "1 1500 standard 45x145")
    expect send("b", "JOB gate") == """
      BOARD number=1 source=full grade=standard length=2400 pieces=1500 blade=3 saved=897 scrap=0 section=90x90
      BOARD number=2 source=offcut-1 grade=select length=2000 pieces=1500 blade=3 saved=497 scrap=0 section=45x145
      JOB ticket=gate status=open price=27.10 finished=0 unfinished=2
      OK
      """
    expect send("b", "RACK") == "{offcut_2}\n{offcut_3}\nOK"
    expect send("b", "RACK 0 plain") == "{offcut_2}\nOK"
    expect send("b", "RACK 0 90X90") == "{offcut_3}\nOK"
    expect send("b", "RACK 0 45x145") == "OK"
  })
}

test "a piece that its section doesn't sell is refused, and the quote stands" {
  with_mixed_server(() => {
    _ = send("a", "ADD 1 400 standard\nQUOTE")
    expect refusal("a", "ADD 1 4000 standard 90x90") == "not_sold"
    expect refusal("a", "ADD 1 400 economy 90x90") == "not_sold"
    expect refusal("a", "ADD 1 400 standard 90x45") == "section"
    expect refusal("a", "ADD 1000 400 standard 90x45") == "section"
    expect refusal("a", "ADD 1 400 standard 90/90") == "section"
    expect refusal("a", "ADD 1 400 standard 90x90 treated") == "arguments"
    expect send("a", "ACCEPT ann").contains("price=1.78 finished=0 unfinished=1")
  })
}

test "plain isn't a section of a yard file whose entries all name another" {
  named = mixed_yard_file.lines().filter(line => not line.contains("\{ \"grade"))
  with_plain_server(() => {
    restart_with(named.join("\n"))
    expect send("a", "PRICES").count("STOCK") == 3
    expect refusal("a", "ADD 1 400 standard") == "section"
    expect refusal("a", "SAVE 500 standard") == "section"
  })
}

// Leaves the deck's first post cut, and its board split. Returns the reply to that SPLIT.
fn split_deck() -> Text {
  _ = send("a", "{deck}\nQUOTE")
  _ = send("a", "ACCEPT deck")
  _ = send("a", "DONE 1")
  expect send("a", "SAVE 450 standard plain") == "OFFCUT id=1 length=450 grade=standard\nOK saw"
  send("a", "SPLIT 2 1150 500")
}

const plain_450 = "OFFCUT id=1 length=450 grade=standard"
const post_500 = "OFFCUT id=3 length=500 grade=standard section=90x90"

test "a split plans only its own section again, and what's saved has that section" {
  with_mixed_server(() => {
    put_away = """
      USED number=1 source=full grade=standard length=3000 pieces=1100 blade=3 saved=1650 scrap=247 section=90x90
      OFFCUT id=2 length=1150 grade=standard section=90x90
      {post_500}
      """
    expect split_deck() == """
      {put_away}
      JOB ticket=deck status=open price=57.74 finished=1 unfinished=5
      CUT step=3 piece=2 length=1100 board=2 source=offcut-2 grade=standard remaining=1150 section=90x90
      OK saw
      """
    expect send("b", "JOB deck") == """
      {put_away}
      BOARD number=2 source=offcut-2 grade=standard length=1150 pieces=1100 blade=3 saved=0 scrap=47 section=90x90
      BOARD number=3 source=full grade=standard length=2400 pieces=700 blade=3 saved=1697 scrap=0 section=90x90
      BOARD number=4 source=full grade=standard length=3600 pieces=1700,1700 blade=6 saved=0 scrap=194 section=45x145
      BOARD number=5 source=full grade=standard length=2400 pieces=400 blade=3 saved=1997 scrap=0
      JOB ticket=deck status=open price=57.74 finished=1 unfinished=5
      OK
      """
    expect send("b", "RACK") == "{plain_450}\n{post_500}\nOK"
  })
}

// Cuts the deck's second post too, and restarts with a 6 mm blade and no 90x90 in the yard file.
fn drop_posts_midway() {
  _ = split_deck()
  _ = send("a", "DONE 3")
  others = mixed_yard_file.lines().filter(line => not line.contains("90x90")).join("\n")
  restart_with(with_blade(others.replace("[3600] },", "[3600] }"), 6))
}

test "a change of blade plans every section in one step, and keeps their order" {
  with_mixed_server(() => {
    drop_posts_midway()

    // The posts stay first, though the one that's left is last on the list.
    expect send("b", "RESUME deck") == """
      JOB ticket=deck status=open price=57.74 finished=2 unfinished=4
      CUT step=5 piece=6 length=700 board=3 source=full grade=standard remaining=2400 section=90x90
      OK saw
      """
    expect send("b", "JOB deck").ends_with("""
      BOARD number=4 source=full grade=standard length=3600 pieces=1700,1700 blade=12 saved=0 scrap=188 section=45x145
      BOARD number=5 source=offcut-1 grade=standard length=450 pieces=400 blade=6 saved=0 scrap=44
      JOB ticket=deck status=open price=57.74 finished=2 unfinished=4
      OK saw
      """)
  })
}

test "a job goes on after its section has left the yard file, and CANCEL frees every section" {
  with_mixed_server(() => {
    drop_posts_midway()
    _ = send("b", "RESUME deck")
    expect refusal("b", "SAVE 800 standard 90x90") == "section"
    expect send("b", "RACK 0 90x90") == "{post_500}\nOK saw"
    expect send("b", "SPLIT 5") == """
      USED number=3 source=full grade=standard length=2400 pieces=none blade=0 saved=0 scrap=2400 section=90x90
      JOB ticket=deck status=open price=57.74 finished=2 unfinished=4
      CUT step=6 piece=6 length=700 board=4 source=full grade=standard remaining=2400 section=90x90
      OK saw
      """

    post_1694 = "OFFCUT id=4 length=1694 grade=standard section=90x90"
    expect send("b", "DONE 6") == """
      USED number=4 source=full grade=standard length=2400 pieces=700 blade=6 saved=1694 scrap=0 section=90x90
      {post_1694}
      JOB ticket=deck status=open price=57.74 finished=3 unfinished=3
      CUT step=7 piece=3 length=1700 board=5 source=full grade=standard remaining=3600 section=45x145
      OK saw
      """
    expect send("b", "CANCEL 7")
      == "JOB ticket=deck status=canceled price=57.74 finished=3 unfinished=3\nOK"
    expect send("b", "RACK") == "{plain_450}\n{post_500}\n{post_1694}\nOK"
  })
}

test "a list of a thousand pieces may have a hundred sections" {
  set_time_limit(120s)
  stock = List.filled_by(100, at => {
    "\{\"section\": \"s{at + 1}\", \"grade\": \"standard\", \"per_metre\": 3.20, \"lengths\": [2400]}"
  })

  with_plain_server(() => {
    (saw, _) = plain_yard_file.cut('[')
    restart_with("{saw}[{stock.join(",")}]}")
    for at in 0..100 { _ = send("a", "ADD 10 400 standard s{100 - at}") }

    expect refusal("a", "ADD 1 400 standard s1") == "too_many"
    quote = send("a", "QUOTE")
    expect quote.ends_with("TOTAL price=1780.00\nOK")

    layout = "source=full grade=standard length=2400 pieces=400,400,400,400,400 blade=15 saved=385"
    expect quote.lines().filter(line => line.starts_with("BOARD")).map(line => copy line)
      == List.filled_by(200, at => "BOARD number={at + 1} {layout} scrap=0 section=s{100 - at / 2}")

    _ = send("a", "ACCEPT all")
    for step in 1..=1_000 { _ = send("a", "DONE {step}") }

    labels = List.filled_by(200, at => {
      "OFFCUT id={at + 1} length=385 grade=standard section=s{100 - at / 2}\n"
    })

    expect send("a", "RACK") == labels[..100].join("") + "OK"
    expect send("a", "RACK 100") == labels[100..].join("") + "OK"
    expect send("a", "RACK 200") == "OK"
    expect send("a", "RACK 0 s1") == labels[198..].join("") + "OK"
  })
}

// ## A length that has run out

const shed_replanned = """
  JOB ticket=shed status=open price=11.88 finished=0 unfinished=2
  CUT step=2 piece=1 length=1700 board=1 source=full grade=standard remaining=2400
  OK saw
  """

fn accept_shed() {
  expect accept("a", "shed", "2 1700 standard")
    .contains("source=full grade=standard remaining=3600")
}

test "OUT plans again without that length, once, and records no board" {
  with_mixed_server(() => {
    expect send("a", "HELP").lines().has("USAGE OUT step")
    accept_shed()
    expect send("a", "OUT 1") == shed_replanned
    expect send("a", "JOB shed") == """
      BOARD number=1 source=full grade=standard length=2400 pieces=1700 blade=3 saved=697 scrap=0
      BOARD number=2 source=full grade=standard length=2400 pieces=1700 blade=3 saved=697 scrap=0
      JOB ticket=shed status=open price=11.88 finished=0 unfinished=2
      OK saw
      """
    expect refusal("a", "OUT 1") == "stale"
  })
}

test "a length stays out through a restart and a change of blade, and for that job alone" {
  with_mixed_server(() => {
    accept_shed()
    _ = send("a", "OUT 1")
    expect accept("b", "gate", "2 1700 standard").contains("remaining=3600")

    restart_with(with_blade(mixed_yard_file, 6))
    expect send("c", "RESUME shed") == shed_replanned.replace("step=2", "step=3")
    expect send("c", "JOB shed").count("length=2400 pieces=1700 blade=6 saved=694 scrap=0") == 2

    expect refusal("d", "OUT 3") == "at_counter"
    expect send("d", "PRICES")
      .contains("STOCK grade=standard per_metre=3.20 lengths=2400,3000,3600,4800\n")
    expect accept("d", "fence", "2 1700 standard")
      .contains("source=full grade=standard remaining=3600")
  })
}

test "a job may run out of several lengths, but not of a board that was begun" {
  with_mixed_server(() => {
    expect accept("a", "shelf", "3 1150 standard").contains("remaining=2400")
    expect send("a", "OUT 1").contains("remaining=3600")
    expect send("a", "OUT 2").contains("remaining=3000")
    _ = send("a", "DONE 3")
    expect refusal("a", "OUT 4") == "not_full" and refusal("a", "OUT 3") == "stale"
    expect send("a", "NEXT") == """
      JOB ticket=shelf status=open price=12.54 finished=1 unfinished=2
      CUT step=4 piece=2 length=1150 board=1 source=full grade=standard remaining=1847
      OK saw
      """
  })
}

test "OUT plans from the rack as it is, and leaves that length in other grades and sections" {
  with_mixed_server(() => {
    _ = send("a", "ADD 2 1700 select\nADD 2 1700 standard")
    expect accept("a", "porch", "2 1700 select 45x145").contains("price=63.02")
    expect send("a", "JOB porch").count("length=3600") == 3
    _ = send("a", "SAVE 1800 select\nSAVE 1800 select 45x145")
    _ = send("a", "OUT 1")
    expect send("a", "JOB porch") == """
      BOARD number=1 source=offcut-1 grade=select length=1800 pieces=1700 blade=3 saved=0 scrap=97
      BOARD number=2 source=full grade=select length=2400 pieces=1700 blade=3 saved=697 scrap=0
      BOARD number=3 source=full grade=standard length=3600 pieces=1700,1700 blade=6 saved=0 scrap=194
      BOARD number=4 source=full grade=select length=3600 pieces=1700,1700 blade=6 saved=0 scrap=194 section=45x145
      JOB ticket=porch status=open price=63.02 finished=0 unfinished=6
      OK saw
      """
    expect send("a", "RACK") == "OFFCUT id=2 length=1800 grade=select section=45x145\nOK saw"

    // The length is still out when that offcut turns out to be missing too.
    expect send("a", "OUT 2").ends_with("source=full grade=select remaining=2400\nOK saw")
  })
}

test "a job that needs the length goes on after a delivery" {
  with_mixed_server(() => {
    _ = accept("a", "beam", "1 4000 standard")
    expect refusal("a", "OUT") == "arguments" and refusal("a", "OUT 1") == "needed"
    expect send("a", "DONE 1").ends_with("""
      OFFCUT id=1 length=797 grade=standard
      JOB ticket=beam status=finished price=13.30 finished=1 unfinished=0
      OK
      """)
  })
}

test "a job that needs the length can be canceled, and records no board" {
  with_mixed_server(() => {
    _ = accept("a", "beam", "1 4000 standard")
    _ = send("b", "RESUME beam")
    expect refusal("a", "OUT 1") == "needed"
    _ = send("a", "CANCEL 1")
    expect send("a", "JOB beam") == """
      UNCUT piece=1 length=4000 grade=standard
      JOB ticket=beam status=canceled price=13.30 finished=0 unfinished=1
      OK
      """
    expect refusal("b", "OUT 2") == "stale"
  })
}

test "a new length doesn't lift ERR needed, but serves the uncut pieces under a new ticket" {
  with_mixed_server(() => {
    _ = accept("a", "beam", "1 4000 standard")
    restart_with(mixed_yard_file.replace("4800", "5400"))
    _ = send("b", "RESUME beam")
    expect refusal("b", "OUT 1") == "needed"

    _ = send("b", "CANCEL 1")
    expect send("b", "JOB beam").starts_with("UNCUT piece=1 length=4000 grade=standard\n")
    expect accept("b", "beam-2", "1 4000 standard").ends_with("remaining=5400\nOK saw")
  })
}

test "stale and not_full come before needed" {
  with_mixed_server(() => {
    _ = send("a", "ADD 1 500 standard")
    _ = accept("a", "beam", "2 4000 standard")
    expect refusal("a", "OUT 2") == "stale" and refusal("a", "OUT 1") == "needed"
    expect send("a", "DONE 1").contains("board=1 source=full grade=standard remaining=797")
    expect refusal("a", "OUT 1") == "stale" and refusal("a", "OUT 2") == "not_full"
  })
}

test "when two terminals say that a length is out, the job loses only that one" {
  with_mixed_server(() => {
    accept_shed()
    _ = send("b", "RESUME shed")
    answers = simulate(only: [], () => tasks.map(["a", "b"], name => refusal(name, "OUT 1")))
    expect answers.has(shed_replanned) and answers.has("stale")
    expect send("a", "NEXT") == shed_replanned
  })
}

test "whatever fails, an OUT is saved whole or not at all, and sending it again is safe" {
  with_mixed_server(() => {
    accept_shed()
    _ = send("a", "SAVE 1800 standard")
    was_confirmed = simulate(() => send("a", "OUT 1")).ends_with("OK saw")

    was_saved = send("b", "RESUME shed").contains("CUT step=2 ")
    expect was_saved or not was_confirmed
    expect send("b", "RACK").count("OFFCUT") == Int(not was_saved)

    expect (refusal("b", "OUT 1") == "stale") == was_saved
    expect send("b", "SPLIT 2")
      .ends_with("board=2 source=full grade=standard remaining=2400\nOK saw")
  })
}

// ## An offcut that can't be found

const replanned_without_offcut = """
  JOB ticket=a status=open price=6.58 finished=0 unfinished=1
  CUT step=2 piece=1 length=1900 board=1 source=full grade=standard remaining=2400
  OK saw
  """

fn accept_on_offcut() {
  _ = send("a", "SAVE 2000 standard")
  expect accept("a", "a", "1 1900 standard").contains("source=offcut-1")
}

test "OUT gives up an offcut for good, and records no scrap" {
  with_mixed_server(() => {
    accept_on_offcut()
    expect send("a", "OUT 1") == replanned_without_offcut
    expect refusal("a", "OUT 1") == "stale"

    start([])
    expect send("b", "RACK") == "OK" and refusal("b", "DISCARD 1") == "no_offcut"
    _ = send("b", "RESUME a\nDONE 2")
    expect send("b", "JOB a") == """
      USED number=1 source=full grade=standard length=2400 pieces=1900 blade=3 saved=497 scrap=0
      OFFCUT id=2 length=497 grade=standard
      JOB ticket=a status=finished price=6.58 finished=1 unfinished=0
      OK
      """
  })
}

test "no other offcut is lost with one that can't be found" {
  with_mixed_server(() => {
    _ = send("a", "SAVE 2000 standard\nSAVE 2000 standard\nSAVE 1200 standard 90x90")
    _ = send("a", "ADD 2 900 standard")
    expect accept("a", "b", "1 1100 standard 90x90").contains("source=offcut-1")
    _ = send("a", "OUT 1")
    expect send("a", "JOB b") == """
      BOARD number=1 source=offcut-2 grade=standard length=2000 pieces=900,900 blade=6 saved=0 scrap=194
      BOARD number=2 source=offcut-3 grade=standard length=1200 pieces=1100 blade=3 saved=0 scrap=97 section=90x90
      JOB ticket=b status=open price=19.80 finished=0 unfinished=3
      OK saw
      """

    _ = send("a", "DONE 2")
    expect refusal("a", "OUT 3") == "not_full"
    _ = send("a", "CANCEL 3")
    expect send("a", "RACK") == """
      OFFCUT id=3 length=1200 grade=standard section=90x90
      OFFCUT id=4 length=1097 grade=standard
      OK
      """
  })
}

test "a missing offcut doesn't put full boards of its length out" {
  with_mixed_server(() => {
    _ = send("a", "SAVE 4800 standard")
    expect accept("a", "c", "1 4000 standard").contains("source=offcut-1")
    expect send("a", "OUT 1")
      .contains("CUT step=2 piece=1 length=4000 board=1 source=full grade=standard remaining=4800")
    expect refusal("a", "OUT 2") == "needed"
  })
}

test "an offcut that the job itself saved can be missing, and its board's record stands" {
  with_plain_server(() => {
    change_blade_midway()
    expect send("b", "RESUME bo").ends_with(resumed_midway)
    expect send("b", "OUT 4").contains("CUT step=5 piece=3 length=400 board=2 source=full ")
    expect send("b", "JOB bo").starts_with("{put_away_midway}\nBOARD number=2 ")
    expect send("b", "RACK") == "OK saw"
  })
}

test "a missing offcut that turns up gets a new id, and the job doesn't change" {
  with_mixed_server(() => {
    _ = accept("a", "c", "1 1000 standard")
    expect send("a", "SPLIT 1 1200").contains(" board=2 source=offcut-1 ")
    _ = send("a", "OUT 2")
    expect send("a", "SAVE 1200 standard") == "OFFCUT id=2 length=1200 grade=standard\nOK saw"
    expect send("a", "JOB c") == """
      USED number=1 source=full grade=standard length=2400 pieces=none blade=0 saved=1200 scrap=1200
      OFFCUT id=1 length=1200 grade=standard
      BOARD number=2 source=full grade=standard length=2400 pieces=1000 blade=3 saved=1397 scrap=0
      JOB ticket=c status=open price=3.70 finished=0 unfinished=1
      OK saw
      """
  })
}

test "when two terminals can't find an offcut, the job loses only that one" {
  with_mixed_server(() => {
    accept_on_offcut()
    _ = send("b", "SAVE 2000 standard\nRESUME a")
    answers = simulate(only: [], () => tasks.map(["a", "b"], name => refusal(name, "OUT 1")))
    expect answers.count(answer => answer == "stale") == 1
    expect send("a", "NEXT").contains("CUT step=2 piece=1 length=1900 board=1 source=offcut-2 ")
  })
}

test "whatever fails, a missing offcut is either still held or gone" {
  with_mixed_server(() => {
    accept_on_offcut()
    was_confirmed = simulate(() => send("a", "OUT 1")).ends_with("OK saw")

    was_saved = send("b", "RESUME a") == replanned_without_offcut
    expect was_saved or not was_confirmed
    expect send("b", "RACK") == "OK saw"
    expect refusal("b", "OUT 1") == if was_saved { "stale" } else { replanned_without_offcut }
  })
}
