// Yards, lists and jobs that have several sections.
import server/scenarios
import ../samples { mixed_yard_file, plain_yard_file, with_blade }
import ./harness { accept, refusal, restart_with, send, with_mixed_server, with_plain_server }

with scenarios

// ## The yard file

test "PRICES shows each entry's section, unless it's plain" {
  with_mixed_server(() => {
    expect send("a", "PRICES") == """
      SAW kerf=3 shortest_offcut=300 fee=0.50
      STOCK grade=economy per_metre=2.10 lengths=2400,3000,3600
      STOCK grade=standard per_metre=3.20 lengths=2400,3000,3600,4800
      STOCK grade=select per_metre=5.45 lengths=2400,3600
      STOCK grade=standard per_metre=6.00 lengths=3600,4800 section=45x145
      STOCK grade=select per_metre=9.00 lengths=3600 section=45x145
      STOCK grade=standard per_metre=11.40 lengths=2400,3000 section=90x90
      OK
      """
  })
}

test "plain isn't a section of a yard file whose entries all name another" {
  named = mixed_yard_file.lines().filter(line => not line.contains("\{ \"grade"))
  with_plain_server(() => {
    restart_with(named.join("\n"))
    expect send("a", "PRICES").count("STOCK") == 3
    expect refusal("a", "ADD 1 400 standard") == "section"
    expect refusal("a", "SAVE 500 standard") == "section"
  })
}

// ## The rack

const sectioned_offcuts = "SAVE 2000 select 45x145\nSAVE 2000 select\nSAVE 900 standard 90X90"
const offcut_1 = "OFFCUT id=1 length=2000 grade=select section=45x145"
const offcut_2 = "OFFCUT id=2 length=2000 grade=select"
const offcut_3 = "OFFCUT id=3 length=900 grade=standard section=90x90"

test "the sections share one run of ids, and RACK lists one section or all" {
  with_mixed_server(() => {
    expect send("a", sectioned_offcuts) == "{offcut_1}\nOK\n{offcut_2}\nOK\n{offcut_3}\nOK"
    expect send("a", "RACK") == "{offcut_1}\n{offcut_2}\n{offcut_3}\nOK"
    expect send("a", "RACK 0 plain") == "{offcut_2}\nOK"
    expect send("a", "RACK 0 90X90") == "{offcut_3}\nOK"
    expect send("a", "RACK 3 90x90") == "OK" and send("a", "RACK 0 oak") == "OK"
    expect refusal("a", "RACK 0 90/90") == "section"
  })
}

test "a section's offcuts are listed a hundred at a time, whatever lies between them" {
  with_mixed_server(() => {
    _ = send("a", "SAVE 900 select\nSAVE 900 select 90x90\n".repeat(101).trim_end())
    expect send("a", "RACK 0 90x90").count("section=90x90") == 100
    expect send("a", "RACK 200 90x90") == "OFFCUT id=202 length=900 grade=select section=90x90\nOK"
  })
}

test "SAVE takes any grade, but only in a section of the yard file" {
  with_mixed_server(() => {
    expect refusal("a", "SAVE 500 standard 90x45") == "section"
    expect refusal("a", "SAVE 500 standard 90/90") == "section"
    expect refusal("a", "SAVE 500 standard 90x90 treated") == "arguments"
    expect send("a", "SAVE 500 economy 90x90")
      == "OFFCUT id=1 length=500 grade=economy section=90x90\nOK"
  })
}

test "offcuts can be listed and discarded after their section has left the yard file" {
  with_mixed_server(() => {
    _ = send("a", sectioned_offcuts)
    restart_with(plain_yard_file)
    expect refusal("b", "SAVE 800 standard 90x90") == "section"
    expect send("b", "RACK 0 90x90") == "{offcut_3}\nOK"
    expect send("b", "DISCARD 3\nRACK 0 90x90") == "OK\nOK"
  })
}

// ## The counter

const deck = """
  ADD 2 1100 standard 90x90
  ADD 2 1700 standard 45X145
  ADD 1 400 standard
  ADD 1 700 standard 90x90
  """

test "a mixed list has one total, and is planned a section at a time" {
  with_mixed_server(() => {
    _ = send("a", deck)
    expect send("a", "QUOTE") == """
      BOARD number=1 source=full grade=standard length=3000 pieces=1100,1100,700 blade=9 saved=0 scrap=91 section=90x90
      BOARD number=2 source=full grade=standard length=3600 pieces=1700,1700 blade=6 saved=0 scrap=194 section=45x145
      BOARD number=3 source=full grade=standard length=2400 pieces=400 blade=3 saved=1997 scrap=0
      LINE number=1 count=2 length=1100 grade=standard price=26.08 section=90x90
      LINE number=2 count=2 length=1700 grade=standard price=21.40 section=45x145
      LINE number=3 count=1 length=400 grade=standard price=1.78
      LINE number=4 count=1 length=700 grade=standard price=8.48 section=90x90
      TOTAL price=57.74
      OK
      """

    // The first line of 90x90 is now the last.
    _ = send("a", "REMOVE 1\nQUOTE")
    expect send("a", "ACCEPT deck").ends_with("remaining=3600 section=45x145\nOK saw")
  })
}

test "a piece takes an offcut only of its own section, where a better grade may stand in" {
  with_mixed_server(() => {
    _ = send("a", "{sectioned_offcuts}\nADD 1 1500 standard 90x90")
    _ = accept("a", "gate", "1 1500 standard 45x145")
    expect send("b", "JOB gate") == """
      BOARD number=1 source=full grade=standard length=2400 pieces=1500 blade=3 saved=897 scrap=0 section=90x90
      BOARD number=2 source=offcut-1 grade=select length=2000 pieces=1500 blade=3 saved=497 scrap=0 section=45x145
      JOB ticket=gate status=open price=27.10 finished=0 unfinished=2
      OK
      """
    expect send("b", "RACK") == "{offcut_2}\n{offcut_3}\nOK"
    expect send("b", "RACK 0 plain") == "{offcut_2}\nOK"
    expect send("b", "RACK 0 90X90") == "{offcut_3}\nOK"
    expect send("b", "RACK 0 45x145") == "OK"
  })
}

test "a piece that its section doesn't sell is refused, and the quote stands" {
  with_mixed_server(() => {
    _ = send("a", "ADD 1 400 standard\nQUOTE")
    expect refusal("a", "ADD 1 4000 standard 90x90") == "not_sold"
    expect refusal("a", "ADD 1 400 economy 90x90") == "not_sold"
    expect refusal("a", "ADD 1 400 standard 90x45") == "section"
    expect refusal("a", "ADD 1000 400 standard 90x45") == "section"
    expect refusal("a", "ADD 1 400 standard 90/90") == "section"
    expect refusal("a", "ADD 1 400 standard 90x90 treated") == "arguments"
    expect send("a", "ACCEPT ann").contains("price=1.78 finished=0 unfinished=1")
  })
}

// ## The saw

// Leaves the deck's first post cut, and its board split. Returns the reply to that SPLIT.
fn split_deck() -> Text {
  _ = send("a", "{deck}\nQUOTE")
  _ = send("a", "ACCEPT deck")
  _ = send("a", "DONE 1")
  expect send("a", "SAVE 450 standard plain") == "OFFCUT id=1 length=450 grade=standard\nOK saw"
  send("a", "SPLIT 2 1150 500")
}

const plain_450 = "OFFCUT id=1 length=450 grade=standard"
const post_500 = "OFFCUT id=3 length=500 grade=standard section=90x90"

test "a split plans only its own section again, and what's saved has that section" {
  with_mixed_server(() => {
    put_away = """
      USED number=1 source=full grade=standard length=3000 pieces=1100 blade=3 saved=1650 scrap=247 section=90x90
      OFFCUT id=2 length=1150 grade=standard section=90x90
      {post_500}
      """
    expect split_deck() == """
      {put_away}
      JOB ticket=deck status=open price=57.74 finished=1 unfinished=5
      CUT step=3 piece=2 length=1100 board=2 source=offcut-2 grade=standard remaining=1150 section=90x90
      OK saw
      """
    expect send("b", "JOB deck") == """
      {put_away}
      BOARD number=2 source=offcut-2 grade=standard length=1150 pieces=1100 blade=3 saved=0 scrap=47 section=90x90
      BOARD number=3 source=full grade=standard length=2400 pieces=700 blade=3 saved=1697 scrap=0 section=90x90
      BOARD number=4 source=full grade=standard length=3600 pieces=1700,1700 blade=6 saved=0 scrap=194 section=45x145
      BOARD number=5 source=full grade=standard length=2400 pieces=400 blade=3 saved=1997 scrap=0
      JOB ticket=deck status=open price=57.74 finished=1 unfinished=5
      OK
      """
    expect send("b", "RACK") == "{plain_450}\n{post_500}\nOK"
  })
}

// Cuts the deck's second post too, and restarts with a 6 mm blade and no 90x90 in the yard file.
fn drop_posts_midway() {
  _ = split_deck()
  _ = send("a", "DONE 3")
  others = mixed_yard_file.lines().filter(line => not line.contains("90x90")).join("\n")
  restart_with(with_blade(others.replace("[3600] },", "[3600] }"), 6))
}

test "a change of blade plans every section in one step, and keeps their order" {
  with_mixed_server(() => {
    drop_posts_midway()

    // The posts stay first, though the one that's left is last on the list.
    expect send("b", "RESUME deck") == """
      JOB ticket=deck status=open price=57.74 finished=2 unfinished=4
      CUT step=5 piece=6 length=700 board=3 source=full grade=standard remaining=2400 section=90x90
      OK saw
      """
    expect send("b", "JOB deck").ends_with("""
      BOARD number=4 source=full grade=standard length=3600 pieces=1700,1700 blade=12 saved=0 scrap=188 section=45x145
      BOARD number=5 source=offcut-1 grade=standard length=450 pieces=400 blade=6 saved=0 scrap=44
      JOB ticket=deck status=open price=57.74 finished=2 unfinished=4
      OK saw
      """)
  })
}

test "a job goes on after its section has left the yard file, and CANCEL frees every section" {
  with_mixed_server(() => {
    drop_posts_midway()
    _ = send("b", "RESUME deck")
    expect refusal("b", "SAVE 800 standard 90x90") == "section"
    expect send("b", "RACK 0 90x90") == "{post_500}\nOK saw"
    expect send("b", "SPLIT 5") == """
      USED number=3 source=full grade=standard length=2400 pieces=none blade=0 saved=0 scrap=2400 section=90x90
      JOB ticket=deck status=open price=57.74 finished=2 unfinished=4
      CUT step=6 piece=6 length=700 board=4 source=full grade=standard remaining=2400 section=90x90
      OK saw
      """

    post_1694 = "OFFCUT id=4 length=1694 grade=standard section=90x90"
    expect send("b", "DONE 6") == """
      USED number=4 source=full grade=standard length=2400 pieces=700 blade=6 saved=1694 scrap=0 section=90x90
      {post_1694}
      JOB ticket=deck status=open price=57.74 finished=3 unfinished=3
      CUT step=7 piece=3 length=1700 board=5 source=full grade=standard remaining=3600 section=45x145
      OK saw
      """
    expect send("b", "CANCEL 7")
      == "JOB ticket=deck status=canceled price=57.74 finished=3 unfinished=3\nOK"
    expect send("b", "RACK") == "{plain_450}\n{post_500}\n{post_1694}\nOK"
  })
}

test "a list of a thousand pieces may have a hundred sections" {
  set_time_limit(120s)
  stock = List.filled_by(100, at => {
    "\{\"section\": \"s{at + 1}\", \"grade\": \"standard\", \"per_metre\": 3.20, \"lengths\": [2400]}"
  })

  with_plain_server(() => {
    (saw, _) = plain_yard_file.cut('[')
    restart_with("{saw}[{stock.join(",")}]}")
    for at in 0..100 { _ = send("a", "ADD 10 400 standard s{100 - at}") }

    expect refusal("a", "ADD 1 400 standard s1") == "too_many"
    quote = send("a", "QUOTE")
    expect quote.ends_with("TOTAL price=1780.00\nOK")

    layout = "source=full grade=standard length=2400 pieces=400,400,400,400,400 blade=15 saved=385"
    expect quote.lines().filter(line => line.starts_with("BOARD")).map(line => copy line)
      == List.filled_by(200, at => "BOARD number={at + 1} {layout} scrap=0 section=s{100 - at / 2}")

    _ = send("a", "ACCEPT all")
    for step in 1..=1_000 { _ = send("a", "DONE {step}") }

    labels = List.filled_by(200, at => {
      "OFFCUT id={at + 1} length=385 grade=standard section=s{100 - at / 2}\n"
    })

    expect send("a", "RACK") == labels[..100].join("") + "OK"
    expect send("a", "RACK 100") == labels[100..].join("") + "OK"
    expect send("a", "RACK 200") == "OK"
    expect send("a", "RACK 0 s1") == labels[198..].join("") + "OK"
  })
}
