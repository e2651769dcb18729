// Entering a list, and having it quoted and accepted.
import tasks
import server/scenarios
import ./harness { accept, refusal, send, with_mixed_server, with_plain_server }

with scenarios

test "PRICES shows the yard file" {
  with_plain_server(() => {
    expect send("a", "PRICES") == """
      SAW kerf=3 shortest_offcut=300 fee=0.50
      STOCK grade=economy per_metre=2.00 lengths=2400
      STOCK grade=standard per_metre=3.20 lengths=3000,2400,4800
      STOCK grade=select per_metre=5.45 lengths=2400
      OK
      """
  })
}

test "each terminal enters and corrects its own list" {
  with_plain_server(() => {
    expect send("a", "ADD 2 1000 standard")
      == "LINE number=1 count=2 length=1000 grade=standard price=7.40\nOK"
    _ = send("a", "ADD 1 500 economy\nADD 1 1000 select")
    expect refusal("a", "ADD 1 2401 select") == "not_sold"
    expect refusal("a", "ADD 0 500 select") == "count"
    expect refusal("a", "REMOVE 0") == "no_line" and refusal("a", "REMOVE 4") == "no_line"
    expect send("a", "REMOVE 2") == """
      LINE number=1 count=2 length=1000 grade=standard price=7.40
      LINE number=2 count=1 length=1000 grade=select price=5.95
      TOTAL price=13.35
      OK
      """
    expect send("b", "LIST") == "TOTAL price=0.00\nOK"
    expect send("a", "CLEAR\nLIST") == "OK\nTOTAL price=0.00\nOK"
  })
}

test "a quote shows the plan and the price, and takes nothing from the rack" {
  with_plain_server(() => {
    expect refusal("a", "QUOTE") == "empty"
    _ = send("a", "SAVE 1302 select\nADD 2 1000 standard\nADD 1 2097 economy")
    expect send("a", "QUOTE") == """
      BOARD number=1 source=offcut-1 grade=select length=1302 pieces=1000 blade=3 saved=0 scrap=299
      BOARD number=2 source=full grade=standard length=2400 pieces=1000 blade=3 saved=1397 scrap=0
      BOARD number=3 source=full grade=economy length=2400 pieces=2097 blade=3 saved=300 scrap=0
      LINE number=1 count=2 length=1000 grade=standard price=7.40
      LINE number=2 count=1 length=2097 grade=economy price=4.69
      TOTAL price=12.09
      OK
      """
    expect send("a", "RACK") == "OFFCUT id=1 length=1302 grade=select\nOK"
  })
}

test "only a list that hasn't changed since its quote can be accepted" {
  with_plain_server(() => {
    expect refusal("a", "ACCEPT ann") == "not_quoted"
    _ = send("a", "ADD 1 500 economy\nADD 1 600 economy\nQUOTE")
    _ = send("a", each("ADD 1 700 economy", "REMOVE 1", "CLEAR"))
    expect refusal("a", "ACCEPT ann") == "not_quoted"
    expect refusal("a", "RESUME ann") == "no_job"
  })
}

test "a quote outlasts a taken ticket, and ACCEPT plans from the rack as it then is" {
  with_mixed_server(() => {
    _ = accept("a", "d", "1 400 standard")
    _ = send("a", "CANCEL 1")
    quote = send("a", "ADD 1 900 select\nQUOTE")
    expect quote.contains("source=full") and quote.ends_with("TOTAL price=5.41\nOK")
    expect refusal("a", "ACCEPT d") == "exists"

    _ = send("a", "SAVE 950 select")
    expect send("a", "ACCEPT e") == """
      JOB ticket=e status=open price=5.41 finished=0 unfinished=1
      CUT step=1 piece=1 length=900 board=1 source=offcut-1 grade=select remaining=950
      OK saw
      """
  })
}

// ## Races and faults

test "when two counters accept quotes for the same offcut, one gets it and both keep their price" {
  with_plain_server(() => {
    _ = send("a", "SAVE 1000 standard")
    terminals = ["a", "b"]
    for terminal in terminals {
      expect send(terminal, "ADD 1 1000 standard\nQUOTE").contains("source=offcut-1")
    }

    answers = simulate(only: [], () => tasks.map(terminals, name => send(name, "ACCEPT {name}")))
    expect answers.count(reply => reply.contains("source=offcut-1")) == 1
    expect answers.count(reply => reply.contains("source=full")) == 1
    expect answers.all(reply => reply.contains("price=3.70"))
    expect refusal("a", "DISCARD 1") == "no_offcut"
  })
}

test "whatever fails, an offcut is either on the rack or held by the job that was accepted" {
  with_plain_server(() => {
    _ = send("a", "SAVE 900 select\nADD 1 800 select\nQUOTE")
    was_confirmed = simulate(() => send("a", "ACCEPT ann")).ends_with("OK saw")

    was_saved = send("b", "JOB ann").contains("source=offcut-1")
    expect was_saved or not was_confirmed
    expect send("b", "RACK").count("OFFCUT") == Int(not was_saved)
  })
}
