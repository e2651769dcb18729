// Listing, showing and resuming jobs.
import server/scenarios { power_loss, start }
import ./harness { accept, refusal, send, with_mixed_server, with_plain_server }

with scenarios

// ## Open jobs

test "any terminal can list the open jobs, and see all of a job's boards" {
  with_plain_server(() => {
    for ticket in ["cy", "ann", "bo"] { _ = accept(ticket, ticket, "2 2000 economy") }

    _ = send("bo", "CANCEL 1")
    _ = send("cy", "DONE 1")
    cy = "JOB ticket=cy status=open price=9.00 finished=1 unfinished=1"
    expect send("a", "JOBS")
      == "JOB ticket=ann status=open price=9.00 finished=0 unfinished=2\n{cy}\nOK"
    expect send("a", "JOBS ann") == "{cy}\nOK"
    expect send("a", "JOB cy") == """
      USED number=1 source=full grade=economy length=2400 pieces=2000 blade=3 saved=397 scrap=0
      OFFCUT id=1 length=397 grade=economy
      BOARD number=2 source=full grade=economy length=2400 pieces=2000 blade=3 saved=397 scrap=0
      {cy}
      OK
      """
    expect refusal("a", "JOB di") == "no_job" and refusal("a", "JOB d/i") == "ticket"
  })
}

test "tickets that differ in case are different, and one has at most 64 characters" {
  with_mixed_server(() => {
    for (ticket, line) in [("ann", "1 400 standard"), ("Ann", "1 500 standard")] {
      _ = accept("a", ticket, line)
      _ = send("a", "LEAVE")
    }

    expect send("a", "JOBS") == """
      JOB ticket=Ann status=open price=2.10 finished=0 unfinished=1
      JOB ticket=ann status=open price=1.78 finished=0 unfinished=1
      OK
      """
    expect refusal("a", "JOB ANN") == "no_job"
    expect refusal("a", "JOB {"a".repeat(64)}") == "no_job"
    expect refusal("a", "JOB {"a".repeat(65)}") == "ticket"
  })
}

test "another terminal resumes a job at its next cut, even after a power failure" {
  with_plain_server(() => {
    _ = accept("a", "ann", "2 1000 standard")
    next_cut = send("a", "DONE 1")
    power_loss()
    start([])
    expect send("b", "RESUME ann") == next_cut
    expect send("b", "NEXT") == next_cut
  })
}

test "RESUME goes from one job to another at the saw, and a refused one stays with the first" {
  with_mixed_server(() => {
    _ = accept("a", "f", "1 400 standard")
    _ = send("a", "LEAVE")
    first_cut = accept("a", "g", "1 500 standard")
    expect first_cut.starts_with("JOB ticket=g ") and first_cut.contains("CUT step=1 ")
    expect refusal("a", "RESUME nobody") == "no_job"
    expect send("a", "NEXT") == first_cut

    _ = send("a", "RESUME f")
    expect send("a", "DONE 1").contains("JOB ticket=f status=finished ")
    expect send("a", "JOBS") == "JOB ticket=g status=open price=2.10 finished=0 unfinished=1\nOK"
  })
}

// ## Ended jobs

test "JOB shows a canceled job's uncut pieces as they were ordered, and no other reply does" {
  with_mixed_server(() => {
    _ = send("a", "SAVE 1300 select\nADD 1 500 economy\nADD 2 1100 standard 90x90")
    _ = accept("a", "d", "1 700 standard")
    _ = send("a", "DONE 1")
    put_away = """
      USED number=1 source=offcut-1 grade=select length=1300 pieces=700 blade=3 saved=597 scrap=0
      OFFCUT id=2 length=597 grade=select
      """
    summary = "JOB ticket=d status=canceled price=30.37 finished=1 unfinished=3\nOK"
    expect send("a", "CANCEL 2") == "{put_away}\n{summary}"

    if each(false, true) { start([]) }
    expect send("b", "JOB d") == """
      {put_away}
      UNCUT piece=1 length=500 grade=economy
      UNCUT piece=2 length=1100 grade=standard section=90x90
      UNCUT piece=3 length=1100 grade=standard section=90x90
      {summary}
      """
    expect send("b", "RESUME d") == summary
  })
}

test "RESUME of an ended job leaves the counter's list as it was, quoted or not" {
  (report, outcome) = each(
    ("DONE 1", "status=finished price=1.78 finished=1 unfinished=0"),
    ("CANCEL 1", "status=canceled price=1.78 finished=0 unfinished=1"),
  )
  with_mixed_server(() => {
    _ = accept("a", "e", "1 400 standard")
    _ = send("a", "{report}\nADD 2 900 select")
    expect send("a", "RESUME e") == "JOB ticket=e {outcome}\nOK"
    expect send("a", "LIST")
      == "LINE number=1 count=2 length=900 grade=select price=10.82\nTOTAL price=10.82\nOK"
    expect refusal("a", "ACCEPT f") == "not_quoted"

    _ = send("a", "QUOTE\nRESUME e")
    expect send("a", "ACCEPT f").starts_with("JOB ticket=f status=open price=10.82 ")
  })
}

test "RESUME of an open job drops the list, and at the saw an ended job leads to an empty one" {
  with_plain_server(() => {
    _ = accept("a", "open", "1 400 standard")
    _ = accept("b", "ended", "1 400 standard")
    _ = send("b", "DONE 1\nADD 2 900 select")
    expect send("b", "RESUME open").ends_with("OK saw")
    expect send("b", "RESUME ended").ends_with("unfinished=0\nOK")
    expect send("b", "LIST") == "TOTAL price=0.00\nOK"
  })
}
