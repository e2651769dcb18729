// Data that earlier servers wrote still opens. Each folder has one's journals, less their padding.
import server/scenarios { write_file }
import ../samples { mixed_yard_file }
import ./harness { send, try_start, with_yard_file }

with scenarios

fn with_journals(journals: [(Str, [u8])], scenario: fn()) {
  with_yard_file(() => {
    for (name, contents) in journals { write_file("data/{name}", contents) }

    scenario()
  })
}

// A server from before there was a --new wrote these journals.
const before_new_option = embed "../../test/old_journals/before_new_option/"

test "data from before there was a --new opens without it" {
  with_journals(before_new_option, () => {
    expect not try_start("data", "--new") and try_start("data")
    expect send("a", "RACK") == "OFFCUT id=1 length=1300 grade=select\nOK"
    expect send("a", "RESUME b").contains("CUT step=3 piece=3 ")
  })
}

// A server from before there were sections wrote these journals. It was sent SAVE 1300 select,
// SAVE 350 economy, ADD 3 1100 standard, QUOTE, ACCEPT old and DONE 1.
const before_sections = embed "../../test/old_journals/before_sections/"

test "data from before there were sections is all plain" {
  with_journals(before_sections, () => {
    write_file("yard.json", mixed_yard_file)
    expect try_start("data")
    expect send("a", "RESUME old") == """
      JOB ticket=old status=open price=12.06 finished=1 unfinished=2
      CUT step=2 piece=2 length=1100 board=2 source=full grade=standard remaining=2400
      OK saw
      """
    expect send("a", "RACK 0 plain") == "OFFCUT id=2 length=350 grade=economy\nOK saw"
    expect send("a", "SAVE 600 standard 90x90")
      == "OFFCUT id=3 length=600 grade=standard section=90x90\nOK saw"

    // A replan passes over the closer fit, which is a post.
    _ = send("a", "SAVE 1100 standard 90x90\nSAVE 1200 standard")
    expect send("a", "SPLIT 2").ends_with("source=offcut-5 grade=standard remaining=1200\nOK saw")
  })
}

test "a job that an earlier server accepted can run out of a length" {
  with_journals(before_sections, () => {
    expect try_start("data")
    expect send("a", "RESUME old").contains("remaining=2400")
    expect send("a", "OUT 2").ends_with("board=2 source=full grade=standard remaining=3000\nOK saw")
  })
}

// This server's name for a job's `uncut` pieces was `canceled`. It was sent ADD 1 4000 standard,
// ADD 1 1100 standard 90x90, QUOTE, ACCEPT porch and CANCEL 1.
const before_uncut_field = embed "../../test/old_journals/before_uncut_field/"

test "a job that an earlier server canceled still has its uncut pieces" {
  with_journals(before_uncut_field, () => {
    expect try_start("data")
    expect send("a", "JOB porch") == """
      UNCUT piece=1 length=4000 grade=standard
      UNCUT piece=2 length=1100 grade=standard section=90x90
      JOB ticket=porch status=canceled price=26.34 finished=0 unfinished=2
      OK
      """
  })
}
