# Lumber cutting counter

This is a TCP server for a yard that cuts lumber to length. It turns a customer's list of pieces
into a quote and a cutting plan, and then guides the saw operator through it, one cut at a time. It
uses saved offcuts before full boards, allows for the blade, and plans again when a board splits or
isn't there. The offcut rack and the jobs are saved to disk.

Begin with [a first job](#a-first-job). [Daily work](#daily-work) is for the counter and the saw,
and [Care of the server](#care-of-the-server) is for whoever runs it.
[How sure it is](#how-sure-it-is) says what is proved and what is only tested.

## A first job
Build the server, and start a new yard with the sample stock and prices in [yard.json](yard.json).
Leave out `--new` whenever you start it again.

    stet build
    tmp/main --listen 127.0.0.1:7000 --yard yard.json --data data --new

Connect with any line client, such as `nc 127.0.0.1 7000`. What you type is marked with `>`, and
each example on this page begins at a new yard. Lengths are whole millimetres. The grades are
`economy`, `standard` and `select`, from lowest to highest.

Here the counter puts an offcut on the rack, and takes an order for three pieces of 1100. The second
board splits before the last cut, which leaves 700 of sound wood.

    > SAVE 1300 select
    OFFCUT id=1 length=1300 grade=select
    OK
    > ADD 3 1100 standard
    LINE number=1 count=3 length=1100 grade=standard price=12.06
    OK
    > QUOTE
    BOARD number=1 source=offcut-1 grade=select length=1300 pieces=1100 blade=3 saved=0 scrap=197
    BOARD number=2 source=full grade=standard length=2400 pieces=1100,1100 blade=6 saved=0 scrap=194
    LINE number=1 count=3 length=1100 grade=standard price=12.06
    TOTAL price=12.06
    OK
    > ACCEPT smith
    JOB ticket=smith status=open price=12.06 finished=0 unfinished=3
    CUT step=1 piece=1 length=1100 board=1 source=offcut-1 grade=select remaining=1300
    OK saw
    > DONE 1
    USED number=1 source=offcut-1 grade=select length=1300 pieces=1100 blade=3 saved=0 scrap=197
    JOB ticket=smith status=open price=12.06 finished=1 unfinished=2
    CUT step=2 piece=2 length=1100 board=2 source=full grade=standard remaining=2400
    OK saw
    > DONE 2
    JOB ticket=smith status=open price=12.06 finished=2 unfinished=1
    CUT step=3 piece=3 length=1100 board=2 source=full grade=standard remaining=1297
    OK saw
    > SPLIT 3 700
    USED number=2 source=full grade=standard length=2400 pieces=1100 blade=3 saved=700 scrap=597
    OFFCUT id=2 length=700 grade=standard
    JOB ticket=smith status=open price=12.06 finished=2 unfinished=1
    CUT step=4 piece=3 length=1100 board=3 source=full grade=standard remaining=2400
    OK saw
    > DONE 4
    USED number=3 source=full grade=standard length=2400 pieces=1100 blade=3 saved=1297 scrap=0
    OFFCUT id=3 length=1297 grade=standard
    JOB ticket=smith status=finished price=12.06 finished=3 unfinished=0
    OK

`CUT` is the next instruction: cut `length` from the board that `source` names, which now measures
`remaining`. `USED` is a board that has left the saw. For each `OFFCUT` after it, write the id on
the wood and put it on the rack.

## Daily work
### The commands
A request is one line. Its reply is some records, and then `OK`, or `OK saw` while the session is at
the saw. A refusal is one line, `ERR word explanation`, and [src/refusal.stet](src/refusal.stet)
lists the words. If a change gets `ERR unsure` or no reply, see
[When a change may not have been saved](#when-a-change-may-not-have-been-saved).

| At the counter | |
|-|-|
| `ADD count length grade [section]` | Adds a line to the list, which holds up to 1,000 pieces |
| `REMOVE line`, `CLEAR`, `LIST` | Removes a line, empties the list, or shows it |
| `QUOTE` | Shows the plan and the price |
| `ACCEPT ticket` | Makes the quoted list a job with that name, and goes to the saw |

| At the saw | |
|-|-|
| `DONE step` | Reports that the piece is cut |
| `SPLIT step [length ...]` | Reports that the board split before the piece was cut, and the sound lengths that are left of it |
| `OUT step` | Reports that the offcut that `CUT` asks for can't be found, or that there are no more such full boards, and plans again |
| `CANCEL step` | Gives up the unfinished pieces, and frees their wood |
| `NEXT`, `LEAVE` | Repeats the instruction, or goes back to the counter and leaves the job open |

| Anywhere | |
|-|-|
| `RESUME ticket` | Goes to the saw for an open job, and drops any list that wasn't accepted. After a change of blade, it plans the job again. For an ended job it gives just the `JOB` line, and the counter keeps its list and quote |
| `JOB ticket` | Shows all of a job's boards, and a canceled job's unfinished pieces |
| `JOBS [after]`, `RACK [after [section]]` | Lists 100 open jobs or free offcuts. Pass the last ticket or id for more. With a section, it lists only that one's |
| `SAVE length grade [section]`, `DISCARD offcut` | Puts an offcut on the rack, or takes one off |
| `PRICES`, `HELP` | Shows the yard file, or the commands |

### A mixed order
A section is a cross-section of wood, such as `45x145`. One list may have several, and still has one
price and one job. Name the section after the grade, or leave it out for the section `plain`. A
record ends with its section, unless that's `plain`.

    > ADD 2 1100 standard 90x90
    LINE number=1 count=2 length=1100 grade=standard price=26.08 section=90x90
    OK
    > ADD 2 1700 standard 45x145
    LINE number=2 count=2 length=1700 grade=standard price=21.40 section=45x145
    OK
    > ADD 1 400 standard
    LINE number=3 count=1 length=400 grade=standard price=1.78
    OK
    > ADD 1 700 standard 90x90
    LINE number=4 count=1 length=700 grade=standard price=8.48 section=90x90
    OK
    > QUOTE
    BOARD number=1 source=full grade=standard length=3000 pieces=1100,1100,700 blade=9 saved=0 scrap=91 section=90x90
    BOARD number=2 source=full grade=standard length=3600 pieces=1700,1700 blade=6 saved=0 scrap=194 section=45x145
    BOARD number=3 source=full grade=standard length=2400 pieces=400 blade=3 saved=1997 scrap=0
    LINE number=1 count=2 length=1100 grade=standard price=26.08 section=90x90
    LINE number=2 count=2 length=1700 grade=standard price=21.40 section=45x145
    LINE number=3 count=1 length=400 grade=standard price=1.78
    LINE number=4 count=1 length=700 grade=standard price=8.48 section=90x90
    TOTAL price=57.74
    OK
    > ACCEPT deck
    JOB ticket=deck status=open price=57.74 finished=0 unfinished=6
    CUT step=1 piece=1 length=1100 board=1 source=full grade=standard remaining=3000 section=90x90
    OK saw

Each section is planned from its own boards and offcuts. The operator finishes one before starting
the next, in the order of their first lines. A `SPLIT` plans only its own section again, so wood
that has been fetched for the others is still right. Offcuts share one run of ids, and
`RACK 0 90x90` lists one section's.

### When the wood isn't there
If `CUT` asks for a full board whose bay is empty, or for an offcut that you can't find, send `OUT`.
A `SPLIT` would book it as scrap.

    > ADD 2 1700 standard
    LINE number=1 count=2 length=1700 grade=standard price=11.88
    OK
    > QUOTE
    BOARD number=1 source=full grade=standard length=3600 pieces=1700,1700 blade=6 saved=0 scrap=194
    LINE number=1 count=2 length=1700 grade=standard price=11.88
    TOTAL price=11.88
    OK
    > ACCEPT shed
    JOB ticket=shed status=open price=11.88 finished=0 unfinished=2
    CUT step=1 piece=1 length=1700 board=1 source=full grade=standard remaining=3600
    OK saw
    > OUT 1
    JOB ticket=shed status=open price=11.88 finished=0 unfinished=2
    CUT step=2 piece=1 length=1700 board=1 source=full grade=standard remaining=2400
    OK saw

The unfinished pieces of that section are planned again, from the rack as it then is. The missing
board isn't recorded, and takes no number.
- **A full board's length** stays out for the rest of the job, in that section and grade alone, even
  after a delivery. `PRICES`, quotes and other jobs don't change.
- **An offcut** is gone for good, as if it had been discarded, and no length runs out. If it turns
  up, cross out its old id, measure it, `SAVE` it in its grade and section, and write the new id on
  it.

It's refused in these cases, in this order, and then nothing changes:
- `ERR stale` if that isn't the job's current step.
- `ERR not_full` if a piece has been cut from the board.
- `ERR needed` if an unfinished piece would have no full board of its own section and grade that's
  long enough. A missing offcut never gets this.

`ERR needed` holds up the whole job. No offcut, better grade or length that's new in the yard file
lifts it. Either `LEAVE` the job until a delivery, or go on like this:
1. `CANCEL` the job, and list its `UNCUT` pieces with `JOB`.
2. Enter those under a new ticket, which is planned from the rack and the yard file as they now are.
   It doesn't know what has run out, so look at its `QUOTE`, and give any piece that still needs the
   missing board a ticket of its own.
3. Charge only the price that was first accepted, whatever the new quote says.

### A canceled job
A canceled job keeps its price. `JOB` lists what the customer is still owed as `UNCUT` pieces, for
you to refund or enter again. Each has the grade that was ordered.

    > ADD 1 4000 standard
    LINE number=1 count=1 length=4000 grade=standard price=13.30
    OK
    > QUOTE
    BOARD number=1 source=full grade=standard length=4800 pieces=4000 blade=3 saved=797 scrap=0
    LINE number=1 count=1 length=4000 grade=standard price=13.30
    TOTAL price=13.30
    OK
    > ACCEPT porch
    JOB ticket=porch status=open price=13.30 finished=0 unfinished=1
    CUT step=1 piece=1 length=4000 board=1 source=full grade=standard remaining=4800
    OK saw
    > CANCEL 1
    JOB ticket=porch status=canceled price=13.30 finished=0 unfinished=1
    OK
    > JOB porch
    UNCUT piece=1 length=4000 grade=standard
    JOB ticket=porch status=canceled price=13.30 finished=0 unfinished=1
    OK

## Care of the server
### Starting it
**There's no sign-in.** Anyone who can reach the port may do everything, so listen only where the
yard's own terminals can reach.

Use `--new` only for a yard's first start. The server refuses it for a folder that holds data, and
without it refuses a folder that's missing or holds none. So a start in the wrong place can't give
out offcut ids from 1 again. There's no need to set `DATA_THERE`, whatever the first start's log
says.

### The yard file
Copy [yard.json](yard.json), which the tests use, and edit the copy for your yard. Name it after
`--yard`. The server reads it only at startup.

It has the blade's width (`kerf`), the shortest leftover that's worth saving, the fee for each
piece, and the stock. Each stock entry has the price and board lengths of one grade in one section.
A `section` is named by 1 to 32 letters, digits and hyphens in either case, as in `90x90-treated`.
An entry without one is in the section `plain`.

If you take a section out of the yard file, `ADD` and `SAVE` refuse it with `ERR section`. Its open
jobs can still be finished. Its offcuts stay on the rack, where those jobs, `RACK` and `DISCARD`
still reach them.

### Changing the blade
Report every cut that has been made, since one that wasn't reported will be asked for again. Then
change `kerf` in the yard file, and restart the server.

The first `RESUME` of each open job plans the unfinished pieces of all its sections again for the
new blade, from the rack as it then is. Until then, `JOB` shows the old plan. Ended jobs never
change.
- A board that was begun leaves the saw, with the rest of it as one sound length. The reply begins
  with its `USED` and any `OFFCUT`, so label that first: the next cut may be from it.
- A board that wasn't begun isn't used up, and an uncut offcut keeps its id.
- The step goes up by one, so a report on the old instruction is `stale`.
- The job keeps its price, and the board lengths and shortest offcut that it was accepted with. A
  length that has run out stays out.

### Backups
**A file that's cut short after a crash can't be told from the crash itself.** The server may start
without the changes that were cut off, and give out their ids again. After a clean stop it does
notice, and refuses to start. Nothing takes backups for you.

To take one, stop the server with SIGTERM or Ctrl-C, run this with today's date, and start the
server again. Keep the backup on another disk.

    sh backup.sh take data OTHER_DISK/data-2027-01-04.tgz

It refuses a name that's taken, so no backup is ever replaced. Remove old ones yourself.

To restore one, stop the server and run this. What's left of `data` is kept beside it, under a new
name each time that begins `data-set-aside-`.

    sh backup.sh restore OTHER_DISK/data-2027-01-04.tgz data

**Start the server only if that says `Restored`,** and without `--new`. In a script, join the two
commands with `&&`. Then follow the steps under [After a restore](#after-a-restore).

Both are safe to repeat. Each does what it says, or else gives the reason, ends with `FAILED` and
exits with an error. They refuse while the server is running, and a restore refuses a backup that's
been altered or cut short. If a crash interrupts one, run it again, and remove anything that it left
with `.unfinished-` in its name. [backup.sh](backup.sh) needs Linux, with GNU's tar and coreutils.

### After a restore
All that happened after the backup is forgotten, and ids that were given since will be given again.
So after a restore, or if you think a file was cut short, do this in order before any other work:
1. List the offcuts that the server knows. They're on the pages of `RACK`, and in each
   `BOARD … source=offcut-N` that `JOB` shows for the tickets in `JOBS`.
2. Cross out every id on the wood that isn't in that list.
3. `RESUME` and `CANCEL` each open job that has been worked on since, or whose wood is gone. It
   would ask for finished pieces again. Label any `OFFCUT` in those replies whose wood is still
   there at that length.
4. `DISCARD` each offcut in `RACK` that you can't find with that id and length. If what's left of
   it still bears the id, cross that out.
5. Measure each offcut that has no id, `SAVE` it in its section, and write its new id on it.
6. Enter the pieces that customers are still owed under new tickets, including those of jobs that
   the server has forgotten. A canceled job's are its `UNCUT` pieces, less any that were cut after
   the backup. They're quoted afresh, so charge the price that was first accepted.

### When a change may not have been saved
**After `ERR unsure`, trust `RACK` and `JOB` only once you've mended the disk and restarted the
server.** Until that restart they can leave out a change that it brings back, however long you wait,
and even if the disk seems well again. A change that got no reply may have been unsure too, so the
same rule applies to it.

Send a `SAVE` again only if its offcut isn't there after the restart, in `RACK` or in a job that has
taken it meanwhile. Otherwise the repeat lists wood that doesn't exist. It's safe at any time to
send `ACCEPT`, `RESUME`, `DONE`, `SPLIT`, `OUT` or `CANCEL` again, since a ticket or a step is taken
only once. Then look with `JOB`, and label any `OFFCUT` that you missed, since `RESUME` and `NEXT`
don't repeat those.

### When memory fills up
Every job stays in memory, even after it has ended. Once three quarters of the memory limit is in
use, a terminal may see either of these, even while small requests still work:
- `ERR not_saved` for a change, even a report from the saw. Nothing was changed.
- Its connection closes with no reply, and any list that wasn't accepted is lost. That can happen to
  any request, even one that only looks, and most often to those on large jobs, such as `DONE` and
  `JOBS`. If it was a change, treat it as `ERR unsure`.

That limit is `STET_MEMORY` in the environment, as in `STET_MEMORY=2G`, or else the container's or
the machine's. To go on, raise it and restart. In one trial, 64 MB filled up at about 265,000
finished jobs, each of five plain boards with one piece on each. In a named section it was about
80,000.

### Data and copies from earlier servers
Take a backup before you upgrade from a server that had no sections. Its data opens as it is, and is
all `plain`, but that server can't read what this one saves.

`backup.sh restore` also takes a folder that was copied by `cp -a`, though it can't tell whether
that's whole. If you copied to one name twice, the newest copy is inside the first, as in
`data-monday/data`. It refuses the outer one, so name the inner one.

## How sure it is
### Proved
**Prices**
- A piece costs its length at the rate for its section and grade, to the nearest cent, plus the fee.
  A line costs its count times that, and the list's total pays for exactly the pieces on it.
- `ACCEPT` takes only a list that hasn't changed since `QUOTE`, and the price that it saves is the
  `TOTAL` that `QUOTE` gave. No command changes a saved price, or removes a job.
- Only the counter's own commands change its list or its quote. Any other leaves both as they were,
  unless it's an `ACCEPT` or a `RESUME` that goes to the saw.

**Boards and pieces**
- A board's pieces, blade losses and leftover add up to its length. Every cut allows for the whole
  of the job's blade, unless the board ends first. Each full board in a job's plan was in the yard
  file when the job was accepted.
- A cut is given only from a plan for the blade that the server is running with.
- No piece is on a board of a lower grade than was ordered, or of another section.
- A job starts with exactly the pieces on the list. No report or change of blade gains or loses one,
  or makes a finished one unfinished. The next cut fits the wood on the saw and is never a finished
  piece, and a job is called finished only when all of them are.
- A canceled job's finished and uncut pieces are exactly those that were ordered. No other job has
  uncut ones. Writing them as `UNCUT` lines, and their order, are only tested.
- A report counts only if it names the job's current step, and a refused one leaves the job alone.
- The planner always finds a plan for pieces that the yard sells. A `SPLIT` is refused only if its
  step is wrong, the job has ended, or it reports more sound wood than there was.
- A split or an `OUT` leaves every other section's boards exactly as they were, and its offcuts
  where they were.
- A change of blade takes one step, and leaves the job open with the same board lengths and shortest
  offcut. It puts away the board that was begun, with its old losses, and uses up no other. It does
  nothing to a job that has that blade already, and nothing changes a job that has ended.

**Wood that isn't there**
- An `OUT` of a full board takes from the job just that length, in that section and grade. No
  command gives a job a length back, so no later plan has such a full board.
- An `OUT` of an offcut takes no length from the job. That offcut is then neither in its plan nor on
  the rack, and no other is lost.
- An `OUT` takes one step and leaves the job open. It records no board as used, and so no scrap.
- An `OUT` is refused in exactly the three cases under "When the wood isn't there". A refused one
  leaves the job and the rack alone.

**Offcuts**
- When a board leaves the saw, the offcuts that are saved are exactly its sound lengths that are
  long enough, in its grade and section, and the rest of its leftover is scrap. Each goes on the
  rack, or straight into the job's new plan.
- A job takes only the offcuts that its plan uses. One that it gives up whole, by a split, an `OUT`,
  a cancel or a change of blade, goes back on the rack with the same id, grade, length and section,
  unless it's the one that was reported missing.
- A new offcut's id is above all earlier ones. No command leaves an id in two places, whether
  that's the rack and a job, two jobs, or two boards of one job.

### Where the proofs stop
- They count an uncut piece as still part of its job. That `ACCEPT` and `SPLIT` leave the job
  open, and never cancel it, is only tested.
- Most are about one list or one job. It's only tested that a command is carried out on the right
  one, with the values that were typed and those in the yard file, and that a report is then saved.
  The three rules that begin "No command" are proved of every change, even by a command that's added
  later.
- The only line of a reply that they cover is `TOTAL`.
- Planning, `SPLIT` and `OUT` are proved not to panic, which is to stop on an error in the program.
  That leaves out a damaged store, a rack of four billion offcuts, and a step or an id that reaches
  2^50. For the rest, including `ACCEPT`, `DONE`, `CANCEL` and a change of blade, it's only tested.
- They suppose that the store gives back just what was saved, and that memory doesn't run out. So a
  report that passes the rules above can still get `ERR not_saved`.
- They suppose that the data has no id in two places when the server starts. That's proved of a new
  yard and of each change to it, but nothing checks it at startup.

### Checked on every save
A change is refused if it would:
- alter a job's price, or undo one of its finished pieces;
- leave an offcut with two jobs, or with a job and on the rack;
- lose or alter an offcut that a job held, saved or took from the rack, but for the one that an
  `OUT` reports;
- give an old id to other wood, or bring back an offcut that has been cut up or reported missing.

### Only tested
The tests check these, and no proof does:
- That requests are read and replies are written correctly, and that the yard file is. That
  includes the names of sections, and refusing one that isn't in the file.
- That each section gets the plan that it would get alone, and that the sections are cut one after
  another in the order of the list, whatever is planned again.
- That data from before there were sections opens as `plain`.
- That the checks above let every fair change through.
- That the server starts an empty yard only with `--new`, and that a refused start changes nothing.
- That confirmed changes survive crashes, disk faults and races, and that a restart settles one that
  was unsure.
- That a restore gives the yard that was backed up or fails, and that neither command destroys a
  backup or what was set aside.
- The planner's thrift. It's greedy, and may use more wood than the best plan would.

The tests in [src/scenes](src/scenes) run the server on a simulated disk and network, and include
the sessions on this page. Those in [src/days](src/days) run random days through it against a model
of the wood, which works out each price and compares the rack after every event. The days have many
yards, mixed lists, `SAVE` and `DISCARD`, wood that isn't there, two terminals on one job, and
restarts that may change the yard file and the blade. [test/run.stet](test/run.stet) runs the built
server at its largest sizes, and [test/backups.stet](test/backups.stet) runs the commands under
Backups, as they're written here.
