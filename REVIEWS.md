# Reviews
The owner has settled every question below, and the bug is mended. README.md says what holds today.

## 2027-01-07, at 0a78210
**No bug found.**

### What I tried
All of it was against the built server.
- 45,000 random events at 150 random yards, against a model of my own of the prices, pieces, wood
  and ids. They had mixed sections, blades of 0 to 100 mm, 8,000 `OUT`s, splits, cancels and 900
  restarts, half of them by a kill and most with a new yard file. The two always agreed.
- Eight terminals racing on one job of 1,000 pieces, through ten kills. No step or piece counted
  twice, and no confirmed step was lost.
- 1,000 pieces against 100,000 offcuts, and against 141 board lengths. No reply took over 0.4 s.
- Odd numbers, bytes and line lengths, an HTTP request, 500 connections, and 13 odd yard files.
- Journals that were removed, emptied, cut short, altered or replaced, a folder behind a link, a
  second server on one folder, both older kinds of data, and a full memory.

### For the owner to decide
These could hurt a user, though each is deliberate or comes from the server library. The inputs are
for a new yard with the sample yard file.

1. **`ERR needed` can stop a job whose wood is on the rack.** Send `ADD 1 4000 standard`, `QUOTE`,
   `ACCEPT beam` and `SAVE 4500 standard`. `OUT 1` gets `ERR needed`. But `SPLIT 1` moves the job to
   that offcut, and books `scrap=4800`. So the quickest way on is the false scrap that `OUT` was
   meant to end. Should an offcut count? This is the open question in NOTES.md.
2. **An offcut that can't be found is booked as scrap.** Send `SAVE 2000 standard`,
   `ADD 1 1900 standard`, `QUOTE` and `ACCEPT a`. `OUT 1` gets `ERR not_full`, as the ticket asks.
   `SPLIT 1`, which README.md advises, gives `USED … source=offcut-1 … scrap=2000`. A repeated
   `SAVE` leads here too. Does "a board that wasn't there is never recorded" cover offcuts?
3. **When memory is full, a large request closes the connection with no reply.** README.md and
   NOTES.md mention only `ERR not_saved`. With `STET_MEMORY=32M`, accept jobs of
   `ADD 1000 3000 standard 45x145` until one is refused, after about 130. `DONE`, `SPLIT` and `OUT`
   on those jobs then close the connection, and so does `JOBS`. At 64M to 256M the reports were
   answered, but `JOBS` still wasn't. Nor was a `QUOTE` of one piece, at 128M with 20,000 offcuts.
   The jobs were unchanged, and went on under a higher limit. It's the library's way of holding off
   large requests, so I don't count it as a bug. Should the terminal be told why?
4. **Confirmed changes can be lost with no word at a terminal.** README.md warns of the first case,
   and says to stop the server before the second. Nothing takes backups.
   - After 899 cuts and a kill, I cut `state.1` to half its size. The server started, asked for
     piece 892 again, and gave out id 892 again. Only its log mentioned the file.
   - I put a backup in the folder's place while the server ran. It confirmed one more `SAVE`, which
     the new folder didn't have, before it began to refuse changes.
5. **A terminal can be sent for an offcut that has no id on it.** Send `ADD 2 1100 standard`,
   `QUOTE`, `ACCEPT a` and `DONE 1`, and restart with a 6 mm blade. Only the first terminal to send
   `RESUME a` is told to label offcut 1. The next is just told to cut from it, and has to use `JOB`.
6. **An `OUT` can't be taken back.** Send `ADD 2 1700 standard`, `QUOTE`, `ACCEPT a`, and `OUT 1` to
   `OUT 3`. The job now waits for a 3000, even if the other three lengths are delivered. That's what
   the ticket asks, but a mistaken `OUT` lasts just as long.
7. **Anyone who can reach the port can cancel any job,** or discard any offcut. A cancel can't be
   undone, and the job keeps its whole price.

## 2027-01-07, second review, at d8c0412
**One bug, in the backup commands that README.md gives.** I found none in the server's own answers.
The inputs below are for a new yard with the sample yard file.

### Bug: a backup that's taken again under its name restores the first one, with no warning
Use the commands under Backups on two Mondays, stopping the server for each copy.
1. Send `SAVE 1000 select`. Run `cp -a data OTHER_DISK/data-monday`.
2. Send `SAVE 2000 standard`, which gets id 2, and `ADD 1 4000 standard`, `QUOTE` and `ACCEPT beam`.
   Run the same `cp` again.
3. Restore by `mv data data-damaged` and `cp -a OTHER_DISK/data-monday data`, and start the server.

**The right answer:** `RACK` has offcuts 1 and 2, and `beam` is open. Both were confirmed before the
last backup, and README.md says only that what happened after the backup is forgotten.

**What happened:** every command succeeded, and the server started with nothing unusual in its log.
`RACK` had only offcut 1, `JOB beam` got `ERR no_job`, and `SAVE 700 economy` got id 2 again. After
three backups it was still the first that came back. The newest copy isn't destroyed: it's in
`data/data`, and opens from there. But nothing tells the owner, and the steps that follow a restore
would have them cross out good ids. It takes a name that's used twice, as `data-monday` invites.

### What I tried
All of it was against the built server, where the last review didn't look.
- Sixteen terminals on many jobs and one rack, with `SAVE` and `DISCARD` among the reports: 530,000
  requests and 15,000 jobs, through 30 restarts, changes of blade, rewrites of the journal and
  failing writes. After each restart I checked every board, id and price, and all the pages of
  `RACK` and `JOBS`.
- Upgrades from three earlier builds, killed or stopped with jobs half cut, at 24 yards. Every job
  and offcut read the same afterwards, and each open job then finished at its price.
- Syncs that took up to 40 s or failed, while two terminals reported one step, and SIGTERM during
  one. A second server that waits for the folder, with another blade.
- Partial copies of six folders, with every subset of their files, and with journals cut short. None
  started an empty yard. Only the known case lost data, a file that's cut short after a kill.
- A restart at the same limit after memory had filled, 3,000 large quotes sent at once, 2,000 splits
  in one job, 1,000 sections, 19 more yard files, odd folder names, CRLF and half-closed clients.
- 1,500 small orders against the best possible plan. The planner opened 3% more wood overall, and
  60% more at worst, in the kind of case that NOTES.md gives.

### For the owner to decide
These could hurt a user, though none breaks a rule as it's written.

1. **A canceled job no longer shows what the customer is owed.** Send `ADD 1 4000 standard`,
   `ADD 2 1100 standard 90x90`, `QUOTE`, `ACCEPT a` and `CANCEL 1`. `JOB a` gives `unfinished=3`,
   with no lengths, grades or sections. Yet refunds are left to the counter, and a restore has you
   cancel jobs in step 3 and enter their pieces again in step 6. Should `JOB` list them?
2. **One empty bay stops all of a job.** With that same list, `OUT 1` gets `ERR needed`. The 90x90
   pieces are in stock, but can't be cut until the 4800 comes. Should a job be able to skip ahead?
3. **A job can wait for a length that the yard has dropped.** Send `ADD 1 4000 standard`, `QUOTE` and
   `ACCEPT a`. Replace 4800 by 5400 in the yard file, and restart. `RESUME a` still asks for a 4800,
   and `OUT 1` gets `ERR needed`, which says to wait for a delivery. Should new lengths count?
4. **After `ERR unsure`, `RACK` can miss an offcut that appears later.** With the disk's syncs and
   truncations failing, `SAVE 2000 standard` got `ERR unsure`, and ten seconds later `RACK` was
   empty. After a restart it had offcut 1, an id that nobody was told. README.md does say to look at
   `RACK` before saving again, but that look has to come after the disk has recovered.
5. **`RESUME` of an ended job drops the counter's list.** The session stays at the counter, the reply
   doesn't mention it, and `LIST` is then empty. A clerk who meant `JOB` has to type it all again.
