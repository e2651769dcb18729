# Reviews

## 2027-01-07, at 0a78210
**No bug found.**

### What I tried
All of it was against the built server.
- 45,000 random events at 150 random yards, against a model of my own of the prices, pieces, wood
  and ids. They had mixed sections, blades of 0 to 100 mm, 8,000 `OUT`s, splits, cancels and 900
  restarts, half of them by a kill and most with a new yard file. The two always agreed.
- Eight terminals racing on one job of 1,000 pieces, through ten kills. No step or piece counted
  twice, and no confirmed step was lost.
- 1,000 pieces against 100,000 offcuts, and against 141 board lengths. No reply took over 0.4 s.
- Odd numbers, bytes and line lengths, an HTTP request, 500 connections, and 13 odd yard files.
- Journals that were removed, emptied, cut short, altered or replaced, a folder behind a link, a
  second server on one folder, both older kinds of data, and a full memory.

### For the owner to decide
These could hurt a user, though each is deliberate or comes from the server library. The inputs are
for a new yard with the sample yard file.

1. **`ERR needed` can stop a job whose wood is on the rack.** Send `ADD 1 4000 standard`, `QUOTE`,
   `ACCEPT beam` and `SAVE 4500 standard`. `OUT 1` gets `ERR needed`. But `SPLIT 1` moves the job to
   that offcut, and books `scrap=4800`. So the quickest way on is the false scrap that `OUT` was
   meant to end. Should an offcut count? This is the open question in NOTES.md.
2. **An offcut that can't be found is booked as scrap.** Send `SAVE 2000 standard`,
   `ADD 1 1900 standard`, `QUOTE` and `ACCEPT a`. `OUT 1` gets `ERR not_full`, as the ticket asks.
   `SPLIT 1`, which README.md advises, gives `USED … source=offcut-1 … scrap=2000`. A repeated
   `SAVE` leads here too. Does "a board that wasn't there is never recorded" cover offcuts?
3. **When memory is full, a large request closes the connection with no reply.** README.md and
   NOTES.md mention only `ERR not_saved`. With `STET_MEMORY=32M`, accept jobs of
   `ADD 1000 3000 standard 45x145` until one is refused, after about 130. `DONE`, `SPLIT` and `OUT`
   on those jobs then close the connection, and so does `JOBS`. At 64M to 256M the reports were
   answered, but `JOBS` still wasn't. Nor was a `QUOTE` of one piece, at 128M with 20,000 offcuts.
   The jobs were unchanged, and went on under a higher limit. It's the library's way of holding off
   large requests, so I don't count it as a bug. Should the terminal be told why?
4. **Confirmed changes can be lost with no word at a terminal.** README.md warns of the first case,
   and says to stop the server before the second. Nothing takes backups.
   - After 899 cuts and a kill, I cut `state.1` to half its size. The server started, asked for
     piece 892 again, and gave out id 892 again. Only its log mentioned the file.
   - I put a backup in the folder's place while the server ran. It confirmed one more `SAVE`, which
     the new folder didn't have, before it began to refuse changes.
5. **A terminal can be sent for an offcut that has no id on it.** Send `ADD 2 1100 standard`,
   `QUOTE`, `ACCEPT a` and `DONE 1`, and restart with a 6 mm blade. Only the first terminal to send
   `RESUME a` is told to label offcut 1. The next is just told to cut from it, and has to use `JOB`.
6. **An `OUT` can't be taken back.** Send `ADD 2 1700 standard`, `QUOTE`, `ACCEPT a`, and `OUT 1` to
   `OUT 3`. The job now waits for a 3000, even if the other three lengths are delivered. That's what
   the ticket asks, but a mistaken `OUT` lasts just as long.
7. **Anyone who can reach the port can cancel any job,** or discard any offcut. A cancel can't be
   undone, and the job keeps its whole price.
