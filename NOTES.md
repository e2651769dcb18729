# Notes

## Open questions
None.

## Rules that must always hold
1. Every millimetre of a board is accounted for: its pieces, blade losses and leftovers add up to
   its length exactly.
2. I never get a piece from a lower grade than I ordered.
3. I get each piece that I ordered once. A split never has a finished piece cut again, or an
   unfinished one forgotten.
4. I never pay more than the quote that I accepted, and that quote is for just the pieces I listed.
5. An offcut is never promised to two jobs, or twice to one.
6. What the server has confirmed survives a crash, and a report that's sent twice counts once.
7. No offcut goes missing. Sound wood that's long enough is saved, and an offcut that a job gives up
   returns to the rack as it was, unless I've reported that it isn't there.
8. An id that's written on an offcut is never given to other wood, in any section. After a restore,
   or a file that was cut short, that takes the steps under Backups in README.md.
9. A split can always be planned again.
10. The server never starts an empty yard unless I ask for one.
11. Every cut that the operator is given allows for the blade in the yard file that the server
    started with.
12. A change of blade never repeats a finished piece, loses an offcut or changes the price.
13. I never get a piece from another section than I ordered, and wood never changes its section.
14. A split in one section never disturbs the plan for another.
15. Once a job has taken my word that a length is out, it never sends me for that length again.
16. Wood that I report as not there is never recorded as used or as scrap, and no other offcut is
    lost with it.
17. A restore gives me exactly the yard that I last backed up under that name, or fails plainly.
    Neither a backup nor a restore destroys a good backup, or data that was set aside.
18. A canceled job's finished and `UNCUT` pieces are exactly those that I ordered.

## Other rules
- The price doesn't depend on the plan. A piece costs its length at the rate of the section and
  grade that were ordered, plus a fee. So luck on the rack changes nobody's bill, a better grade is
  free, and the yard bears waste and splits. A replan doesn't lower the price either.
- Full boards aren't counted. Every length in the yard file is taken to be in stock, until an `OUT`
  says otherwise for one job, in one section and grade. Nothing brings it back for that job, not
  even a delivery. An offcut of just that length may still be used.
- What a split or a change of blade saves from a board is a new offcut, so `OUT` takes it until a
  piece is cut from it. `JOB` still shows its `OFFCUT` after the board that it was saved from.
- A refused `OUT` isn't remembered, so after `ERR needed` the job still asks for that board.
- Wood has a section, a grade and a length. A section's name is 1 to 32 letters, digits and hyphens.
  Where a stock entry, `ADD`, `SAVE` or data from before sections names none, it's `plain`.
- The yard's sections are those of its stock entries, even ones with no lengths. So `plain` isn't
  one if every entry names another, and it's the only one if there are no entries.
- A yard file with a bad name, or with a grade twice in one section, is refused at startup.
- `ADD` and `SAVE` get `ERR section` for a section that isn't the yard's, and that comes before
  `not_sold` and `too_many`. `SAVE` takes any grade. `RACK` takes any well-formed name.
- Each section of a job gets the plan that it would get alone. They're cut one after another, in the
  order of their first lines on the accepted list, and no replan changes that order.
- `SPLIT` and `OUT` plan only their own section again. A change of blade plans them all, in one step.
- If a section leaves the yard file, its open jobs go on. Its offcuts stay on the rack, where those
  jobs can use them, and `RACK` and `DISCARD` still reach them.
- Sections that a job doesn't use make it no slower to cut, and no larger to keep.
- The plan needn't use the least wood, since it picks one board at a time. Pieces of 2350 and 450
  get two boards of 2400 where one of 3000 would do, and economy pieces may get a select offcut.
- A split's ends that are under the shortest offcut are scrap, even if the job could use them. So is
  the rest of a board that was begun before a change of blade.
- `JOB` is the way to find a missed label. Its offcut can be planned for a job before anyone has
  written the id on it.
- `SAVE` isn't safe to repeat. A repeat lists wood that doesn't exist.
- Ended jobs are kept, in memory, and nothing removes one.
- There's no sign-in. Anyone who can reach the port may do everything.
- A folder holds data once a yard has been started in it, even if nothing was saved, or that start
  then failed to listen. Files that aren't the server's don't count. A refused start exits with 2.
- A piece's wood is priced to the nearest cent, with halves rounded up. The fee applies even if the
  piece takes a whole board and needs no sawing.
- A piece is sold only if its own section and grade have a full board that's long enough, even if an
  offcut would do. That way a split can always be replanned.
- A piece goes on a better grade only if that's an offcut, or the rest of a board that was opened
  for a better piece.
- A quote holds no offcuts. `ACCEPT` plans again from the rack as it then is, so the boards may
  differ from the quote's, though the price won't.
- A job keeps the shortest offcut that it was accepted with, and those of its board lengths that
  haven't run out, even if the yard file changes. That file is read only at startup.
- A job isn't planned again if its old blade is back in the yard file by the time it's resumed.
- `SAVE` takes any length, even one that's under the shortest offcut.
- Pieces are numbered from 1 in the order of the list. `REMOVE` moves the later lines up.
- Several terminals may be at the saw for one job. They're all given the same cut, and the first
  report on it counts. When a job ends, a session goes back to the counter with an empty list. So
  does one at the saw that resumes an ended job.
- A canceled job keeps its price. Any refund is up to the counter.
- A ticket can never be used again, even after its job has ended.
- If the disk fills up, changes get `ERR not_saved`, as they may if memory does. So does a `RESUME`
  that has to plan for a new blade, and the session then stays where it was.
- Commands, grades and sections may be in either case, and a section is shown in lower case. Tickets
  that differ in case are different.
- A list that wasn't accepted is lost with its connection. The server closes a connection after two
  silent hours, after a line of over 1,024 bytes, if its first line isn't a command, or if replies
  have piled up and it reads none for a minute. An unfinished line is never run.
