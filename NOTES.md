# Notes

## Open questions
None.

## Rules that must always hold
1. Every millimetre of a board is accounted for: its pieces, blade losses and leftovers add up to
   its length exactly.
2. I never get a piece from a lower grade than I ordered, or from another section. Wood never
   changes its section.
3. I get each piece that I ordered once, unless the job is canceled, and then its finished and
   `UNCUT` pieces are exactly those that I ordered. No split, `OUT` or change of blade has a
   finished piece cut again, or an unfinished one forgotten.
4. I pay the quote that I accepted, whatever is planned again, and that quote is for just the pieces
   I listed.
5. An offcut is never promised to two jobs, or twice to one.
6. No offcut goes missing, but for one that I report isn't there. Sound wood that's long enough is
   saved, and an offcut that a job gives up for any other reason returns to the rack as it was.
7. An id that's written on an offcut is never given to other wood, in any section. After a restore,
   or a file that was cut short, that takes the steps under "After a restore" in README.md.
8. A split can always be planned again, and never disturbs the plan for another section.
9. Wood that I report as not there is never recorded as used or as scrap. Once a job has taken my
   word that a length is out, it never sends me for that length again.
10. Every cut that the operator is given allows for the blade in the yard file that the server
    started with.
11. What the server has confirmed survives a crash, and a report that's sent twice counts once.
12. The server never starts an empty yard unless I ask for one.
13. A restore gives me exactly the yard that I backed up under that name, or fails plainly. Neither
    a backup nor a restore destroys a good backup, or data that was set aside.

## Other rules
### Prices and quotes
- The price doesn't depend on the plan, so a better grade is free, and the yard bears waste and
  splits. Half a cent is rounded up. The fee applies even if the piece needs no sawing.
- A piece is sold only if its own section and grade have a full board that's long enough, even if an
  offcut would do. That way a split can always be planned again.
- A quote holds no offcuts. `ACCEPT` plans again from the rack as it then is, so the boards may
  differ from the quote's.
- Pieces are numbered from 1 in the order of the list. `REMOVE` moves the later lines up.

### Plans and offcuts
- Full boards aren't counted. Every length in the yard file is taken to be in stock until an `OUT`,
  and even then the job may use an offcut of just that length.
- A piece goes on a better grade only if that's an offcut, or the rest of a board that was opened
  for a better piece. So an economy piece may get a select offcut.
- The planner picks one board at a time, so pieces of 2350 and 450 get two boards of 2400 where one
  of 3000 would do.
- A sound end that's under the shortest offcut is scrap, even if the job could use it. `SAVE` takes
  any length and any grade.
- What a split or a change of blade saves from a board is a new offcut, so `OUT` takes it until a
  piece is cut from it. `JOB` still shows its `OFFCUT` after the board that it was saved from.
- An offcut can be planned for a job before anyone has written its id on it.

### Jobs
- A ticket is 1 to 64 letters, digits and hyphens. It can never be used again, even after its job
  has ended.
- Several terminals may be at the saw for one job. They're all given the same cut, and the first
  report on it counts. When a job ends, a session goes back to the counter with an empty list. So
  does one at the saw that resumes an ended job.
- Of a changed yard file, only the blade reaches a job that's been accepted. The job isn't planned
  again if its old blade is back by the time it's resumed.
- Sections that a job doesn't use make it no slower to cut, and no larger to keep.

### The yard file and the data
- The yard's sections are those of its stock entries, even ones with no lengths. So `plain` isn't
  one if every entry names another, and it's the only one if there are no entries.
- A yard file with a bad name, or with a grade twice in one section, is refused at startup.
- A folder holds data once a yard has been started in it, even if nothing was saved, or that start
  then failed to listen. Files that aren't the server's don't count. A refused start exits with 2.
- If the disk fills up, changes get `ERR not_saved`. So does a `RESUME` that has to plan for a new
  blade, and the session then stays where it was.

### Requests and connections
- Commands and grades may be in either case, as sections may, and a section is shown in lower case.
  Tickets that differ in case are different.
- `ERR section` comes before `not_sold` and `too_many`. `RACK` takes any well-formed name.
- A list that wasn't accepted is lost with its connection. The server closes a connection after two
  silent hours, after a line of over 1,024 bytes, if its first line isn't a command, or if replies
  have piled up and it reads none for a minute. An unfinished line is never run.
