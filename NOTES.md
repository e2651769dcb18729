# Notes

## Open questions
SPEC.md is a short brief, so these were decided here. The owner may want them otherwise.
- **Should the price depend on the plan?** It doesn't. A piece costs its length at the rate of the
  grade that was ordered, plus a fee. So luck on the rack changes nobody's bill, a better grade is
  free, and the yard bears waste and splits. A replan doesn't lower the price either.
- **Are full boards counted?** No. Every length in the yard file is taken to be in stock.
- **Is there more than one cross-section or species?** No. Wood has only a length and a grade, so
  run one server, with its own data, for each kind of lumber.
- **Who may connect?** Anyone who can reach the port may do everything. Keep it on the yard's own
  network.

## Rules that must always hold
1. Every millimetre of a board is accounted for: its pieces, blade losses and leftovers add up to
   its length exactly.
2. I never get a piece from a lower grade than I ordered.
3. I get each piece that I ordered once. A split never has a finished piece cut again, or an
   unfinished one forgotten.
4. I never pay more than the quote that I accepted.
5. An offcut is never promised to two jobs, or twice to one.
6. What the server has confirmed survives a crash, and a report that's sent twice counts once.
