// Why a request was refused. The client gets "ERR", the case's name and its explanation.
pub table Refusal | explanation: Str {
  unknown         | "there's no such command, and HELP lists them"
  arguments       | "the command has the wrong number of arguments"
  number          | "that isn't a whole number"
  count           | "a count is a whole number from 1 to 1000"
  length          | "a length is a whole number of millimetres, from 1 to 100000"
  grade           | "the grades are economy, standard and select"
  section         | "the sections are those in PRICES, named by up to 32 letters, digits and hyphens"
  ticket          | "a ticket is up to 64 letters, digits and hyphens"
  at_saw          | "that's for the counter, and this session is at the saw"
  at_counter      | "that's for the saw, and this session is at the counter"
  not_sold        | "the yard has no board of that grade that's long enough"
  too_many        | "an order can have at most 1000 pieces"
  no_line         | "the order has no such line"
  empty           | "the order has no pieces"
  not_quoted      | "the list hasn't been quoted since it was changed"
  exists          | "a job already has that ticket"
  no_job          | "no job has that ticket"
  stale           | "that isn't the job's current step, so ask for NEXT"
  too_much        | "the sound lengths add up to more than was left of the board"
  not_full        | "a piece has been cut from that board"
  needed          | "the job can't do without that length, so LEAVE it until a delivery, or CANCEL"
  no_offcut       | "that offcut isn't on the rack"
  too_long        | "the line is too long"
  busy            | "the server has too many connections"
  not_saved       | "the server can't save anything now, and nothing was changed"
  unsure          | "the change may or may not have been saved"
}
