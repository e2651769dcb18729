// The lines that replies are made of. Each is a word in capitals, and then `name=value` fields.
import ./board { Board, Cut }
import ./job { Job }
import ./offcuts { UsedBoard }
import ./order { Line, Order }
import ./rack { Offcut }
import ./state { Ticket }
import ./wood { Length, Piece, plain, Section }
import ./yard { Yard }

pub fn prices(yard: Yard) -> List<Text> {
  saw = "SAW kerf={yard.kerf} shortest_offcut={yard.shortest_offcut} fee={yard.fee_per_piece}"
  [saw] + yard.stock.map(stock => {
    "STOCK grade={stock.grade.name} per_metre={stock.per_metre} lengths={lengths(stock.lengths)}"
      + section_field(stock.section)
  })
}

pub fn order(order: Order) -> List<Text> {
  claim result.last() == "TOTAL price={order.total()}"

  lines = List.filled_by(order.lines.size, at => order_line(at + 1, order.lines[at]))
  lines + ["TOTAL price={order.total()}"]
}

pub fn order_line(number: Int, line: Line) -> Text {
  "LINE number={number} count={line.count} length={line.length} grade={line.grade.name}"
    + " price={line.price}{section_field(line.section)}"
}

pub fn plan(boards: [Board], first_number: Int, yard: Yard) -> List<Text> {
  List.filled_by(boards.size, at => {
    board = boards[at]
    saved = if yard.is_worth_saving(board.leftover) { board.leftover } else { 0 }
    "BOARD number={first_number + at} {layout(board)} saved={saved} scrap={board.leftover - saved}"
      + section_field(board.section)
  })
}

// Each board is followed by the offcuts that came from it, for the operator to label.
pub fn used_boards(boards: [UsedBoard], first_number: Int) -> List<Text> {
  var lines = List<Text>()
  for at, used in boards {
    saved = used.saved.sum(one => one.length)
    lines.push(
      "USED number={first_number + at} {layout(used.board)} saved={saved} scrap={used.scrap}"
        + section_field(used.board.section)
    )
    lines.append(used.saved.map(offcut))
  }

  lines
}

pub fn job_in_full(ticket: Ticket, job: Job) -> List<Text> {
  used_boards(job.used, 1)
    + plan(job.plan, job.used.size + 1, job.yard)
    + job.uncut_by_number().map(uncut_piece)
    + [job_summary(ticket, job)]
}

fn uncut_piece(piece: Piece) -> Text {
  "UNCUT piece={piece.number} length={piece.length} grade={piece.grade.name}"
    + section_field(piece.section)
}

pub fn job_summary(ticket: Ticket, job: Job) -> Text {
  "JOB ticket={ticket} status={job.status().name} price={job.price}"
    + " finished={job.finished().size} unfinished={job.unfinished().size}"
}

pub fn instruction(job: Job, cut: Cut) -> Text {
  board = job.plan[0]
  "CUT step={job.step} piece={cut.piece.number} length={cut.piece.length} board={job.used.size + 1}"
    + " source={source(board)} grade={board.grade.name} remaining={job.wood_on_saw()}"
    + section_field(board.section)
}

fn layout(board: Board) -> Text {
  "source={source(board)} grade={board.grade.name} length={board.length}"
    + " pieces={lengths(board.cuts.map(cut => cut.piece.length))} blade={board.blade_loss()}"
}

fn source(board: Board) -> Text {
  match board.source {
    :full => "full"
    :offcut(id) => "offcut-{id}"
  }
}

pub fn offcut(offcut: Offcut) -> Text {
  "OFFCUT id={offcut.id} length={offcut.length} grade={offcut.grade.name}"
    + section_field(offcut.section)
}

fn section_field(section: Section) -> Text {
  if section == plain { "" } else { " section={section}" }
}

fn lengths(items: [Length]) -> Text {
  if items.is_empty() { "none" } else { items.map(length => "{length}").join(",") }
}
