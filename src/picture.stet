// Draws the carousel from above. Its poles run clockwise from the gate, which is on the left.
import ./board { Board }
import ./horses { Horse }
import ./poles { Pole, Ring }

const cell_width = 13

// What a horse wears, such as "2" or "1 jump".
pub fn badge(horse: Horse) -> Text {
  match horse.trick {
    :plain => "{horse.number}"
    :reverses => "{horse.number} reverse"
    :jumps => "{horse.number} jump"
  }
}

pub fn draw(board: Board) -> List<Text> {
  poles = board.puzzle.poles
  columns = poles.count(pole => pole.ring == :outer).ceil_div(2)
  top_spokes = List.filled_by(columns, column => column)
  bottom_spokes = List.filled_by(columns, column => 2 * columns - 1 - column)
  top = row(board, :outer, top_spokes)
  bottom = row(board, :outer, bottom_spokes)
  blank = " ".repeat(columns * cell_width)

  middle: List<Text> = if poles.any(pole => pole.ring == :inner) {
    inner_top = row(board, :inner, top_spokes)
    inner_bottom = row(board, :inner, bottom_spokes)
    edge = "-".repeat(blank.size + 1)
    [
      "      |  .{edge}.  |",
      "      |  | {inner_top.names}|  |",
      "      '  ' {inner_top.badges}|  |",
      "  GATE     {blank}|  |",
      "      .  . {inner_bottom.names}|  |",
      "      |  | {inner_bottom.badges}|  |",
      "      |  '{edge}'  |",
    ]
  } else {
    ["      '    {blank}   |", "  GATE     {blank}   |", "      .    {blank}   |"]
  }

  upper: List<Text> = [
    "        .--{"------>------".repeat(columns)}-.",
    "       /   {top.names}  \\",
    "      |    {top.badges}   |",
  ]
  lower: List<Text> = [
    "      |    {bottom.names}   |",
    "       \\   {bottom.badges}  /",
    "        '--{"------<------".repeat(columns)}-'",
  ]
  upper + middle + lower
}

// Two lines of the picture, with a cell for each spoke.
type Row { names: Text = "", badges: Text = "" }

fn row(board: Board, ring: Ring, spokes: [Int]) -> Row {
  var row = Row {}
  for spoke in spokes {
    found = board.puzzle.poles.first_where(pole => pole.ring == ring and pole.spoke == spoke)
    cell = if found is some(pole) { cell_for(board, pole) } else { Row {} }
    row.names.add(cell.names.pad_end(cell_width))
    row.badges.add(cell.badges.pad_end(cell_width))
  }

  row
}

fn cell_for(board: Board, pole: Pole) -> Row {
  horse = board.seating.get(pole) else return Row { names: "{pole.letter} ____" }
  bolt = if board.puzzle.bolted.has(pole) { "*" } else { "" }
  Row { names: "{pole.letter} {horse.title}{bolt}", badges: "  {badge(horse)}" }
}
