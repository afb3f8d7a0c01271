// Puts the dune into words, for the panels and for screen readers.
import ./dune { Dune, Tile }
import ./game { Outcome }
import ./grid { Cell, column_name, name_of, row_name }
import ./reading { Line }

pub fn describe_tile(tile: Tile) -> Text {
  if tile.is_gem { "gem {tile.letter}" } else { "{tile.letter}" }
}

// From the top down, as in "B2: T on gem N on A".
pub fn describe_stack(dune: Dune, cell: Cell) -> Text {
  stack = dune.stacks[cell]
  letters = if stack.is_empty() { "bare" } else { stack.reversed().map(describe_tile).join(" on ") }
  "{name_of(cell)}: {letters}"
}

pub fn describe_line(line: Line) -> Text {
  match line.axis {
    :row => "row {row_name(line.number)}"
    :column => "column {column_name(line.number)}"
  }
}

// As in "8 topples, 7 off the edge, 186 points".
pub fn summary_of(outcome: Outcome) -> Text {
  turn = outcome.turn
  lost = turn.after.lost.size - turn.before.lost.size
  var parts = List<Text>()
  parts.push(
    if turn.waves.is_empty() { "No topple" } else { turn.topples().with_noun("topple", "topples") }
  )
  if lost > 0 { parts.push("{lost} off the edge") }
  parts.push(if outcome.finds.is_empty() { "no word" } else { "{outcome.points()} points" })
  parts.join(", ")
}
