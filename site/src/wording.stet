// Puts the dune into words, for the panels and for screen readers.
import ./dune { Dune, Tile }
import ./grid { Cell, name_of }

pub fn describe_tile(tile: Tile) -> Text {
  if tile.is_gem { "gem {tile.letter}" } else { "{tile.letter}" }
}

// From the top down, as in "B2: T on gem N on A".
pub fn describe_stack(dune: Dune, cell: Cell) -> Text {
  stack = dune.stacks[cell]
  letters = if stack.is_empty() { "bare" } else { stack.reversed().map(describe_tile).join(" on ") }
  "{name_of(cell)}: {letters}"
}
