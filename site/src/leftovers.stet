// Where Finish puts the letters that are left. They're ordinary drops, chosen to score nothing.
import ./game { Game, Puzzle }
import ./grid { Cell, cell_count }

fn booms_nothing(game: Game, cell: Cell) -> Bool {
  game.preview(cell) is some(outcome) and outcome.finds.is_empty()
}

// A word that shows has to boom, so the next letter passes over any stack where it would make one.
fn resting_place(game: Game) -> Cell? {
  cells: List<Cell> = List.filled_by(cell_count, cell => cell)
  cells.filter(cell => booms_nothing(game, cell)).min_by(cell => game.dune.stacks[cell].size)
}

// Stops short of the last letter only if the next would boom a word wherever it went.
pub fn with_leftovers(puzzle: Puzzle, drops: [Cell]) -> List<Cell> {
  var all: List<Cell> = drops
  while resting_place(Game.replay(puzzle, all)) is some(cell) { all.push(cell) }
  all
}
