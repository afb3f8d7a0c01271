// Where Finish puts the letters that are left. They're ordinary drops, chosen to score nothing.
import ./game { Game, Puzzle, replay_keeps_the_preview, up_to_last_score }
import ./grid { Cell, cell_count }

fn booms_nothing(game: Game, cell: Cell) -> Bool {
  game.preview(cell) is some(outcome) and outcome.finds.is_empty()
}

// A word that shows has to boom, so the next letter passes over any stack where it would make one.
fn resting_place(game: Game) -> Cell? {
  claim (result is none) == every cell: Cell { not booms_nothing(game, cell) }
  claim if result is some(chosen) {
    booms_nothing(game, chosen) and every other: Cell {
      if booms_nothing(game, other) {
        (game.dune.stacks[chosen].size, chosen) <= (game.dune.stacks[other].size, other)
      }
    }
  }

  cells: List<Cell> = List.filled_by(cell_count, cell => cell)
  cells.filter(cell => booms_nothing(game, cell)).min_by(cell => game.dune.stacks[cell].size)
}

spec fn has_same_finds(puzzle: Puzzle, drops: [Cell], others: [Cell]) -> Bool {
  Game.replay(puzzle, drops) returns _
    and Game.replay(puzzle, others) returns _
    and Game.replay(puzzle, drops).finds == Game.replay(puzzle, others).finds
}

// Stops short of the last letter only if the next would boom a word wherever it went.
pub fn with_leftovers(puzzle: Puzzle, drops: [Cell]) -> List<Cell> {
  // The player's own drops stay, and so do their words and points.
  claim drops.is_prefix_of(result)
  claim every count in drops.size..=result.size { has_same_finds(puzzle, drops, result[..count]) }

  // Each letter goes to its resting place, for as long as there is one.
  claim every at in drops.size..result.size {
    resting_place(Game.replay(puzzle, result[..at])) == result[at]
  }

  claim resting_place(Game.replay(puzzle, result)) is none

  var all: List<Cell> = drops
  var game = Game.replay(puzzle, all)
  while resting_place(game) is some(cell) {
    invariant Game.replay(puzzle, all) returns _ and identical(game, Game.replay(puzzle, all))
    invariant drops.is_prefix_of(all)
    invariant every count in drops.size..=all.size { has_same_finds(puzzle, drops, all[..count]) }

    spec before = all
    all.push(cell)
    game = Game.replay(puzzle, all)
    proof replay_keeps_the_preview(puzzle, before, all, cell)
  }

  all
}

// A game that's finished early has the same drops to watch and to send as it had before.
pub proof fn leftovers_are_left_out(puzzle: Puzzle, drops: [Cell]) {
  claim if with_leftovers(puzzle, drops) returns all
      and up_to_last_score(puzzle, all) returns after
      and up_to_last_score(puzzle, drops) returns before {
    after == before
  }

  if with_leftovers(puzzle, drops) returns all
      and up_to_last_score(puzzle, all) returns after
      and up_to_last_score(puzzle, drops) returns before {
    // If either were longer, its last drop would have scored nothing.
    if after.size < before.size { prove before[..before.size - 1] == all[..before.size - 1] }
    if before.size < after.size { prove after[..after.size - 1] == drops[..after.size - 1] }
  }
}
