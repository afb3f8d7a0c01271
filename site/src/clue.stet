// What the page can tell a player about the buried word.
import ./dune { Dune, Tile }
import ./game { Puzzle }
import ./scoring { Find }

pub type Clue = has_all_gems | needs_plain_tile | out_of_reach | uncovered

// The word counts whichever tiles spell it, so it's out of reach only once a letter has run out.
pub fn clue_for(puzzle: Puzzle, dune: Dune, finds: [Find]) -> Clue {
  if finds.any(find => find.is_buried) { return :uncovered }
  gone = dune.scored + dune.lost
  if not gone.any(tile => tile.is_gem) { return :has_all_gems }
  left = (puzzle.start.dealt + puzzle.hand).filter(tile => not gone.has(tile))
  if can_spell(left, puzzle.buried) { :needs_plain_tile } else { :out_of_reach }
}

fn can_spell(tiles: [Tile], word: Str) -> Bool {
  letters = word.chars.list()
  letters.all(letter => {
    tiles.count(tile => tile.letter == letter) >= letters.count(other => other == letter)
  })
}
