// What the page can tell a player about the buried word.
import ./dune { Dune }
import ./scoring { Find }

pub type Clue = has_all_gems | out_of_reach | uncovered

pub fn clue_for(dune: Dune, finds: [Find]) -> Clue {
  if finds.any(find => find.is_buried) { return :uncovered }
  gone = dune.scored + dune.lost
  if gone.any(tile => tile.is_gem) { :out_of_reach } else { :has_all_gems }
}
