import ./acts { acts_of }
import ./day { Stage, first_day }
import ./deal { deal }
import ./game { Game }
import ./grid { Cell }

// The clue at each act of a game, up to the drop that uncovers the word.
fn clues_on_the_way(puzzle: Puzzle, drops: [Cell]) -> List<Clue> {
  var game = Game(puzzle), clues = List<Clue>()
  for cell in drops {
    for act in acts_of(game.drop(cell) else never) {
      clues.push(clue_for(puzzle, act.before, game.finds[..game.finds.size - act.words_to_come]))
    }

    if game.has_found_buried() { return clues }
  }

  panic("these drops uncover the word")
}

test "in no game that goes on to uncover the word is it said to be out of reach" {
  set_time_limit(180s)
  var games_off_trail = 0
  for offset in 0..40 {
    for stage in Stage.all {
      dealt = deal(first_day.plus_days(offset) else never, stage)
      expect not clues_on_the_way(dealt.puzzle, dealt.trail).has(:out_of_reach)
      for first in 0..25 {
        game = Game.replay(dealt.puzzle, [first])
        for second in 0..25 {
          if not (game.preview(second) else never).finds.any(find => find.is_buried) { continue }
          expect not clues_on_the_way(dealt.puzzle, [first, second]).has(:out_of_reach)
          games_off_trail += 1
        }
      }
    }
  }

  expect games_off_trail > 100
}

test "a plain tile is promised just when the dune and the hand still hold the word's letters" (
  days: u8,
  stage: Stage,
  drops: [Cell; 5],
) {
  var game = Game(deal(first_day.plus_days(days) else never, stage).puzzle)
  for cell in drops {
    _ = game.drop(cell)
    if game.has_found_buried() { return }
    tiles = game.dune.stacks.flat_map(stack => stack) + game.puzzle.hand[game.drops.size..]
    var missing = game.puzzle.buried.chars.list()
    for tile in tiles {
      if missing.find(tile.letter) is some(at) { _ = missing.remove(at) }
    }

    clue = clue_for(game.puzzle, game.dune, game.finds)
    expect (clue == :has_all_gems) == (tiles.count(tile => tile.is_gem) == 5)
    expect (clue == :out_of_reach) == not missing.is_empty()
  }
}
