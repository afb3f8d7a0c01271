// One dune, played from its first drop to its last.
import ./dune { Dune, Tile }
import ./grid { Cell, Order }
import ./reading { words_on }
import ./scoring {
  Find, are_credits, finds_of, only_words_are_listed, scored_tile_is_listed, total_of, words_of,
}
import ./turn { Boom, Turn, play, tiles_scored_by }
import ./words { WordList, is_word }

pub type Puzzle {
  pub readonly start: Dune,
  // The letters to drop, in the order that they come.
  pub readonly hand: List<Tile>,
  pub readonly order: Order,
  pub readonly buried: Text,
  pub readonly list: WordList,
}
  claim is_quiet(@start, @list)

// Nothing is about to topple or to boom.
fn is_quiet(dune: Dune, list: WordList) -> Bool {
  dune.is_settled() and words_on(dune, list).is_empty()
}

pub fn Puzzle.of(start: Dune, hand: [Tile], order: Order, buried: Str, list: WordList) -> Puzzle? {
  claim (result is not none) == is_quiet(start, list)
  claim if result is some(puzzle) {
    puzzle.start == start
      and puzzle.hand == hand
      and puzzle.order == order
      and puzzle.buried == buried
      and puzzle.list == list
  }

  if is_quiet(start, list) { Puzzle { start, hand, order, buried, list } } else { none }
}

// A drop, and all that comes of it.
pub data Outcome { turn: Turn, finds: List<Find> }

pub fn Outcome.points(self) -> Int { total_of(@finds) }

pub type Game {
  pub readonly puzzle: Puzzle,
  pub readonly dune: Dune,
  pub readonly drops: List<Cell>,
  pub readonly finds: List<Find>,
  // Every boom so far, for the claims to name.
  booms: ProofOnly<List<Boom>>,
}
  // Between drops, no stack is full and no word is left showing.
  claim is_quiet(@dune, @puzzle.list)
  // The tiles that the dune accounts for are just those that it began with and those that were
  // dropped.
  claim @drops.size <= @puzzle.hand.size
  claim @dune.dealt == @puzzle.start.dealt + @puzzle.hand[..@drops.size]
  // The scored letters are just the tiles of the words that the player is credited with.
  claim @dune.scored == @puzzle.start.scored + tiles_scored_by(@booms)
  claim @finds.map(find => find.text) == words_of(@booms)
  claim every find in @finds { find.is_buried == (find.text == @puzzle.buried) }
  // Every word was judged by this puzzle's own list.
  claim every boom in @booms { boom.list == @puzzle.list }

pub fn Game.new(puzzle: Puzzle) -> Game {
  claim result.puzzle == puzzle and result.dune == puzzle.start
  claim result.drops.is_empty() and result.finds.is_empty()

  Game { puzzle, dune: puzzle.start, drops: [], finds: [], booms: proof_only([]) }
}

// Drops that come after the hand has run out are ignored.
pub fn Game.replay(puzzle: Puzzle, drops: [Cell]) -> Game {
  claim result.puzzle == puzzle and result.drops == drops[..min(drops.size, puzzle.hand.size)]

  var game = Game(puzzle)
  for cell in drops { _ = game.drop(cell) }
  game
}

pub fn Game.score(self) -> Int { total_of(@finds) }

pub fn score_of(puzzle: Puzzle, drops: [Cell]) -> Int { Game.replay(puzzle, drops).score() }

pub spec fn ends_with_score(puzzle: Puzzle, drops: [Cell]) -> Bool {
  not drops.is_empty() and score_of(puzzle, drops[..drops.size - 1]) != score_of(puzzle, drops)
}

// Leaves out the drops at the end that scored nothing.
pub fn up_to_last_score(puzzle: Puzzle, drops: [Cell]) -> List<Cell> {
  claim result.is_prefix_of(drops) and score_of(puzzle, result) == score_of(puzzle, drops)
  claim result.is_empty() or ends_with_score(puzzle, result)
  claim if ends_with_score(puzzle, drops) { result == drops }
  claim every count in result.size..=drops.size {
    score_of(puzzle, drops[..count]) == score_of(puzzle, drops)
  }

  score = score_of(puzzle, drops)
  var count = drops.size
  while count > 0 and score_of(puzzle, drops[..count - 1]) == score { count -= 1 }
  drops[..count]
}

pub fn Game.next_tile(self) -> Tile? { @puzzle.hand.get(@drops.size) }

pub fn Game.is_over(self) -> Bool { @drops.size == @puzzle.hand.size }

pub fn Game.has_found_buried(self) -> Bool { @finds.any(find => find.is_buried) }

// What would happen if the next letter were dropped on this cell. Any cell will take it.
pub fn Game.preview(self, cell: Cell) -> Outcome? {
  claim (result is none) == @is_over()
  claim if result is some(outcome) {
    outcome.turn.before == @dune and outcome.turn.cell == cell and outcome.turn.tile == @next_tile()
  }

  // Its stacks topple in the order that's marked on this puzzle, and its words are from its list.
  claim if result is some(outcome) {
    outcome.turn.order == @puzzle.order and outcome.turn.list == @puzzle.list
  }

  claim if result is some(outcome) { are_credits(outcome.finds, outcome.turn, @puzzle.buried) }

  turn = play(@dune, cell, try @next_tile(), @puzzle.order, @puzzle.list)
  finds = finds_of(turn, @puzzle.buried)
  Outcome { turn, finds }
}

pub fn Game.drop(edit self, cell: Cell) -> Outcome? {
  // The preview of a drop matches its real result.
  claim result == (old self).preview(cell)
  claim if result is some(outcome) {
    @dune == outcome.turn.after
      and @finds == old @finds + outcome.finds
      and @score() == old @score() + outcome.points()
      and @drops == old @drops + [cell]
  } else {
    identical(self, old self)
  }

  claim @puzzle == old @puzzle and @score() >= old @score()

  outcome = try @preview(cell)
  @dune = outcome.turn.after
  @drops.push(cell)
  @finds.extend(outcome.finds)
  @booms = proof_only(@booms + outcome.turn.booms)
  outcome
}

// No letter counts as "in words" without a word to show for it, and no nonsense is ever credited.
pub proof fn nothing_is_scored_unseen(game: Game) {
  claim every tile in game.dune.scored {
    game.puzzle.start.scored.has(tile)
      or any find in game.finds { find.text.chars.list().has(tile.letter) }
  }

  claim every find in game.finds { is_word(find.text, game.puzzle.list) }

  only_words_are_listed(game.booms, game.puzzle.list)
  prove every tile in tiles_scored_by(game.booms) {
    any text in words_of(game.booms) { text.chars.list().has(tile.letter) }
  } by {
    scored_tile_is_listed(game.booms, tile)
  }
}

// The page saves a drop, and then shows the game that it replays from the save. That game, too, is
// the one that the preview promised.
pub proof fn replay_keeps_the_preview(
  puzzle: Puzzle,
  drops: [Cell],
  more_drops: [Cell],
  cell: Cell,
) {
  require more_drops == drops + [cell]
  claim if Game.replay(puzzle, drops) returns before
      and before.preview(cell) returns some(outcome)
      and Game.replay(puzzle, more_drops) returns after {
    after.dune == outcome.turn.after and after.finds == before.finds + outcome.finds
  }

  prove every count in 0..=drops.size {
    if Game.replay.given(puzzle, drops).reaches(count)
        and Game.replay.given(puzzle, more_drops).reaches(count) {
      identical(
        Game.replay.given(puzzle, drops).after(count).game,
        Game.replay.given(puzzle, more_drops).after(count).game,
      )
    }
  }

  prove if Game.replay(puzzle, drops) returns before {
    identical(before, Game.replay.given(puzzle, drops).after(drops.size).game)
  }

  prove if Game.replay(puzzle, more_drops) returns after {
    identical(after, Game.replay.given(puzzle, more_drops).after(drops.size + 1).game)
  }

  prove if Game.replay(puzzle, drops) returns before and Game.replay(puzzle, more_drops) returns _ {
    identical(before, Game.replay.given(puzzle, more_drops).after(drops.size).game)
  }
}
