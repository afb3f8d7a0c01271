// Makes each day's dunes. It heaps up random letters, plays a few drops, and sees which five tiles
// end up in a line. Those become the gems, and are given the buried word's letters.
//
// Saved games are lists of drops, so any change to what's dealt here changes them too.
import random { Rng }
import time { Date }
import ./day { Stage, buried_word, serial_of, word_list_of }
import ./dune { Dune, Tile, full_height }
import ./game { Game, Puzzle }
import ./goals { Goal }
import ./grid { Cell, Direction, Order, cell_count, side }
import ./reading { Line, lines }
import ./turn { Turn }
import ./words { WordList }

pub const hand_size = 5

// Letters that make words easily come up more often.
const bag: Str = "AAAAAAAAAAEEEEEEEEEEEEIIIIIIOOOOOOOOUUUSSSSSSSTTTTTTTTRRRRRRLLLLLNNNNNNDDDDDPPPPMMMCCCHHBBGGGWWFKY"

// With more stacks of three than this, the first drop would bring the whole dune down.
const heights = [1, 2, 2, 2, 2, 3, 3, 3, 3, 3]

// The buried word should arrive with a real avalanche, but one that a person can follow.
const fewest_topples = 3
const most_topples = 9

// A puzzle, with one way to play it well. The trail's score is the par.
pub type Deal {
  pub readonly puzzle: Puzzle,
  pub readonly trail: List<Cell>,
  pub readonly par: Int,
  // Where the trail uncovers the buried word.
  pub readonly site: Line,
}
  // One game can reach all three goals.
  claim reaches_goals(Game.replay(@puzzle, @trail), @par)
  // No letter begins in a word or off the edge.
  claim @puzzle.start.scored.is_empty() and @puzzle.start.lost.is_empty()

fn reaches_goals(game: Game, par: Int) -> Bool {
  Goal.all.all(goal => goal.is_met(game.finds, par))
}

pub fn deal(day: Date, stage: Stage) -> Deal {
  claim result.puzzle.list == word_list_of(day)

  var rng = random.new(serial_of(day, stage))
  loop {
    if try_deal(edit rng, buried_word(day, stage), stage.depth, word_list_of(day)) is some(dealt) {
      return dealt
    }
  }
}

fn try_deal(edit rng: Rng, buried: Str, depth: Int, list: WordList) -> Deal? {
  heap = try random_puzzle(edit rng, buried, list)
  opening = try random_opening(edit rng, heap, depth)
  puzzle = try with_gems(heap, try line_of_travelers(heap, opening))
  words = (try last_turn(puzzle, opening)).booms.flat_map(boom => boom.words)
  site = (try words.first_where(word => word.text == buried)).line
  if has_shortcut(puzzle, opening) { return none }

  trail = finished_greedily(Game.replay(puzzle, opening)).drops
  game = Game.replay(puzzle, trail)
  if not reaches_goals(game, game.score()) { return none }
  Deal { puzzle, trail, par: game.score(), site }
}

fn random_puzzle(edit rng: Rng, buried: Str, list: WordList) -> Puzzle? {
  stacks = List.filled_by(cell_count, cell => {
    random_tiles(edit rng, heights[rng.below(heights.size)], first_id: cell * full_height)
  })

  hand = random_tiles(edit rng, hand_size, first_id: cell_count * full_height)
  Puzzle.of(Dune(stacks), hand, random_order(edit rng), buried, list)
}

fn random_tiles(edit rng: Rng, count: Int, first_id: Int = 0) -> List<Tile> {
  List.filled_by(count, at => Tile { id: first_id + at, letter: Char(bag[rng.below(bag.size)]) })
}

// The order starts anywhere, and then goes round one way or the other, so it's easy to remember.
fn random_order(edit rng: Rng) -> Order {
  first = rng.below(4)
  step = if rng.below(2) == 0 { 1 } else { 3 }
  ways = List.filled_by(4, turn => Direction.all[(first + turn * step) % 4])
  [ways[0], ways[1], ways[2], ways[3]]
}

// Some quiet drops that set the scene, and then one that starts an avalanche.
fn random_opening(edit rng: Rng, puzzle: Puzzle, depth: Int) -> List<Cell>? {
  var game = Game(puzzle)
  for number in 1..=depth {
    (fewest, most) = if number == depth { (fewest_topples, most_topples) } else { (0, 2) }
    var cells = List.filled_by(cell_count, cell => cell)
    rng.shuffle(edit cells)
    _ = game.drop(try cells.first_where(cell => {
      game.preview(cell) is some(outcome) and fewest <= outcome.turn.topples() <= most
    }))
  }

  game.drops
}

fn last_turn(puzzle: Puzzle, drops: [Cell]) -> Turn? {
  last = try drops.last()
  Game.replay(puzzle, drops[..drops.size - 1]).preview(last)?.turn
}

// The tiles of the line that the opening changes most, as they lie when its avalanche ends.
fn line_of_travelers(puzzle: Puzzle, opening: [Cell]) -> List<Tile>? {
  settled = (try last_turn(puzzle, opening)).settled()
  rows = lines.map(line => List.filled_by(side, place => line.cell(place)))
  cells = try rows
    .filter(row => row.all(cell => settled.top(cell) is not none))
    .max_by(row => row.count(cell => settled.top(cell) != puzzle.start.top(cell)))
  cells.filter_map(cell => settled.top(cell))
}

fn with_gems(puzzle: Puzzle, gems: [Tile]) -> Puzzle? {
  stacks =
    puzzle.start.stacks.map(stack => stack.map(tile => relettered(tile, gems, puzzle.buried)))
  hand = puzzle.hand.map(tile => relettered(tile, gems, puzzle.buried))
  Puzzle.of(Dune(stacks), hand, puzzle.order, puzzle.buried, puzzle.list)
}

fn relettered(tile: Tile, gems: [Tile], buried: Str) -> Tile {
  place = gems.find(tile) else return tile
  Tile { id: tile.id, letter: Char(buried[place]), is_gem: true }
}

// Whether the buried word would still come out with one of the opening's drops left out.
fn has_shortcut(puzzle: Puzzle, opening: [Cell]) -> Bool {
  for skipped in 0..opening.size {
    if Game.replay(puzzle, opening[..skipped] + opening[skipped + 1..]).has_found_buried() {
      return true
    }
  }

  false
}

// Plays each remaining letter where it scores most. Someone who looks ahead can do better.
fn finished_greedily(take game: Game) -> Game {
  cells = List.filled_by(cell_count, cell => cell)
  while not game.is_over() {
    _ = game.drop(cells.max_by(cell => game.preview(cell)?.points() else 0) else never)
  }

  game
}
