// A slow, plain version of the rules, on strings. It shares only words.txt with the real ones.
import random
import ./day { Stage, first_day }
import ./deal { deal }
import ./dune { Tile }
import ./game { Game, Puzzle }
import ./goals { goals_met }
import ./grid { Cell, Direction, Order }
import ./leftovers { with_leftovers }
import ./sketch { dune_of, letters_of }
import ./words { WordList }

const word_file: Str = embed "words.txt"
const dictionary = Set.of(word_file.words().list().map(word => Text(word)))

const april_words: List<Text> = [
  "AYE", "BETA", "FAR", "GAB", "GAY", "GOO", "LEE", "NUB", "SPAM", "SYNC",
]

data Credit { word: Text, round: Int, has_bonus: Bool, points: Int }

type Model {
  stacks: List<Text>,
  buried: Text,
  has_april_words: Bool,
  credits: List<Credit> = [],
  scored: Text = "",
  lost: Text = "",
}

fn Model.knows(self, word: Str) -> Bool {
  dictionary.has(word) or (@has_april_words and april_words.has(word))
}

fn Model.lift(edit self, cell: Int) -> Text {
  stack = copy @stacks[cell]
  @stacks[cell] = stack[..stack.size - 1]
  stack[stack.size - 1..]
}

// Returns the stacks that toppled, wave by wave.
fn Model.settle(edit self, order: [Direction]) -> List<List<Int>> {
  full = List.filled_by(25, cell => cell).filter(cell => @stacks[cell].size > 3)
  if full.is_empty() { return [] }
  for cell in full {
    for direction in order {
      letter = @lift(cell)
      match direction {
        :north if cell >= 5 => @stacks[cell - 5].add(letter)
        :south if cell < 20 => @stacks[cell + 5].add(letter)
        :west if cell % 5 > 0 => @stacks[cell - 1].add(letter)
        :east if cell % 5 < 4 => @stacks[cell + 1].add(letter)
        else => @lost.add(letter)
      }
    }
  }

  [full] + @settle(order)
}

fn Model.boom(edit self, topples: Int, round: Int) {
  var blown = Set<Int>(), in_words = Set<Int>()
  for line in 0..10 {
    cells = List.filled_by(5, at => if line < 5 { line * 5 + at } else { at * 5 + line - 5 })
    tops = cells.map(cell => "{Char(@stacks[cell].bytes.last() else '.')}").join("")
    spans = [(0, 5, 60), (0, 4, 30), (1, 5, 30), (0, 3, 10), (1, 4, 10), (2, 5, 10)]
    (from, to, base) = spans.first_where(span => @knows(tops[span.0..span.1])) else continue
    word = Text(tops[from..to])
    has_bonus = word == @buried
    points = (base + topples) * round + if has_bonus { 100 } else { 0 }
    @credits.push(Credit { word, round, has_bonus, points })
    for cell in cells {
      if not @stacks[cell].is_empty() { blown.add(cell) }
    }

    for cell in cells[from..to] { in_words.add(cell) }
  }

  for cell in 0..25 {
    if not blown.has(cell) { continue }
    letter = @lift(cell)
    if in_words.has(cell) { @scored.add(letter) } else { @lost.add(letter) }
  }

  if not blown.is_empty() { @boom(topples, round + 1) }
}

fn Model.stars(self, par: Int) -> List<Bool> {
  [
    @credits.any(credit => credit.word == @buried),
    @credits.size >= 5,
    @credits.sum(credit => credit.points) >= par,
  ]
}

fn model_of(puzzle: Puzzle) -> Model {
  Model {
    stacks: puzzle.start.stacks.map(letters_of),
    buried: puzzle.buried,
    has_april_words: puzzle.list == :longer,
  }
}

// Plays the drops in both versions, and compares them after each. Returns the words that boomed.
fn compare(puzzle: Puzzle, drops: [Cell], par: Int) -> List<Credit> {
  var game = Game(puzzle), model = model_of(puzzle)
  for at, cell in drops {
    outcome = game.drop(cell) else never
    model.stacks[cell].push_char(puzzle.hand[at].letter)
    waves = model.settle(puzzle.order)
    expect outcome.turn.waves.map(wave => wave.cells.map(toppled => Int(toppled))) == waves
    expect outcome.turn.settled().stacks.map(letters_of) == model.stacks

    model.boom(waves.sum(wave => wave.size), 1)
    expect game.dune.stacks.map(letters_of) == model.stacks
    expect letters_of(game.dune.scored) == model.scored and letters_of(game.dune.lost) == model.lost
    expect game.finds.map(find => {
      Credit { word: find.text, round: find.round, has_bonus: find.is_buried, points: find.points }
    }) == model.credits

    expect game.score() == model.credits.sum(credit => credit.points)
    met = goals_met(game.finds, par)
    expect [met.has(:buried), met.has(:words), met.has(:par)] == model.stars(par)
  }

  model.credits
}

// These few letters make many words.
fn any_letters(edit rng: random.Rng, count: Int) -> Text {
  List.filled_by(count, _ => "{Char("AESTRPON"[rng.below(8)])}").join("")
}

fn any_puzzle(edit rng: random.Rng, drop_count: Int, list: WordList) -> Puzzle {
  var order = Direction.all.map(direction => direction)
  rng.shuffle(edit order)
  loop {
    stacks = List.filled_by(25, _ => any_letters(edit rng, min(rng.below(6), 3)) + ".")
    rows = List.filled_by(5, row => stacks[row * 5..row * 5 + 5].join(" "))
    start = dune_of(rows.map(row => row[..]))
    letters = any_letters(edit rng, drop_count)
    hand = List.filled_by(drop_count, at => Tile { id: 1000 + at, letter: Char(letters[at]) })
    return Puzzle.of(start, hand, [order[0], order[1], order[2], order[3]], "", list) else continue
  }
}

// A word that's picked blindly would seldom boom, so this buries one that the drops are known to
// make.
fn compare_random(seed: Int, drops: [Cell], list: WordList) -> List<Credit> {
  var rng = random.new(seed)
  puzzle = any_puzzle(edit rng, drops.size, list)
  par = rng.below(300)
  buried = rng.choice(compare(puzzle, drops, par))?.word else return []
  compare(Puzzle.of(puzzle.start, puzzle.hand, puzzle.order, buried, list) else never, drops, par)
}

test "a game goes just as the plain version does" (seed: Int, drops: List<Cell>, list: WordList) {
  _ = compare_random(seed, drops, list)
}

test "so do games whose buried word comes as an echo, or comes twice" {
  cells: List<Cell> = List.filled_by(25, at => at * 7 % 25)
  bonuses = List.filled_by(
    100,
    seed => compare_random(seed, cells, :original).filter(credit => credit.has_bonus),
  )
  expect bonuses.any(credits => credits.any(credit => credit.round > 2))
  expect bonuses.any(credits => credits.size > 1)
}

test "so does a day's dune, on the fox's trail and off it" (
  days: u16,
  stage: Stage,
  strays: [Cell; 5],
) {
  dealt = deal(first_day.plus_days(days) else never, stage)
  for followed in 0..5 {
    _ = compare(dealt.puzzle, dealt.trail[..followed] + strays[followed..], dealt.par)
  }

  credits = compare(dealt.puzzle, dealt.trail, dealt.par)
  expect credits.any(credit => credit.has_bonus) and credits.size >= 5
  expect credits.sum(credit => credit.points) == dealt.par
}

test "so does each first drop in March and April 2027, and only April's boom the new words" {
  set_time_limit(180s)
  var months = Set<Int>()
  for offset in 59..120 {
    day = first_day.plus_days(offset) else never
    for stage in Stage.all {
      dealt = deal(day, stage)
      for cell in 0..25 {
        credits = compare(dealt.puzzle, [cell], dealt.par)
        if credits.any(credit => april_words.has(credit.word)) { months.add(day.month) }
      }
    }
  }

  expect months.size == 1 and months.has(4)
}

fn Model.after(self, letter: Char, cell: Int, order: [Direction]) -> Model {
  var next = copy self
  next.stacks[cell].push_char(letter)
  waves = next.settle(order)
  next.boom(waves.sum(wave => wave.size), 1)
  next
}

// Where Finish puts a letter.
fn Model.lowest_without_word(self, letter: Char, order: [Direction]) -> Cell? {
  for height in 0..4 {
    for cell in 0..25 {
      if @stacks[cell].size == height and @after(letter, cell, order).credits == @credits {
        return cell
      }
    }
  }

  none
}

// Finishes a game in both versions, and compares them.
fn compare_finish(puzzle: Puzzle, drops: [Cell]) -> Game {
  var model = model_of(puzzle), cells = List<Cell>()
  for at, tile in puzzle.hand {
    cell = drops.get(at) else model.lowest_without_word(tile.letter, puzzle.order) else break
    model = model.after(tile.letter, cell, puzzle.order)
    cells.push(cell)
  }

  expect with_leftovers(puzzle, drops) == cells
  game = Game.replay(puzzle, cells)
  expect game.dune.stacks.map(letters_of) == model.stacks
  expect game.finds == Game.replay(puzzle, drops).finds
  game
}

test "Finish lays the letters where the plain version does" (
  seed: Int,
  drops: [Cell; 3],
  list: WordList,
) {
  var rng = random.new(seed)
  _ = compare_finish(any_puzzle(edit rng, 3 + rng.below(20), list), drops)
}

test "on a day's dune it lays them all" (days: u16, stage: Stage, drops: [Cell; 4]) {
  puzzle = deal(first_day.plus_days(days) else never, stage).puzzle
  for made in 1..=4 { expect compare_finish(puzzle, drops[..made]).is_over() }
}
