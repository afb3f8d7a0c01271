// A slow, plain version of the rules, on strings. It shares only the word list with the real ones.
import random
import ./dune { Tile }
import ./game { Game, Puzzle }
import ./grid { Cell, Direction, Order }
import ./sketch { dune_of, letters_of }
import ./words { is_word }

type Model { stacks: List<Text>, score: Int = 0, scored: Int = 0, lost: Int = 0 }

fn Model.lift(edit self, cell: Int) -> Text {
  stack = copy @stacks[cell]
  @stacks[cell] = stack[..stack.size - 1]
  stack[stack.size - 1..]
}

// Returns how many stacks toppled.
fn Model.settle(edit self, order: [Direction]) -> Int {
  full = List.filled_by(25, cell => cell).filter(cell => @stacks[cell].size > 3)
  if full.is_empty() { return 0 }
  for cell in full {
    for direction in order {
      letter = @lift(cell)
      match direction {
        :north if cell >= 5 => @stacks[cell - 5].add(letter)
        :south if cell < 20 => @stacks[cell + 5].add(letter)
        :west if cell % 5 > 0 => @stacks[cell - 1].add(letter)
        :east if cell % 5 < 4 => @stacks[cell + 1].add(letter)
        else => @lost += 1
      }
    }
  }

  full.size + @settle(order)
}

fn Model.boom(edit self, topples: Int, round: Int) {
  var blown = Set<Int>(), in_words = Set<Int>()
  for line in 0..10 {
    cells = List.filled_by(5, at => if line < 5 { line * 5 + at } else { at * 5 + line - 5 })
    tops = cells.map(cell => "{Char(@stacks[cell].bytes.last() else '.')}").join("")
    spans = [(0, 5, 60), (0, 4, 30), (1, 5, 30), (0, 3, 10), (1, 4, 10), (2, 5, 10)]
    (from, to, points) = spans.first_where(span => is_word(tops[span.0..span.1])) else continue
    @score += (points + topples) * round
    for cell in cells {
      if not @stacks[cell].is_empty() { blown.add(cell) }
    }

    for cell in cells[from..to] { in_words.add(cell) }
  }

  for cell in blown { _ = @lift(cell) }
  @scored += in_words.size
  @lost += blown.size - in_words.size
  if not blown.is_empty() { @boom(topples, round + 1) }
}

// These few letters make many words.
fn any_letters(edit rng: random.Rng, count: Int) -> Text {
  List.filled_by(count, _ => "{Char("AESTRPON"[rng.below(8)])}").join("")
}

fn any_puzzle(edit rng: random.Rng, drop_count: Int) -> Puzzle {
  var order = Direction.all.map(direction => direction)
  rng.shuffle(edit order)
  loop {
    stacks = List.filled_by(25, _ => any_letters(edit rng, min(rng.below(6), 3)) + ".")
    rows = List.filled_by(5, row => stacks[row * 5..row * 5 + 5].join(" "))
    start = dune_of(rows.map(row => row[..]))
    letters = any_letters(edit rng, drop_count)
    hand = List.filled_by(drop_count, at => Tile { id: 1000 + at, letter: Char(letters[at]) })
    return Puzzle.of(start, hand, [order[0], order[1], order[2], order[3]], "") else continue
  }
}

test "a game goes just as the plain version does" (seed: Int, drops: List<Cell>) {
  var rng = random.new(seed)
  puzzle = any_puzzle(edit rng, drops.size)
  var game = Game(puzzle), model = Model { stacks: puzzle.start.stacks.map(letters_of) }
  for at, cell in drops {
    _ = game.drop(cell)
    model.stacks[cell].push_char(puzzle.hand[at].letter)
    topples = model.settle(puzzle.order)
    model.boom(topples, 1)
    expect game.dune.stacks.map(letters_of) == model.stacks
    expect (game.score(), game.dune.scored.size, game.dune.lost.size)
      == (model.score, model.scored, model.lost)
  }
}
