import time { Date }
import ./day { Stage }
import ./deal { deal }
import ./grid { name_of }
import ./sketch { puzzle_of }

// The cells that Finish adds to these drops, as in "B1 C1 D1".
fn laid(puzzle: Puzzle, drops: [Cell]) -> Text {
  with_leftovers(puzzle, drops)[drops.size..].map(name_of).join(" ")
}

fn march_first(stage: Stage) -> Puzzle { deal(Date { year: 2027, month: 3, day: 1 }, stage).puzzle }

test "each letter goes on the lowest stack, and on the first of those that are as low" {
  expect laid(march_first(:dawn), [23, 12]) == "B1 C1 D1"
  expect laid(march_first(:dawn), [20]) == "B5 E5 B1 D1"
  expect laid(march_first(:noon), [12, 9]) == "D2 B3 C3"
  expect laid(march_first(:dusk), [10, 16, 16]) == "A2 C2"

  // A1 is bare, and is still as low as any with two letters on it.
  expect laid(march_first(:dawn), [0]) == "A1 A1 A1 D1"
}

test "a game that's over gets nothing more, even if it has too many drops" {
  expect laid(march_first(:dawn), [23, 12, 0, 23, 6]) == ""
  expect laid(march_first(:dawn), [23, 12, 0, 23, 6, 1, 1]) == ""
}

test "a letter passes over a stack where it would make a word, which a later letter can take" {
  expect laid(puzzle_of(["C A . . ."], "TQ"), []) == "D1 C1"

  // The A would spell RAT on A3, TAP on B3 and LOAN on C3.
  expect laid(march_first(:dawn), [1]) == "D1 A2 D3 A3"
}

const full_row: Str = "QQQ QQQ QQQ QQQ QQQ"

test "a letter topples a stack only if every lower one would make a word" {
  rows = ["QQC QQA Q QQQ QQQ", full_row, full_row, full_row, full_row]
  expect laid(puzzle_of(rows, "Q"), []) == "C1"
  expect laid(puzzle_of(rows, "T"), []) == "A1"
}

test "a letter that would make a word wherever it went is left to the player" {
  puzzle = puzzle_of(List.filled(5, "BBE BBE BBE BBE BBE"), "AQ")
  game = Game(puzzle)
  expect List.filled_by(25, cell => game.preview(cell)?.finds.size).all(count => count != 0)
  expect laid(puzzle, []) == ""
}
