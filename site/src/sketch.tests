// Lets a test write a dune as text. Each row is five stacks, and each stack is written from its
// bottom letter to its top one, or as "." if it's bare.
import ./dune { Dune, Tile }
import ./game { Puzzle }
import ./grid { Order, side }
import ./words { WordList }

pub const clockwise: Order = [:north, :east, :south, :west]

// Rows that are left out are bare.
pub fn dune_of(rows: [Str]) -> Dune {
  var stacks = List<List<Tile>>(), id = 0
  for row in 0..side {
    for stack in (rows.get(row) else ". . . . .").words() {
      var tiles = List<Tile>()
      for letter in stack.chars {
        if letter != '.' { tiles.push(Tile { id, letter }) }
        id += 1
      }

      stacks.push(tiles)
    }
  }

  Dune(stacks)
}

// The puzzle topples clockwise, and buries OASIS. There's none if a stack is full or a word shows.
pub fn try_puzzle_of(rows: [Str], hand: Str, list: WordList = :original) -> Puzzle? {
  tiles = List.filled_by(hand.size, at => Tile { id: 1000 + at, letter: Char(hand[at]) })
  Puzzle.of(dune_of(rows), tiles, clockwise, "OASIS", list)
}

pub fn puzzle_of(rows: [Str], hand: Str, list: WordList = :original) -> Puzzle {
  try_puzzle_of(rows, hand, list: list) else panic("it's quiet")
}

pub fn letters_of(tiles: [Tile]) -> Text { tiles.map(tile => "{tile.letter}").join("") }

// Bare rows at the bottom are left out.
pub fn rows_of(dune: Dune) -> List<Text> {
  stacks = dune.stacks.map(stack => if stack.is_empty() { "." } else { letters_of(stack) })
  var rows = List.filled_by(side, row => stacks[row * side..(row + 1) * side].join(" "))
  while rows.last() == ". . . . ." { _ = rows.pop() }
  rows
}
