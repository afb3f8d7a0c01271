import ./sketch { puzzle_of, rows_of, try_puzzle_of }

test "a puzzle can't begin with a full stack or a word" {
  expect try_puzzle_of(["ABCD . . . ."], "X") is none
  expect try_puzzle_of(["C A T . ."], "X") is none
  expect try_puzzle_of(["C A . . ."], "X") is not none
  expect try_puzzle_of(["F A R . ."], "X") is not none
  expect try_puzzle_of(["F A R . ."], "X", list: :longer) is none
}

test "letters are dropped in turn until the hand is empty" {
  puzzle = puzzle_of(["C . . . ."], "ATX")
  var game = Game.replay(puzzle, [1, 2])
  expect game.score() == 10 and game.next_tile()?.letter == 'X' and not game.is_over()
  expect game.drop(4) is not none and game.is_over()
  expect game.drop(4) is none and game.preview(4) is none
  expect rows_of(game.dune) == [". . . . X"]
}

test "a topple adds a point, the buried word has its bonus, and an echo counts double" {
  puzzle = puzzle_of(["SO UA N I S", ". . QQQ . ."], "S")
  game = Game.replay(puzzle, [7])
  expect game.finds.map(find => "{find.text} {find.points}") == ["OASIS 161", "SUN 22"]
  expect game.score() == 183 and game.has_found_buried()
}

test "a puzzle's own list decides its words, and its echoes too" {
  (list, words) = each((WordList.original, "BET"), (WordList.longer, "BETA GOO"))
  puzzle = puzzle_of(["GB OE O A ."], "T", list: list)
  expect Game.replay(puzzle, [2]).finds.map(find => copy find.text).join(" ") == words
}
