import ./sketch { clockwise, dune_of, letters_of, rows_of }

test "a stack sends its letters out from the top down, in the marked order" {
  var dune = dune_of([". X . . .", ". ABCD . . ."])
  dune.topple(6, clockwise)
  expect rows_of(dune) == [". XD . . .", "A . C . .", ". B . . ."]

  dune = dune_of([". X . . .", ". ABCD . . ."])
  dune.topple(6, [:west, :south, :east, :north])
  expect rows_of(dune) == [". XA . . .", "D . B . .", ". C . . ."]
}

test "a corner loses two letters off the edge, and doesn't wrap round to the next row" {
  var dune = dune_of([". . . . ABCD"])
  dune.topple(4, clockwise)
  expect rows_of(dune) == [". . . A .", ". . . . B"]
  expect letters_of(dune.lost) == "DC"
  expect (dune.tile_count(), dune.dealt.size) == (2, 4)
}

test "a stack of five keeps its bottom letter" {
  var dune = dune_of([". . . . .", ". ZABCD . . ."])
  dune.topple(6, clockwise)
  expect rows_of(dune) == [". D . . .", "A Z C . .", ". B . . ."]
}
