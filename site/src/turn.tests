import ./grid { Direction }
import ./sketch { clockwise, dune_of, letters_of, rows_of }

fn drop(rows: [Str], cell: Cell, letter: Char) -> Turn {
  play(dune_of(rows), cell, Tile { id: -1, letter }, clockwise, :original)
}

fn heard(turn: Turn) -> List<Text> {
  turn.booms.map(boom => boom.words.map(word => copy word.text).join("+"))
}

test "a stack of three stands" {
  turn = drop(["QZ . . . ."], 0, 'X')
  expect rows_of(turn.after) == ["QZX . . . ."] and turn.topples() == 0
}

test "one topple sets off the next" {
  turn = drop([". . . . .", ". BCD FGH . ."], 6, 'J')
  expect turn.waves.map(wave => copy wave.cells) == [[6], [7]]
  expect rows_of(turn.after) == [". J D . .", "B F . H .", ". C G . ."]
}

test "a word that shows only in the middle of an avalanche doesn't count" {
  // The first topple puts the A of CAT on a stack of three, which then topples too.
  turn = drop(["C ZZZ T . .", ". QQQ . . ."], 6, 'A')
  expect words_on(turn.waves[0].after, turn.list).map(word => copy word.text) == ["CAT"]
  expect turn.booms.is_empty() and turn.after.scored.is_empty()
}

test "a word isn't judged when its last letter lands on a stack that topples" {
  expect drop(["C A ZZZ . ."], 2, 'T').booms.is_empty()
}

test "a line that booms loses its top letters: the word's are scored and the rest are lost" {
  turn = drop(["QF O Z . XJ", "V . . . ."], 2, 'X')
  expect heard(turn) == ["FOX"]
  expect rows_of(turn.after) == ["Q . Z . X", "V . . . ."]
  expect (letters_of(turn.after.scored), letters_of(turn.after.lost)) == ("FOX", "J")
}

test "where two words cross, the shared letter leaves once" {
  turn = drop(["C A Z . .", ". . O . .", ". . P . ."], 2, 'T')
  expect heard(turn) == ["CAT+TOP"]
  expect rows_of(turn.after) == [". . Z . ."] and letters_of(turn.after.scored) == "CATOP"
}

test "a boom can uncover another word" {
  turn = drop(["SF UO N . ."], 2, 'X')
  expect heard(turn) == ["FOX", "SUN"] and turn.after.tile_count() == 0
}

test "a dune that's full everywhere settles, and its heights are those of any sandpile" {
  turn = drop(List.filled(5, "XXX XXX XXX XXX XXX"), 12, 'X')
  heights = turn.after.stacks.map(stack => "{stack.size}").join("")
  expect heights == "13331" + "31313" + "33033" + "31313" + "13331"
  expect (turn.topples(), turn.after.lost.size) == (35, 20)
}
