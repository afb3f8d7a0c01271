import ./sketch { dune_of }

fn read(rows: [Str]) -> List<Text> {
  words_on(dune_of(rows), :original).map(word => copy word.text)
}

test "only the top letter of a stack counts" {
  expect read(["XC XA XT . ."]) == ["CAT"]
  expect read(["CX AX TX . ."]).is_empty()
}

test "words read rightward and downward, and not backward" {
  expect read([". . . . F", ". . . . O", "X O F . X"]) == ["FOX"]
  expect read([". . . . X", ". . . . O", ". . . . F"]).is_empty()
}

test "a word doesn't cross a bare cell, or wrap round the edge" {
  expect read(["C A . T ."]).is_empty()
  expect read([". . . C A", "T . . . ."]).is_empty()
}

test "a line gives only its longest word, and the first of two that are as long" {
  expect read(["S A N D Y"]) == ["SANDY"]
  expect read(["X S A N D"]) == ["SAND"]
  expect read(["F O X I T"]) == ["FOX"]
  expect read(["F U N I L"]) == ["FUN"]
}

test "a row and a column can share a letter" {
  words = words_on(dune_of([". . . . .", ". C A T .", ". . . O .", ". . . P ."]), :original)
  expect words == [
    Word { text: "CAT", line: Line { axis: :row, number: 1 }, from: 1, to: 4 },
    Word { text: "TOP", line: Line { axis: :column, number: 3 }, from: 1, to: 4 },
  ]
  expect words[0].covers(8) and words[1].covers(8)
  expect not words[0].covers(9) and not words[0].covers(5) and not words[1].covers(3)
}
