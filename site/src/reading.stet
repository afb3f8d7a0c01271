// Finds the words that a dune is showing. Rows read left to right, and columns top to bottom.
import ./dune { Dune }
import ./grid { Cell, Direction, column_of, row_of, side }
import ./words { WordList, is_word, longest, shortest }

pub type Axis = row | column

pub data Line { axis: Axis, number: Int } where 0 <= number < side

pub const lines: List<Line> = List.filled_by(side, number => Line { axis: :row, number })
  + List.filled_by(side, number => Line { axis: :column, number })

pub fn Line.cell(self, place: Int) -> Cell {
  require 0 <= place < side

  // Places count rightward along a row, and down a column.
  claim (row_of(result), column_of(result))
    == if @axis == :row { (@number, place) } else { (place, @number) }

  match @axis {
    :row => @number * side + place
    :column => place * side + @number
  }
}

pub fn Line.direction(self) -> Direction {
  if @axis == :row { :east } else { :south }
}

pub fn Line.has(self, cell: Cell) -> Bool {
  claim result == (@number == if @axis == :row { row_of(cell) } else { column_of(cell) })

  @place_of(cell) is not none
}

// How far along the line a cell is, or none if it isn't on it.
pub fn Line.place_of(self, cell: Cell) -> Int? {
  claim every place in 0..side { (result == place) == (@cell(place) == cell) }

  match @axis {
    :row => if cell / side == @number { cell % side } else { none }
    :column => if cell % side == @number { cell / side } else { none }
  }
}

// A word that takes up the places `from..to` of a line.
pub data Word { text: Text, line: Line, from: Int, to: Int } where 0 <= from < to <= side

pub fn Word.covers(self, cell: Cell) -> Bool {
  claim result == any place in @from..@to { @line.cell(place) == cell }

  @line.place_of(cell) is some(place) and @from <= place < @to
}

// The top letters of part of a line, or none if a cell there is bare.
pub fn spelling(dune: Dune, line: Line, from: Int, to: Int) -> Text? {
  require 0 <= from <= to <= side
  claim (result is not none) == every place in from..to { dune.top(line.cell(place)) is not none }
  claim if result is some(text) {
    text.chars.list()
      == range_list(from, to).map(place => dune.top(line.cell(place))?.letter else ' ')
  }

  var text = ""
  for place in from..to { text.push_char((try dune.top(line.cell(place))).letter) }
  text
}

pub spec fn spells_word(dune: Dune, line: Line, from: Int, to: Int, list: WordList) -> Bool {
  0 <= from
    and from + 3 <= to <= side
    and spelling(dune, line, from, to) is some(text)
    and is_word(text, list)
}

pub spec fn shows_word(dune: Dune, line: Line, list: WordList) -> Bool {
  any from in 0..side {
    any to in 0..=side { spells_word(dune, line, from, to, list) }
  }
}

pub spec fn Word.is_showing(self, dune: Dune, list: WordList) -> Bool {
  spells_word(dune, @line, @from, @to, list) and spelling(dune, @line, @from, @to) == @text
}

// The longest word in a line. If two are as long, it's the one that starts first.
pub fn word_in(dune: Dune, line: Line, list: WordList) -> Word? {
  claim (result is not none) == shows_word(dune, line, list)
  claim if result is some(word) {
    word.line == line and word.is_showing(dune, list) and every from in 0..side {
      every to in 0..=side {
        if spells_word(dune, line, from, to, list) {
          to - from < word.to - word.from
            or (to - from == word.to - word.from and word.from <= from)
        }
      }
    }
  }

  for size in reverse shortest..=longest {
    for from in 0..=side - size {
      text = spelling(dune, line, from, from + size) else continue
      if is_word(text, list) { return Word { text, line, from, to: from + size } }
    }
  }

  none
}

// One word for each line that shows any: first the rows, and then the columns.
pub fn words_on(dune: Dune, list: WordList) -> List<Word> {
  claim every word in result {
    word.is_showing(dune, list) and word_in(dune, word.line, list) == word
  }

  claim every line: Line {
    if shows_word(dune, line, list) {
      any word in result { word.line == line }
    }
  }

  // No word is listed, and so scored, twice.
  claim every later in 0..result.size {
    every earlier in 0..later { result[earlier].line != result[later].line }
  }

  lines.filter_map(line => word_in(dune, line, list))
}
