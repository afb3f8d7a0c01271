// The shape of the dune: a square of cells, numbered in reading order from the top left.

pub const side = 5
pub const cell_count = side * side

pub type Cell = Int where 0 <= it < cell_count

pub const middle: Cell = cell_count / 2

pub table Direction | rows: Int | columns: Int | arrow: Str {
  north             | -1        | 0            | "↑"
  east              | 0         | 1            | "→"
  south             | 1         | 0            | "↓"
  west              | 0         | -1           | "←"
}

// The marked order: a stack that topples sends its top letter the first way, the letter under that
// the second way, and so on. Each way comes once.
pub type Order = [Direction; 4]
  where every later in 0..4 {
    every earlier in 0..later { it[earlier] != it[later] }
  }

pub fn row_of(cell: Cell) -> Int { cell / side }
pub fn column_of(cell: Cell) -> Int { cell % side }

// Returns none for a place that's off the edge.
pub fn cell_at(row: Int, column: Int) -> Cell? {
  claim (result is not none) == (0 <= row < side and 0 <= column < side)
  claim if result is some(cell) { row_of(cell) == row and column_of(cell) == column }

  if 0 <= row < side and 0 <= column < side { row * side + column } else { none }
}

pub fn neighbor(cell: Cell, direction: Direction) -> Cell? {
  // North is the row above, and nothing wraps round an edge.
  claim match direction {
    :north => if cell >= side { result == cell - side } else { result is none }
    :south => if cell < cell_count - side { result == cell + side } else { result is none }
    :west => if cell % side > 0 { result == cell - 1 } else { result is none }
    :east => if cell % side < side - 1 { result == cell + 1 } else { result is none }
  }

  cell_at(row_of(cell) + direction.rows, column_of(cell) + direction.columns)
}

// Columns are lettered and rows are numbered, so the top left cell is A1.
pub fn name_of(cell: Cell) -> Text { column_name(column_of(cell)) + row_name(row_of(cell)) }
pub fn column_name(column: Int) -> Text { "{Char(u8('A' + column))}" }
pub fn row_name(row: Int) -> Text { "{row + 1}" }

expect neighbor(12, :north) == 7 and neighbor(12, :east) == 13
expect neighbor(12, :south) == 17 and neighbor(12, :west) == 11
expect neighbor(4, :east) is none and neighbor(5, :west) is none
expect neighbor(2, :north) is none and neighbor(22, :south) is none
expect name_of(0) == "A1" and name_of(8) == "D2" and name_of(24) == "E5"
