// Where things go on the canvas. It's a square, measured in units of its own whatever its size on
// the screen.
import ./grid { Cell, Direction, column_of, row_of, side }

pub const canvas_size = 660.0
pub const pitch = 116.0
pub const margin = (canvas_size - pitch * F64(side)) / 2.0

pub const tile_width = 92.0
pub const tile_height = 64.0

// A tile lies this far above the one under it, which leaves room to read that one's letter.
pub const rise = 21.0

pub data Point { x: F64, y: F64 }

pub fn Point.moved(self, right: F64, down: F64) -> Point { Point { x: @x + right, y: @y + down } }

pub fn Point.stepped(self, direction: Direction, distance: F64) -> Point {
  @moved(F64(direction.columns) * distance, F64(direction.rows) * distance)
}

pub fn Point.toward(self, other: Point, share: F64) -> Point {
  @moved((other.x - @x) * share, (other.y - @y) * share)
}

pub fn center_of(cell: Cell) -> Point {
  Point {
    x: margin + (F64(column_of(cell)) + 0.5) * pitch,
    y: margin + (F64(row_of(cell)) + 0.5) * pitch,
  }
}

// The middle of a tile. The bottom tile of a stack is at level 0.
pub fn tile_center(cell: Cell, level: Int) -> Point {
  center_of(cell).moved(0.0, rise * F64(1 - level))
}

expect center_of(12) == Point { x: 330.0, y: 330.0 }
expect tile_center(1, 2) == Point { x: 214.0, y: 77.0 }
