// What the canvas shows at one moment, as plain values that a test can read.
import ./dune { Dune, Tile }
import ./layout { Point, tile_center }

pub data Sprite {
  tile: Tile,
  at: Point,
  level: Int,
  // A covered tile shows its letter small, along its bottom edge.
  is_covered: Bool = false,
}

pub data Scene {
  // From back to front.
  stacked: List<Sprite>,
}

pub fn at_rest(dune: Dune) -> Scene {
  var stacked = List<Sprite>()
  for cell, stack in dune.stacks {
    for level, tile in stack {
      is_covered = level < stack.size - 1
      stacked.push(Sprite { tile, at: tile_center(cell, level), level, is_covered })
    }
  }

  Scene { stacked }
}
