// What the canvas shows at one moment, as plain values that a test can read.
import ./dune { Dune, Tile, full_height }
import ./grid { Cell }
import ./layout { Point, tile_center }
import ./reading { Word }

pub data Sprite {
  tile: Tile,
  at: Point,
  level: Int,
  // A covered tile shows its letter small, along its bottom edge.
  is_covered: Bool = false,
  is_booming: Bool = false,
  angle: F64 = 0.0,
  scale: F64 = 1.0,
  opacity: F64 = 1.0,
}

// A grain of flying sand.
pub data Mote { at: Point, radius: F64, opacity: F64 }

// A glow along a line that's booming, and the sound that spreads from its word, from 0 to 1.
pub data Glow { word: Word, strength: F64, spread: F64 }

pub data Banner { text: Text, at: Point, size: F64, is_gem: Bool = false, opacity: F64 = 1.0 }

// Each list goes from back to front.
pub data Scene {
  glows: List<Glow> = [],
  stacked: List<Sprite> = [],
  flying: List<Sprite> = [],
  dust: List<Mote> = [],
  banners: List<Banner> = [],
  shake: F64 = 0.0,
}

pub fn at_rest(dune: Dune) -> Scene { Scene { stacked: stacked_on(dune) } }

// Leaves out the tiles that are leaving the `toppling` stacks.
pub fn stacked_on(dune: Dune, toppling: [Cell] = []) -> List<Sprite> {
  var sprites = List<Sprite>()
  for cell, stack in dune.stacks {
    height = stack.size - if toppling.has(cell) { full_height } else { 0 }
    for level, tile in stack[..height] {
      sprites.push(Sprite {
        tile,
        at: tile_center(cell, level),
        level,
        is_covered: level < height - 1,
      })
    }
  }

  sprites
}
