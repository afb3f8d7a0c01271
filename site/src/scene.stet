// What the canvas shows at one moment, as plain values that a test can read.
import ./dune { Dune, Tile, full_height }
import ./grid { Cell, Direction }
import ./layout { Point, center_of, pitch, tile_center }
import ./reading { Word }
import ./turn { Turn }

pub data Sprite {
  tile: Tile,
  at: Point,
  level: Int,
  // A covered tile shows its letter small, along its bottom edge.
  is_covered: Bool = false,
  is_booming: Bool = false,
  angle: F64 = 0.0,
  scale: F64 = 1.0,
  opacity: F64 = 1.0,
}

// A grain of flying sand.
pub data Mote { at: Point, radius: F64, opacity: F64 }

// A glow along a line that's booming, and the sound that spreads from its word, from 0 to 1.
pub data Glow { word: Word, strength: F64, spread: F64 }

pub data Banner { text: Text, at: Point, size: F64, is_gem: Bool = false, opacity: F64 = 1.0 }

// A small token that shows where a letter is about to go.
pub data Chip { tile: Tile, at: Point, direction: Direction? = none }

// Each list goes from back to front.
pub data Scene {
  glows: List<Glow> = [],
  aim: Cell? = none,
  will_topple: List<Cell> = [],
  stacked: List<Sprite> = [],
  flying: List<Sprite> = [],
  chips: List<Chip> = [],
  dust: List<Mote> = [],
  banners: List<Banner> = [],
  shake: F64 = 0.0,
}

pub fn at_rest(dune: Dune) -> Scene { Scene { stacked: stacked_on(dune) } }

// The dune as it is now, marked with what a drop would do to it.
pub fn aimed(turn: Turn) -> Scene {
  Scene {
    ..at_rest(turn.before),
    glows: turn.first_words().map(word => Glow { word, strength: 0.8, spread: 0.0 }),
    aim: turn.cell,
    will_topple: turn.waves.flat_map(wave => wave.cells),
    chips: chips_for(turn),
  }
}

fn chips_for(turn: Turn) -> List<Chip> {
  center = center_of(turn.cell)
  if turn.waves.is_empty() {
    return [Chip { tile: turn.tile, at: center.moved(40.0, -40.0) }]
  }

  leaving = turn.landed().stacks[turn.cell].reversed()
  List.filled_by(full_height, at => {
    direction = turn.order[at]
    Chip { tile: leaving[at], at: center.stepped(direction, 0.56 * pitch), direction }
  })
}

// Leaves out the tiles that are leaving the `toppling` stacks.
pub fn stacked_on(dune: Dune, toppling: [Cell] = []) -> List<Sprite> {
  var sprites = List<Sprite>()
  for cell, stack in dune.stacks {
    height = stack.size - if toppling.has(cell) { full_height } else { 0 }
    for level, tile in stack[..height] {
      sprites.push(Sprite {
        tile,
        at: tile_center(cell, level),
        level,
        is_covered: level < height - 1,
      })
    }
  }

  sprites
}
