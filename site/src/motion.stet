// Works out the scene at any moment of an act. `progress` runs from 0 to 1.
import math { pi, tau }
import random
import ./acts { Act }
import ./dune { Tile }
import ./grid { Cell, Direction, Order, cell_count, neighbor, row_of, side }
import ./layout { Point, canvas_size, center_of, margin, pitch, tile_center }
import ./reading { Word }
import ./scene { Banner, Glow, Mote, Scene, Sprite, stacked_on }
import ./scoring { Find }

// A boom hums for this much of its act, and then blows away.
const hum = 0.55

pub fn scene_of(act: Act, progress: F64, order: Order) -> Scene {
  var scene = match act.event {
    :fall(cell, tile) => fall(act, cell, tile, progress)
    :wave(cells, _) => wave(act, cells, order, progress)
    :boom(words, finds) => boom(act, words, finds, progress)
  }

  if act.topples > 1 {
    at = Point { x: canvas_size / 2.0, y: canvas_size - 22.0 }
    scene.banners.push(Banner { text: "{act.topples} topples", at, size: 20.0 })
  }

  scene
}

// The moment that best stands for a whole act.
pub fn still_of(act: Act) -> F64 {
  if act.event is :boom(_, _) { hum - 0.1 } else { 1.0 }
}

// How far through the part `from..to` of an act it is, from 0 to 1.
fn part(progress: F64, from: F64, to: F64) -> F64 {
  ((progress - from) / (to - from)).clamp(0.0, 1.0)
}

fn fall(act: Act, cell: Cell, tile: Tile, progress: F64) -> Scene {
  level = act.before.stacks[cell].size
  height = 1.0 - part(progress, 0.0, 0.6).pow(2.0)
  at = tile_center(cell, level)
  sprite = Sprite {
    tile,
    at: at.moved(0.0, -30.0 * height),
    level,
    scale: 1.0 + 0.5 * height,
    opacity: part(progress, 0.0, 0.2),
  }

  dust = puff(at, cell, part(progress, 0.6, 1.0))
  has_landed = height == 0.0
  if has_landed { return Scene { stacked: stacked_on(act.after), dust } }
  Scene { stacked: stacked_on(act.before), flying: [sprite] }
}

fn wave(act: Act, cells: [Cell], order: Order, progress: F64) -> Scene {
  if progress >= 1.0 { return Scene { stacked: stacked_on(act.after) } }
  var scene = Scene {
    stacked: stacked_on(act.before, toppling: cells),
    shake: F64(min(cells.size - 1, 4)) * 0.6 * (progress * 3.0 * tau).sin(),
  }

  for cell in cells {
    for turn, direction in order {
      scene.flying.push(thrown(act, cell, turn, direction, progress))
    }

    scene.dust.append(puff(center_of(cell), cell, progress))
  }

  scene.flying.sort_by(sprite => sprite.level)
  scene
}

// The letters of a stack leave one after another, so that the order can be seen.
fn thrown(act: Act, cell: Cell, turn: Int, direction: Direction, progress: F64) -> Sprite {
  level = act.before.stacks[cell].size - 1 - turn
  tile = act.before.stacks[cell][level]
  leaves = 0.14 * F64(turn)
  flown = part(progress, leaves, leaves + 0.55)
  arc = (flown * pi).sin()
  start = tile_center(cell, level)
  sprite = Sprite { tile, at: start, level, is_covered: turn > 0 and progress < leaves - 0.1 }
  next = neighbor(cell, direction) else return over_edge(sprite, cell, direction, flown)
  landing = act.after.stacks[next].find(tile) else panic("a toppled tile is on its neighbor")
  Sprite {
    ..sprite,
    at: start.toward(tile_center(next, landing), flown).moved(0.0, -26.0 * arc),
    level: if flown < 0.7 { level } else { landing },
    angle: 0.22 * arc * F64(direction.columns + direction.rows),
    scale: 1.0 + 0.1 * arc,
  }
}

fn over_edge(sprite: Sprite, cell: Cell, direction: Direction, flown: F64) -> Sprite {
  Sprite {
    ..sprite,
    at: sprite.at.toward(center_of(cell).stepped(direction, 0.72 * pitch), flown),
    angle: 1.1 * flown * F64(direction.columns + direction.rows),
    scale: 1.0 - 0.65 * flown,
    opacity: 1.0 - flown * flown,
  }
}

fn boom(act: Act, words: [Word], finds: [Find], progress: F64) -> Scene {
  strength = part(progress, 0.0, 0.12) - part(progress, 0.75, 1.0)
  var scene = Scene {
    glows: words.map(word => Glow { word, strength, spread: part(progress, 0.0, hum - 0.1) }),
    // Until the line blows, what lies under it is still covered.
    stacked: stacked_on(if progress < hum { act.before } else { act.after }),
    banners: banners_for(words, finds, progress),
    shake: 3.5 * (1.0 - part(progress, 0.0, hum - 0.1)) * (progress * 14.0 * tau).sin(),
  }

  for cell in 0..cell_count {
    is_blown = act.after.stacks[cell].size < act.before.stacks[cell].size
    if is_blown { scene.flying.push(blown(act, cell, words, progress)) }
  }

  for word in words {
    scene.dust.append(gust(word, part(progress, hum - 0.05, 1.0)))
  }

  scene
}

// A word's tiles line up, swell and lift away. The rest of its line tumbles off down the wind.
fn blown(act: Act, cell: Cell, words: [Word], progress: F64) -> Sprite {
  level = act.before.stacks[cell].size - 1
  line = (words.first_where(word => word.line.has(cell)) else panic("only lines blow away")).line
  swell = part(progress, 0.0, 0.1)
  leaves = hum + 0.04 * F64(line.place_of(cell) else never)
  flown = part(progress, leaves, leaves + 0.28)
  sprite = Sprite { tile: act.before.stacks[cell][level], at: tile_center(cell, level), level }
  if not words.any(word => word.covers(cell)) {
    return over_edge(sprite, cell, line.direction(), flown)
  }

  Sprite {
    ..sprite,
    at: sprite.at.toward(center_of(cell), swell).moved(0.0, -24.0 * flown),
    is_booming: true,
    scale: 1.0 + 0.15 * swell + 0.3 * flown,
    opacity: 1.0 - flown,
  }
}

// There's room for two banners over each row. They take the rows that hide the fewest booming
// letters, and of those the nearest to the middle.
fn banner_places(words: [Word]) -> List<Point> {
  cells = List.filled_by(cell_count, cell => cell)
  booming = cells.filter(cell => words.any(word => word.covers(cell)))
  List
    .filled_by(2 * side, half => half)
    .sorted_by(half => (booming.count(cell => row_of(cell) == half / 2), (half / 2 - 2).abs()))
    .map(half => Point { x: canvas_size / 2.0, y: margin + (F64(half) + 0.5) * pitch / 2.0 })
}

fn banners_for(words: [Word], finds: [Find], progress: F64) -> List<Banner> {
  places = banner_places(words)
  List.filled_by(finds.size, at => {
    find = finds[at]
    echo = if find.round > 1 { "Echo ×{find.round}  " } else { "" }
    Banner {
      text: "{echo}{find.text}  +{find.points}",
      at: places[at],
      size: 26.0 + 8.0 * part(progress, 0.05, 0.15),
      is_gem: find.is_buried,
      opacity: part(progress, 0.05, 0.15) - part(progress, 0.9, 1.0),
    }
  })
}

// Dust is drawn afresh from its seed for each frame, so nothing has to keep track of it.
fn puff(center: Point, seed: Int, progress: F64) -> List<Mote> {
  var rng = random.new(seed)
  List.filled_by(if 0.0 < progress < 1.0 { 16 } else { 0 }, _ => {
    (angle, distance) = (tau * rng.float(), 42.0 + 40.0 * rng.float() * progress.sqrt())
    at = center.moved(distance * angle.cos(), 0.8 * distance * angle.sin())
    Mote { at, radius: 1.5 + 2.5 * rng.float(), opacity: 1.0 - progress }
  })
}

fn gust(word: Word, progress: F64) -> List<Mote> {
  var rng = random.new(word.line.number)
  List.filled_by(if 0.0 < progress < 1.0 { 110 } else { 0 }, _ => {
    cell = word.line.cell(rng.below(side))
    start = center_of(cell).moved(pitch * (rng.float() - 0.5), pitch * (rng.float() - 0.5))
    at = start.stepped(word.line.direction(), (40.0 + 200.0 * rng.float()) * progress)
    Mote { at, radius: 1.0 + 3.0 * rng.float(), opacity: (progress * pi).sin() }
  })
}
