// Paints one tile.
import browser
import ./brush { fill_box, ink, write }
import ./layout { Point, rise, tile_height, tile_width }
import ./scene { Sprite }

// The thickness of a tile's darker bottom edge.
const lip = 4.0

// A tile's color tells its height, so a stack that's ready to topple stands out.
table Stone | face: Str | shade: Str | lip: Str {
  low       | "#fdf0d5" | "#e9d3a8"  | "#b99a68"
  middle    | "#f8cf7e" | "#e3b05a"  | "#b07f33"
  high      | "#f59a4e" | "#dc7f38"  | "#a9531d"
  full      | "#ff6b4a" | "#e0512f"  | "#a32f14"
  booming   | "#ffffff" | "#ffffff"  | "#e8b95c"
  gem       | "#5fe3d0" | "#3cc4b3"  | "#178578"
}

fn stone_of(sprite: Sprite) -> Stone {
  if sprite.tile.is_gem { return :gem }
  if sprite.is_booming { return :booming }
  match sprite.level {
    0 => :low
    1 => :middle
    2 => :high
    else => :full
  }
}

pub fn paint_tile(pen: CanvasRenderingContext2D, sprite: Sprite) {
  pen.save()
  pen.translate(sprite.at.x, sprite.at.y)
  pen.rotate(sprite.angle)
  pen.scale(sprite.scale, sprite.scale)
  pen.global_alpha = sprite.opacity

  stone = stone_of(sprite)
  face = Point { x: 0.0, y: -lip / 2.0 }
  fill_box(pen, face.moved(0.0, lip), tile_width, tile_height - lip, 12.0, stone.lip)
  color = if sprite.is_covered { stone.shade } else { stone.face }
  fill_box(pen, face, tile_width, tile_height - lip, 12.0, color)

  // This strip is what still shows when another tile lies on top.
  strip = Point { x: 0.0, y: (tile_height - rise - lip) / 2.0 }
  (at, size) = if sprite.is_covered { (strip, 17.0) } else { (face, 44.0) }
  write(pen, "{sprite.tile.letter}", at, size, ink)
  if sprite.tile.is_gem { paint_facet(pen, strip.moved(-33.0, 0.0)) }
  pen.restore()
}

// A gem has a mark as well as a color, for those who can't tell the color.
fn paint_facet(pen: CanvasRenderingContext2D, at: Point) {
  pen.begin_path()
  pen.move_to(at.x, at.y - 6.0)
  pen.line_to(at.x + 5.0, at.y)
  pen.line_to(at.x, at.y + 6.0)
  pen.line_to(at.x - 5.0, at.y)
  pen.fill_style = "#0c5f56"
  pen.fill()
}
