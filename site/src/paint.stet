// Paints a scene on the canvas.
import browser
import ./brush { cream, fill_box, fill_disc, ink, outline, trace_box, write }
import ./grid { cell_count, side }
import ./layout {
  Point, canvas_size, center_of, margin, pitch, rise, tile_center, tile_height, tile_width,
}
import ./scene { Scene, Sprite }

// The canvas has this many pixels to a unit, which keeps it sharp on a dense screen.
pub const sharpness = 2.0

// A tile's color tells its height, so a stack that's ready to topple stands out.
table Stone | face: Str | shade: Str | lip: Str {
  low       | "#fdf0d5" | "#e9d3a8"  | "#b99a68"
  middle    | "#f8cf7e" | "#e3b05a"  | "#b07f33"
  high      | "#f59a4e" | "#dc7f38"  | "#a9531d"
  full      | "#ff6b4a" | "#e0512f"  | "#a32f14"
  gem       | "#5fe3d0" | "#3cc4b3"  | "#178578"
}

fn stone_of(sprite: Sprite) -> Stone {
  if sprite.tile.is_gem { return :gem }
  match sprite.level {
    0 => :low
    1 => :middle
    2 => :high
    else => :full
  }
}

pub fn paint(pen: CanvasRenderingContext2D, scene: Scene) {
  pen.reset_transform()
  pen.scale(sharpness, sharpness)
  pen.clear_rect(0, 0, canvas_size, canvas_size)
  paint_labels(pen)
  paint_slope(pen)
  for sprite in scene.stacked { paint_tile(pen, sprite) }
}

fn paint_slope(pen: CanvasRenderingContext2D) {
  middle = Point { x: canvas_size / 2.0, y: canvas_size / 2.0 }
  width = pitch * F64(side) + 12.0
  fill_box(pen, middle.moved(0.0, 8.0), width, width, 30.0, "#5a2a14")
  sand = pen.create_linear_gradient(0, 0, canvas_size * 0.4, canvas_size)
  sand.add_color_stop(0, "#a85a2c")
  sand.add_color_stop(1, "#7a3a1e")
  trace_box(pen, middle, width, width, 30.0)
  pen.fill_style = sand
  pen.fill()
  paint_ripples(pen)
  for cell in 0..cell_count {
    hollow = tile_center(cell, 0).moved(0.0, 3.0)
    fill_box(pen, hollow, tile_width + 6.0, tile_height + 2.0, 15.0, "rgb(60 20 5 / 0.3)")
  }
}

// The columns' letters and the rows' numbers, on tabs that stick out from under the slope.
fn paint_labels(pen: CanvasRenderingContext2D) {
  for at in 0..side {
    (along, across) = (center_of(at).x, margin - 17.0)
    paint_label(pen, "{Char(u8('A' + at))}", Point { x: along, y: across })
    paint_label(pen, "{at + 1}", Point { x: across, y: along })
  }
}

fn paint_label(pen: CanvasRenderingContext2D, text: Str, at: Point) {
  fill_disc(pen, at, 15.0, "#8f4824")
  write(pen, text, at, 15.0, cream)
}

// Combs the shape that was traced last with the lines that wind leaves in sand.
fn paint_ripples(pen: CanvasRenderingContext2D) {
  pen.save()
  pen.clip()
  pen.begin_path()
  for ripple in 0..30 {
    y = F64(ripple) * 26.0
    sway = 26.0 + 14.0 * (F64(ripple) * 0.7).sin()
    pen.move_to(0, y)
    pen.bezier_curve_to(220, y - 40.0 - sway, 420, y - 50.0 + sway, canvas_size, y - 120.0)
  }

  outline(pen, 3.0, "rgb(255 205 150 / 0.1)")
  pen.restore()
}

fn paint_tile(pen: CanvasRenderingContext2D, sprite: Sprite) {
  stone = stone_of(sprite)
  lip = 4.0
  fill_box(pen, sprite.at, tile_width, tile_height, 12.0, stone.lip)
  face = if sprite.is_covered { stone.shade } else { stone.face }
  fill_box(pen, sprite.at.moved(0.0, -lip / 2.0), tile_width, tile_height - lip, 12.0, face)
  letter = "{sprite.tile.letter}"
  if sprite.is_covered {
    write(pen, letter, sprite.at.moved(0.0, (tile_height - rise - lip) / 2.0), 17.0, ink)
  } else {
    write(pen, letter, sprite.at.moved(0.0, -lip / 2.0), 44.0, ink)
  }

  if sprite.tile.is_gem {
    paint_facet(pen, sprite.at.moved(-33.0, (tile_height - rise - lip) / 2.0))
  }
}

// A gem has a mark as well as a color, for those who can't tell the color.
fn paint_facet(pen: CanvasRenderingContext2D, at: Point) {
  pen.begin_path()
  pen.move_to(at.x, at.y - 6.0)
  pen.line_to(at.x + 5.0, at.y)
  pen.line_to(at.x, at.y + 6.0)
  pen.line_to(at.x - 5.0, at.y)
  pen.fill_style = "#0c5f56"
  pen.fill()
}
