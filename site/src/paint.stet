// Paints a scene on the canvas.
import browser
import math { tau }
import ./brush { cream, fill_box, fill_disc, ink, outline, trace_box, width_of, write }
import ./grid { cell_count, side }
import ./layout {
  Point, canvas_size, center_of, margin, pitch, tile_center, tile_height, tile_width,
}
import ./stones { paint_tile }
import ./scene { Banner, Glow, Scene }

// The canvas has this many pixels to a unit, which keeps it sharp on a dense screen.
pub const sharpness = 2.0

pub fn paint(pen: CanvasRenderingContext2D, scene: Scene) {
  pen.reset_transform()
  pen.scale(sharpness, sharpness)
  pen.clear_rect(0, 0, canvas_size, canvas_size)
  pen.translate(scene.shake, scene.shake * 0.4)
  paint_labels(pen)
  paint_slope(pen)
  for glow in scene.glows { paint_glow(pen, glow) }
  for sprite in scene.stacked { paint_tile(pen, sprite) }
  for glow in scene.glows { paint_sound(pen, glow) }
  for sprite in scene.flying { paint_tile(pen, sprite) }
  for mote in scene.dust {
    fill_disc(pen, mote.at, mote.radius, "rgb(255 232 186 / {mote.opacity})")
  }

  for banner in scene.banners { paint_banner(pen, banner) }
}

fn trace_slope(pen: CanvasRenderingContext2D, down: F64 = 0.0) {
  width = pitch * F64(side) + 12.0
  trace_box(pen, Point { x: canvas_size / 2.0, y: canvas_size / 2.0 + down }, width, width, 30.0)
}

fn paint_slope(pen: CanvasRenderingContext2D) {
  trace_slope(pen, down: 8.0)
  pen.fill_style = "#5a2a14"
  pen.fill()
  sand = pen.create_linear_gradient(0, 0, canvas_size * 0.4, canvas_size)
  sand.add_color_stop(0, "#a85a2c")
  sand.add_color_stop(1, "#7a3a1e")
  trace_slope(pen)
  pen.fill_style = sand
  pen.fill()
  paint_ripples(pen)
  for cell in 0..cell_count {
    hollow = tile_center(cell, 0).moved(0.0, 3.0)
    fill_box(pen, hollow, tile_width + 6.0, tile_height + 2.0, 15.0, "rgb(60 20 5 / 0.3)")
  }
}

// The columns' letters and the rows' numbers, on tabs that stick out from under the slope.
fn paint_labels(pen: CanvasRenderingContext2D) {
  for at in 0..side {
    (along, across) = (center_of(at).x, margin - 17.0)
    paint_label(pen, "{Char(u8('A' + at))}", Point { x: along, y: across })
    paint_label(pen, "{at + 1}", Point { x: across, y: along })
  }
}

fn paint_label(pen: CanvasRenderingContext2D, text: Str, at: Point) {
  fill_disc(pen, at, 15.0, "#8f4824")
  write(pen, text, at, 15.0, cream)
}

// Combs the shape that was traced last with the lines that wind leaves in sand.
fn paint_ripples(pen: CanvasRenderingContext2D) {
  pen.save()
  pen.clip()
  pen.begin_path()
  for ripple in 0..30 {
    y = F64(ripple) * 26.0
    sway = 26.0 + 14.0 * (F64(ripple) * 0.7).sin()
    pen.move_to(0, y)
    pen.bezier_curve_to(220, y - 40.0 - sway, 420, y - 50.0 + sway, canvas_size, y - 120.0)
  }

  outline(pen, 3.0, "rgb(255 205 150 / 0.1)")
  pen.restore()
}

fn paint_glow(pen: CanvasRenderingContext2D, glow: Glow) {
  (first, last) = (center_of(glow.word.line.cell(0)), center_of(glow.word.line.cell(side - 1)))
  (width, height) = (last.x - first.x + pitch, last.y - first.y + pitch)
  fill_box(
    pen,
    first.toward(last, 0.5),
    width,
    height,
    24.0,
    "rgb(255 226 150 / {0.6 * glow.strength})",
  )
}

// Rings spread out from the middle of a word.
fn paint_sound(pen: CanvasRenderingContext2D, glow: Glow) {
  word = glow.word
  middle = center_of(word.line.cell(word.from)).toward(center_of(word.line.cell(word.to - 1)), 0.5)
  pen.save()
  trace_slope(pen)
  pen.clip()
  for ring in 0..3 {
    spread = glow.spread * 1.4 - 0.2 * F64(ring)
    if not (0.0 < spread < 1.0) { continue }
    pen.begin_path()
    pen.arc(middle.x, middle.y, 40.0 + 480.0 * spread, 0, tau)
    outline(pen, 14.0 * (1.0 - spread), "rgb(255 246 226 / {0.55 * (1.0 - spread)})")
  }

  pen.restore()
}

fn paint_banner(pen: CanvasRenderingContext2D, banner: Banner) {
  (width, height) = (width_of(pen, banner.text, banner.size) + banner.size * 1.3, banner.size * 1.6)
  pen.global_alpha = banner.opacity
  fill_box(pen, banner.at, width, height, height / 2.0, if banner.is_gem { "#0c5f56" } else { ink })
  outline(pen, 2.0, cream)
  write(pen, banner.text, banner.at, banner.size, cream)
  pen.global_alpha = 1
}
