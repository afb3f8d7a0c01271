// Paints a scene on the canvas.
import browser
import ./brush { cream, fill_box, fill_disc, outline, trace_box, write }
import ./grid { cell_count, column_name, row_name, side }
import ./layout {
  Point, canvas_size, center_of, margin, pitch, tile_center, tile_height, tile_width,
}
import ./stones { paint_tile }
import ./marks { paint_aim, paint_banner, paint_chip, paint_glow, paint_rings, paint_will_topple }
import ./scene { Scene }

// The canvas has this many pixels to a unit, which keeps it sharp on a dense screen.
pub const sharpness = 2.0

pub fn paint(pen: CanvasRenderingContext2D, scene: Scene) {
  pen.reset_transform()
  pen.scale(sharpness, sharpness)
  pen.clear_rect(0, 0, canvas_size, canvas_size)
  pen.translate(scene.shake, scene.shake * 0.4)
  paint_labels(pen)
  paint_slope(pen)
  for glow in scene.glows { paint_glow(pen, glow) }
  for cell in scene.will_topple { paint_will_topple(pen, cell) }
  if scene.aim is some(cell) { paint_aim(pen, cell) }
  for sprite in scene.stacked { paint_tile(pen, sprite) }
  within_slope(pen, () => {
    for glow in scene.glows { paint_rings(pen, glow) }
  })

  for sprite in scene.flying { paint_tile(pen, sprite) }
  for chip in scene.chips { paint_chip(pen, chip) }
  for mote in scene.dust {
    fill_disc(pen, mote.at, mote.radius, "rgb(255 232 186 / {mote.opacity})")
  }

  for banner in scene.banners { paint_banner(pen, banner) }
}

fn trace_slope(pen: CanvasRenderingContext2D, down: F64 = 0.0) {
  width = pitch * F64(side) + 12.0
  trace_box(pen, Point { x: canvas_size / 2.0, y: canvas_size / 2.0 + down }, width, width, 30.0)
}

fn paint_slope(pen: CanvasRenderingContext2D) {
  trace_slope(pen, down: 8.0)
  pen.fill_style = "#5a2a14"
  pen.fill()
  sand = pen.create_linear_gradient(0, 0, canvas_size * 0.4, canvas_size)
  sand.add_color_stop(0, "#a85a2c")
  sand.add_color_stop(1, "#7a3a1e")
  trace_slope(pen)
  pen.fill_style = sand
  pen.fill()
  within_slope(pen, () => paint_ripples(pen))
  for cell in 0..cell_count {
    hollow = tile_center(cell, 0).moved(0.0, 3.0)
    fill_box(pen, hollow, tile_width + 6.0, tile_height + 2.0, 15.0, "rgb(60 20 5 / 0.3)")
  }
}

// The columns' letters and the rows' numbers, on tabs that stick out from under the slope.
fn paint_labels(pen: CanvasRenderingContext2D) {
  for at in 0..side {
    (along, across) = (center_of(at).x, margin - 17.0)
    paint_label(pen, column_name(at), Point { x: along, y: across })
    paint_label(pen, row_name(at), Point { x: across, y: along })
  }
}

fn paint_label(pen: CanvasRenderingContext2D, text: Str, at: Point) {
  fill_disc(pen, at, 15.0, "#8f4824")
  write(pen, text, at, 15.0, cream)
}

fn within_slope(pen: CanvasRenderingContext2D, draw: fn()) {
  pen.save()
  trace_slope(pen)
  pen.clip()
  draw()
  pen.restore()
}

// The lines that wind leaves in sand.
fn paint_ripples(pen: CanvasRenderingContext2D) {
  pen.begin_path()
  for ripple in 0..30 {
    y = F64(ripple) * 26.0
    sway = 26.0 + 14.0 * (F64(ripple) * 0.7).sin()
    pen.move_to(0, y)
    pen.bezier_curve_to(220, y - 40.0 - sway, 420, y - 50.0 + sway, canvas_size, y - 120.0)
  }

  outline(pen, 3.0, "rgb(255 205 150 / 0.1)")
}
