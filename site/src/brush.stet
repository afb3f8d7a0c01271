// The shapes and lettering that the rest of the painting is made from.
import browser
import math { tau }
import ./layout { Point }

pub const ink: Str = "#3a1d0c"
pub const cream: Str = "#fff6e2"

const typeface: Str = `"Avenir Next", "Segoe UI", system-ui, sans-serif`

pub fn trace_box(
  pen: CanvasRenderingContext2D,
  center: Point,
  width: F64,
  height: F64,
  radius: F64,
) {
  pen.begin_path()
  pen.round_rect(center.x - width / 2.0, center.y - height / 2.0, width, height, radius)
}

pub fn fill_box(
  pen: CanvasRenderingContext2D,
  center: Point,
  width: F64,
  height: F64,
  radius: F64,
  color: Str,
) {
  trace_box(pen, center, width, height, radius)
  pen.fill_style = color
  pen.fill()
}

pub fn fill_disc(pen: CanvasRenderingContext2D, center: Point, radius: F64, color: Str) {
  pen.begin_path()
  pen.arc(center.x, center.y, radius, 0, tau)
  pen.fill_style = color
  pen.fill()
}

// Outlines the shape that was traced last.
pub fn outline(pen: CanvasRenderingContext2D, width: F64, color: Str) {
  pen.line_width = width
  pen.stroke_style = color
  pen.stroke()
}

// Centers capitals and digits. A font's own middle line would leave them a little high.
pub fn write(pen: CanvasRenderingContext2D, text: Str, center: Point, size: F64, color: Str) {
  pen.font = font_of(size)
  pen.text_align = :center
  pen.fill_style = color
  pen.fill_text(text, center.x, center.y + size * 0.36)
}

pub fn width_of(pen: CanvasRenderingContext2D, text: Str, size: F64) -> F64 {
  pen.font = font_of(size)
  pen.measure_text(text).width
}

fn font_of(size: F64) -> Text { "700 {size}px {typeface}" }
