// Paints the marks that go under and over the tiles: a preview's, and a boom's.
import browser
import math { tau }
import ./brush { cream, fill_box, fill_disc, ink, outline, trace_box, width_of, write }
import ./grid { Cell, side }
import ./layout { center_of, pitch }
import ./scene { Banner, Chip, Glow }

pub fn paint_aim(pen: CanvasRenderingContext2D, cell: Cell) {
  fill_box(pen, center_of(cell), pitch - 4.0, pitch + 2.0, 20.0, "rgb(255 255 255 / 0.25)")
  outline(pen, 4.0, "white")
}

pub fn paint_will_topple(pen: CanvasRenderingContext2D, cell: Cell) {
  fill_box(pen, center_of(cell), pitch - 12.0, pitch - 4.0, 18.0, "rgb(255 90 50 / 0.2)")
  outline(pen, 4.0, "#ff6b4a")
}

pub fn paint_chip(pen: CanvasRenderingContext2D, chip: Chip) {
  if chip.direction is some(direction) {
    tip = chip.at.stepped(direction, 31.0)
    (across, down) = (F64(direction.rows) * 17.0, F64(direction.columns) * 17.0)
    base = chip.at.stepped(direction, 8.0)
    pen.begin_path()
    pen.move_to(tip.x, tip.y)
    pen.line_to(base.x + across, base.y + down)
    pen.line_to(base.x - across, base.y - down)
    pen.fill_style = "white"
    pen.fill()
  }

  fill_disc(pen, chip.at, 18.0, if chip.tile.is_gem { "#0c5f56" } else { ink })
  outline(pen, 3.0, "white")
  write(pen, "{chip.tile.letter}", chip.at, 21.0, "white")
}

pub fn paint_glow(pen: CanvasRenderingContext2D, glow: Glow) {
  (first, last) = (center_of(glow.word.line.cell(0)), center_of(glow.word.line.cell(side - 1)))
  (width, height) = (last.x - first.x + pitch, last.y - first.y + pitch)
  fill_box(
    pen,
    first.toward(last, 0.5),
    width,
    height,
    24.0,
    "rgb(255 226 150 / {0.6 * glow.strength})",
  )
}

// Rings spread out from the middle of a word.
pub fn paint_rings(pen: CanvasRenderingContext2D, glow: Glow) {
  word = glow.word
  middle = center_of(word.line.cell(word.from)).toward(center_of(word.line.cell(word.to - 1)), 0.5)
  for ring in 0..3 {
    spread = glow.spread * 1.4 - 0.2 * F64(ring)
    if not (0.0 < spread < 1.0) { continue }
    pen.begin_path()
    pen.arc(middle.x, middle.y, 40.0 + 480.0 * spread, 0, tau)
    outline(pen, 14.0 * (1.0 - spread), "rgb(255 246 226 / {0.55 * (1.0 - spread)})")
  }
}

pub fn paint_banner(pen: CanvasRenderingContext2D, banner: Banner) {
  (width, height) = (width_of(pen, banner.text, banner.size) + banner.size * 1.3, banner.size * 1.6)
  pen.global_alpha = banner.opacity
  fill_box(pen, banner.at, width, height, height / 2.0, if banner.is_gem { "#0c5f56" } else { ink })
  outline(pen, 2.0, cream)
  write(pen, banner.text, banner.at, banner.size, cream)
  pen.global_alpha = 1
}
