// Words and marks that are drawn over the picture.
import browser
import ./pen { Pen }
import ./stage { Point, at }

pub const ink = "#33261c"
pub const paper = "#fffaf0"

// A few words in a rounded box, which is nudged so as to stay inside the picture.
pub fn tag(pen: Pen, center: Point, words: Str, color: Str = ink) {
  // The words don't shrink as much as the picture does, so that they can be read on a phone.
  scale = (760.0 / F64(pen.context.canvas.client_width)).clamp(1, 2)
  pen.context.font = "600 14px system-ui, sans-serif"
  half = pen.context.measure_text(words).width / 2.0
  margin = at(half + 16.0, 16) * scale
  middle =
    at(min(max(center.x, margin.x), stage.width - margin.x), min(center.y, stage.height - margin.y))

  pen.place(middle, scale: scale, () => {
    pen.line(at(2.0 - half, 0), at(half - 2.0, 0), 22, color)
    write(pen, at(0, 0), words, paper)
  })
}

// A speech bubble with one character in it, whose tip is at `tip`.
pub fn bubble(pen: Pen, tip: Point, mark: Str, color: Str) {
  center = tip - at(0, 20)
  pen.polygon([tip, center + at(-7, 8), center + at(7, 8)], paper)
  pen.disc(center, 14, paper)
  pen.context.font = "800 20px system-ui, sans-serif"
  write(pen, center, mark, color)
}

fn write(pen: Pen, center: Point, words: Str, color: Str) {
  pen.context.text_align = :center
  pen.context.text_baseline = :middle
  pen.context.fill_style = color
  pen.context.fill_text(words, center.x, center.y + 1.0)
}

// Rings that spread from something that the player can click.
pub fn beacon(pen: Pen, center: Point, wide: F64, tall: F64, color: Str, clock: F64) {
  for lag in [0.0, 0.5] {
    part = (clock * 0.8 + lag).floor_mod(1.0)
    size = 0.8 + 0.45 * part
    pen.faded(1.0 - part, () => pen.hoop(center, wide * size, tall * size, 3, color))
  }
}

pub fn dashed(pen: Pen, draw: fn()) {
  pen.context.set_line_dash([2.0, 7.0])
  draw()
  pen.context.set_line_dash(List<F64>())
}

pub fn cross(pen: Pen, center: Point) {
  for (thickness, color) in [(7.0, paper), (3.2, ink)] {
    for arm in [at(8, 5.5), at(8, -5.5)] { pen.line(center - arm, center + arm, thickness, color) }
  }
}
