// Words and marks that are drawn over the picture.
import browser
import ./pen { Pen }
import ./stage { Point, at }

pub const ink = "#33261c"
pub const paper = "#fffaf0"

// A part of the picture, which reaches `half` to either side of its center.
pub data Area { center: Point, half: Point }

fn Area.overlaps(self, other: Area) -> Bool {
  (gap, reach) = (@center - other.center, @half + other.half)
  gap.x.abs() < reach.x and gap.y.abs() < reach.y
}

// The nearest place straight above or below that's inside the picture, and covers none of `taken`.
pub fn Area.clear_of(self, taken: [Area]) -> Area {
  var heights: List<F64> = [@center.y]
  for other in taken {
    apart = @half.y + other.half.y + 1.0
    heights.extend([other.center.y + apart, other.center.y - apart])
  }

  heights
      .filter(y => @half.y <= y <= stage.height - @half.y)
      .sorted_by(y => (y - @center.y).abs())
      .map(y => Area { ..self, center: at(@center.x, y) })
      .first_where(area => not taken.any(other => area.overlaps(other)))
    else panic("a few tags can't fill the picture's height")
}

// A few words in a rounded box.
pub fn tag(pen: Pen, center: Point, words: Str, color: Str = ink) {
  middle = tag_area(pen, center, words).center
  half = measure(pen, words) / 2.0
  pen.place(middle, scale: tag_scale(pen), () => {
    pen.line(at(2.0 - half, 0), at(half - 2.0, 0), 22, color)
    write(pen, at(0, 0), words, paper)
  })
}

// What a tag covers. It's nudged so as to stay inside the picture.
pub fn tag_area(pen: Pen, center: Point, words: Str) -> Area {
  half = at(measure(pen, words) / 2.0 + 10.0, 12) * tag_scale(pen)
  x = min(max(center.x, half.x), stage.width - half.x)
  Area { center: at(x, min(center.y, stage.height - half.y)), half }
}

// The words don't shrink as much as the picture does, so that they can be read on a phone.
fn tag_scale(pen: Pen) -> F64 { (760.0 / F64(pen.context.canvas.client_width)).clamp(1, 2) }

// This leaves the pen set to a tag's font.
fn measure(pen: Pen, words: Str) -> F64 {
  pen.context.font = "600 14px system-ui, sans-serif"
  pen.context.measure_text(words).width
}

// A speech bubble with one character in it, whose tip is at `tip`.
pub fn bubble(pen: Pen, tip: Point, mark: Str, color: Str) {
  center = tip - at(0, 20)
  pen.polygon([tip, center + at(-7, 8), center + at(7, 8)], paper)
  pen.disc(center, 14, paper)
  pen.context.font = "800 20px system-ui, sans-serif"
  write(pen, center, mark, color)
}

fn write(pen: Pen, center: Point, words: Str, color: Str) {
  pen.context.text_align = :center
  pen.context.text_baseline = :middle
  pen.context.fill_style = color
  pen.context.fill_text(words, center.x, center.y + 1.0)
}

// Rings that spread from something that the player can click.
pub fn beacon(pen: Pen, center: Point, wide: F64, tall: F64, color: Str, clock: F64) {
  for lag in [0.0, 0.5] {
    part = (clock * 0.8 + lag).floor_mod(1.0)
    size = 0.8 + 0.45 * part
    pen.faded(1.0 - part, () => pen.hoop(center, wide * size, tall * size, 3, color))
  }
}

pub fn dashed(pen: Pen, draw: fn()) {
  pen.context.set_line_dash([2.0, 7.0])
  draw()
  pen.context.set_line_dash(List<F64>())
}

pub fn cross(pen: Pen, center: Point) {
  for (thickness, color) in [(7.0, paper), (3.2, ink)] {
    for arm in [at(8, 5.5), at(8, -5.5)] { pen.line(center - arm, center + arm, thickness, color) }
  }
}
