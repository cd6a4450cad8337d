// A few shapes on top of the canvas's own calls. Everything in the picture is made of these.
import browser
import math { tau }
import random { Rng }
import ./stage { Point, at }

pub data Pen { context: CanvasRenderingContext2D }

pub fn Pen.oval(self, center: Point, wide: F64, tall: F64, color: Str, tilt: F64 = 0.0) {
  @context.fill_style = color
  @context.begin_path()
  @context.ellipse(center.x, center.y, wide, tall, tilt, 0, tau)
  @context.fill()
}

pub fn Pen.disc(self, center: Point, radius: F64, color: Str) {
  @oval(center, radius, radius, color)
}

pub fn Pen.hoop(self, center: Point, wide: F64, tall: F64, thickness: F64, color: Str) {
  @context.begin_path()
  @context.ellipse(center.x, center.y, wide, tall, 0, 0, tau)
  @stroke(thickness, color)
}

// A straight line, or a curve if it's given a point to bend toward.
pub fn Pen.line(self, from: Point, to: Point, thickness: F64, color: Str, via: Point? = none) {
  bend = via else from
  @context.begin_path()
  @context.move_to(from.x, from.y)
  @context.quadratic_curve_to(bend.x, bend.y, to.x, to.y)
  @stroke(thickness, color)
}

fn Pen.stroke(self, thickness: F64, color: Str) {
  @context.line_cap = :round
  @context.line_width = thickness
  @context.stroke_style = color
  @context.stroke()
}

pub fn Pen.polygon(self, corners: [Point], color: Str) {
  @context.fill_style = color
  @context.begin_path()
  for corner in corners { @context.line_to(corner.x, corner.y) }
  @context.fill()
}

// A polygon with every corner rounded off. To make one corner sharp, give it twice.
pub fn Pen.blob(self, corners: [Point], color: Str) {
  start = (corners.last() else return).toward(corners[0], 0.5)
  @context.fill_style = color
  @context.begin_path()
  @context.move_to(start.x, start.y)
  for i, corner in corners {
    end = corner.toward(corners[(i + 1) % corners.size], 0.5)
    @context.quadratic_curve_to(corner.x, corner.y, end.x, end.y)
  }

  @context.fill()
}

// Fills a band of the picture with a blend from one color down to another.
pub fn Pen.wash(self, top: F64, bottom: F64, upper: Str, lower: Str) {
  blend = @context.create_linear_gradient(0, top, 0, bottom)
  blend.add_color_stop(0, upper)
  blend.add_color_stop(1, lower)
  @context.fill_style = blend
  @context.fill_rect(0, top, stage.width, bottom - top)
}

// A round patch that fades out toward its edge. The color is given as "red green blue".
pub fn Pen.glow(self, center: Point, radius: F64, rgb: Str, strength: F64) {
  blend = @context.create_radial_gradient(center.x, center.y, 0, center.x, center.y, radius)
  blend.add_color_stop(0, "rgb({rgb} / {strength.to_fixed(3)})")
  blend.add_color_stop(1, "rgb({rgb} / 0)")
  @context.fill_style = blend
  @context.fill_rect(center.x - radius, center.y - radius, 2.0 * radius, 2.0 * radius)
}

pub fn Pen.shadow(self, center: Point, wide: F64) {
  @oval(center, wide, wide * 0.3, "rgb(30 40 95 / 0.13)")
}

// Draws with the origin moved to a point. `mirrored` swaps left and right.
pub fn Pen.place(
  self,
  origin: Point,
  draw: fn(),
  scale: F64 = 1.0,
  tilt: F64 = 0.0,
  mirrored: Bool = false,
) {
  @context.save()
  @context.translate(origin.x, origin.y)
  @context.scale(if mirrored { -scale } else { scale }, scale)
  @context.rotate(tilt)
  draw()
  @context.restore()
}

pub fn Pen.flattened(self, squash: F64, draw: fn()) {
  @context.save()
  @context.scale(1, squash)
  draw()
  @context.restore()
}

// Draws only what's lower in the picture than `top`.
pub fn Pen.below(self, top: F64, draw: fn()) {
  @context.save()
  @context.begin_path()
  @context.rect(0, top, stage.width, stage.height)
  @context.clip()
  draw()
  @context.restore()
}

pub fn Pen.faded(self, opacity: F64, draw: fn()) {
  if opacity <= 0.0 { return }
  @context.save()
  @context.global_alpha = @context.global_alpha * min(opacity, 1.0)
  draw()
  @context.restore()
}

// When the browser resets its graphics, it blanks each canvas in its own time, and puts back its
// settings. So one that's painted once is marked by a setting that shows nothing: the blur of a
// shadow that has no color.
pub fn Pen.mark_painted(self) { @context.shadow_blur = 1 }

pub fn Pen.needs_paint(self) -> Bool { @context.shadow_blur == 0.0 }

// Something with many strokes, which is painted once and then stamped on each frame.
pub data Sprite { canvas: HTMLCanvasElement, corner: Point, size: Point }

const sprite_sharpness = 2.0

// The sprite covers `size` from its top left `corner`, in the coordinates that `draw` uses.
pub fn Sprite.new(corner: Point, size: Point, draw: fn(Pen)) -> Sprite {
  canvas = document.create_element("canvas")
  canvas.width = (size.x * sprite_sharpness).to_int_clamped(1, 4000)
  canvas.height = (size.y * sprite_sharpness).to_int_clamped(1, 4000)
  if canvas.get_context("2d") is some(context) {
    context.scale(sprite_sharpness, sprite_sharpness)
    context.translate(-corner.x, -corner.y)
    pen = Pen { context }
    draw(pen)
    pen.mark_painted()
  }

  Sprite { canvas, corner, size }
}

pub fn Sprite.is_wiped(self) -> Bool {
  @canvas.get_context("2d") is some(context) and (Pen { context }).needs_paint()
}

pub fn Pen.stamp(self, sprite: Sprite) {
  @context.draw_image(sprite.canvas, sprite.corner.x, sprite.corner.y, sprite.size.x, sprite.size.y)
}

// A copy of the whole picture, as it is now.
pub fn Pen.snapshot(self) -> Sprite {
  Sprite(at(0, 0), at(stage.width, stage.height), pen => {
    pen.context.draw_image(@context.canvas, 0, 0, stage.width, stage.height)
  })
}

pub fn roll(edit rng: Rng, low: F64, high: F64) -> F64 { low + (high - low) * rng.float() }

// A point anywhere in a circle round the origin.
pub fn scatter(edit rng: Rng, radius: F64) -> Point {
  stage.heading(rng.float() * tau) * (radius * rng.float().sqrt())
}
