// Whatever is drifting through the air. Each flake's place follows from the clock alone.
import random
import ../rules/calendar { Month }
import ./frame { Frame }
import ./palette
import ./pen { Pen, roll }
import ./stage { at, height, width }

table flakes(month: Month) -> Int {
  :september => 6
  :october   => 20
  :november  => 14
  :december  => 70
  :january   => 150
  :february  => 40
  :april     => 16
}

// How hard January's gale is blowing, from 0 to 1.
pub fn gale(frame: Frame) -> F64 {
  if frame.wood.month != :january { return 0.0 }
  min(stage.phase(frame.settled(), 0, 0.2), stage.phase(frame.settled(), 1, 0.7))
}

pub fn draw(pen: Pen, frame: Frame) {
  month = frame.wood.month
  var rng = random.new(5)
  for i in 0..flakes(month) {
    nearness = roll(edit rng, 0.5, 1.3)
    flutter = (frame.clock * 1.3 + F64(i)).sin()
    place = at(
      (roll(edit rng, 0, width) + frame.clock * 22.0 * nearness + 16.0 * flutter).floor_mod(
        width + 20.0
      ) - 10.0,
      (roll(edit rng, 0, height) + frame.clock * 34.0 * nearness).floor_mod(height + 20.0) - 10.0,
    )

    match month.season {
      :winter => pen.disc(place, 2.0 * nearness, "rgb(255 255 255 / 0.85)")
      :spring => pen.oval(place, 3.5 * nearness, 2.0 * nearness, "#ffeaf0", tilt: flutter)
      :autumn => {
        color = palette.leaf_colors(:acorn, :october)[i % 3]
        pen.oval(place, 5.5 * nearness, 1.0 + 1.8 * flutter.abs(), color, tilt: flutter)
      }
    }
  }

  pen.faded(gale(frame), () => gusts(pen, frame.clock))
  if frame.wood.is_celebrating() { butterflies(pen, frame.clock) }
}

// They come out to celebrate a wild year.
fn butterflies(pen: Pen, clock: F64) {
  var rng = random.new(8)
  for i in 0..36 {
    center = at(roll(edit rng, 60, width - 60.0), roll(edit rng, 70, height - 120.0))
    turn = clock * roll(edit rng, 0.4, 0.9) + F64(i)
    spread = 1.5 + 4.0 * (clock * 7.0 + F64(i)).sin().abs()
    color = ["#ffd23f", "#ff7fb0", "#6fb7ff"][i % 3]
    pen.place(
      center + at(50.0 * turn.sin(), 28.0 * (turn * 1.7).cos()),
      tilt: 0.5 * turn.cos(),
      () => {
        for side in [-1.0, 1.0] {
          pen.oval(at(side * spread, -3), spread, 6, color, tilt: side * 0.4)
          pen.oval(at(side * spread * 0.7, 4), spread * 0.7, 4, color)
        }

        pen.line(at(0, -5), at(0, 6), 1.6, palette.bark)
      },
    )
  }
}

fn gusts(pen: Pen, clock: F64) {
  var rng = random.new(6)
  pen.wash(0, height, "rgb(50 60 100 / 0.4)", "rgb(120 135 180 / 0.25)")
  for _ in 0..70 {
    x = (roll(edit rng, 0, width) + clock * roll(edit rng, 700, 1300)).floor_mod(width + 200.0)
    from = at(x - 200.0, roll(edit rng, -100, height) + x * 0.12)
    pen.line(from, from + at(1, 0.12) * roll(edit rng, 40, 130), 1.6, "rgb(255 255 255 / 0.6)")
  }
}
