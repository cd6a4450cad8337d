// The flight of a jay that has been clapped away. A clap takes it out of the wood at once, so the
// picture has to remember where it was.
import ./frame { Frame }
import ./jay { Bird }
import ./pen { Pen }
import ./stage { Point }

const flight_seconds = 1.4

pub type Getaway =
  | no_jay
  | poised(feet: Point)  // A clap would send it off from here.
  | fleeing(from: Point, seconds: F64)

// `passed` is in real seconds, so that the jay flies off even while the wood is paused.
pub fn Getaway.follow(edit self, frame: Frame, passed: F64) {
  if not frame.wood.has_clapped {
    self = if jay.of(frame) is some(bird) { :poised(bird.feet) } else { :no_jay }
    return
  }

  self = match self {
    :no_jay => :no_jay
    :poised(feet) => :fleeing(feet, passed)
    :fleeing(from, seconds) => :fleeing(from, seconds + passed)
  }
}

// This is none once it's out of sight.
pub fn bird_after(from: Point, seconds: F64) -> Bird? {
  if seconds < flight_seconds { jay.flying_off(from, seconds / flight_seconds) } else { none }
}

pub fn Getaway.draw(self, pen: Pen) {
  if self is :fleeing(from, seconds) and bird_after(from, seconds) is some(bird) {
    bird.draw(pen, seconds)
  }
}
