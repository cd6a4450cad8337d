// What the player is pointing at in the picture, and what a click there does.
import ./art/frame { Frame }
import ./art/jay
import ./art/stage { Point, at }
import ./game

pub fn this_frame() -> Frame {
  Frame { wood: game.wood, progress: game.progress, clock: game.clock, offering: game.offering }
}

pub fn click(point: Point) {
  if jay.of(this_frame()) is some(bird) and (bird.feet - at(0, 20) - point).length() < 60.0 {
    game.whistle()
  }
}
