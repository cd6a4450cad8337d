// Where the squirrel is in the picture, and what she looks like, partway through an activity.
import math { pi }
import ../pace
import ../rules/food { Food }
import ../rules/glade
import ../rules/wood { Move }
import ./frame { Frame }
import ./home_oak
import ./pen { Pen }
import ./squirrel { Pose, bounding, digging, nibbling, sitting }
import ./stage { Point, at, ease, phase, point_of, scale_at }
import ./stones

const bound_length = 62.0
const leap_height = 30.0

// `ground` is the point of the floor that's under her, and `feet` may be above it.
pub data Stance {
  ground: Point,
  feet: Point,
  pose: Pose,
  faces_left: Bool,
  tilt: F64 = 0.0,
  size: F64 = 1.2,
}

pub fn of(frame: Frame) -> Stance {
  move = frame.wood.move
  here = point_of(move.to)
  still = Stance {
    ground: here,
    feet: here,
    pose: sitting(frame.clock),
    faces_left: move.faces_left,
  }

  // She gets into a pose at the start of an activity, and out of it at the end.
  engaged = min(phase(frame.progress, 0, 0.12), phase(frame.progress, 1, 0.88))
  match move.activity {
    :settling | :waiting | :resting => Stance { ..still, faces_left: false }
    :fetching | :carrying | :taking_up(_) | :seeking(_) | :heading_for(_) | :going_home =>
      running(move, frame.progress, frame.clock)
    :going_to_pick | :picking | :bringing => harvesting(move, frame)
    :digging | :probing(_) => Stance {
      ..still,
      pose: still.pose.toward(digging(frame.clock), engaged),
    }
    :covering(_) => {
      patting = min(engaged, phase(frame.progress, 0.45, 0.35))
      Stance { ..still, pose: still.pose.toward(digging(frame.clock * 0.5), patting) }
    }
    :eating | :eating_other(_) => Stance { ..still, pose: nibbling(frame.clock) }
    :eating_spare => Stance { ..still, feet: footing(here), pose: nibbling(frame.clock) }
    :recalling => Stance { ..still, pose: Pose { ..still.pose, nod: -0.35 * engaged } }
    :puzzled => Stance { ..still, faces_left: move.faces_left != (0.3 < frame.progress < 0.65) }
    :hanging(twig) | :nibbling(twig) => climbing(frame, twig)
  }
}

// Any picker runs to a tree at the usual speed, leaps for its nut, and runs to the stump.
pub fn harvesting(move: Move, frame: Frame) -> Stance {
  if move.activity != :picking {
    progress = frame.progress * pace.seconds(frame.wood) / pace.to_run(move.from, move.to)
    return running(move, progress, frame.clock)
  }

  ground = point_of(move.to)
  feet = ground - at(0, leap_height * (pi * phase(frame.progress, 0.15, 0.85)).sin())
  Stance { ground, feet, pose: sitting(frame.clock), faces_left: move.faces_left }
}

// A picker gets the nut at the top of the leap.
pub fn has_picked(frame: Frame) -> Bool {
  activity = frame.wood.move.activity
  activity == :bringing or (activity == :picking and frame.progress >= 0.5)
}

fn running(move: Move, progress: F64, clock: F64) -> Stance {
  (from, to) = (point_of(move.from), point_of(move.to))
  part = phase(progress, 0.04, 0.94)
  ground = from.toward(to, (part + ease(part)) / 2.0)
  bounds = max(((to - from).length() / bound_length).round(), 1.0)
  speed = min(phase(progress, 0, 0.1), phase(progress, 1, 0.9))
  Stance {
    ground,
    feet: footing(ground),
    pose: sitting(clock).toward(bounding(part * bounds), speed),
    faces_left: move.faces_left,
  }
}

// She hops up onto the stump whenever her way leads over it.
fn footing(ground: Point) -> Point {
  ground + stones.stump_top * ease(phase((ground - point_of(glade.stump)).length(), 90, 45))
}

// She goes up the trunk and along the twig, pauses, and comes back the same way.
fn climbing(frame: Frame, twig: Int) -> Stance {
  (fork, hook) = (home_oak.fork_of(twig), home_oak.hook_of(twig))
  is_returning = frame.progress > 0.66
  part = if is_returning { phase(frame.progress, 1, 0.66) } else { phase(frame.progress, 0, 0.34) }
  stance = Stance {
    ground: home_oak.foot,
    feet: fork.toward(hook, phase(part, 0.55, 1)),
    pose: if part < 1.0 { bounding(part * 4.0) } else { nibbling(frame.clock) },
    faces_left: (hook.x < fork.x) != is_returning,
  }

  if part >= 0.55 { return stance }
  feet = home_oak.foot.toward(fork, part / 0.55)
  Stance { ..stance, feet, tilt: if is_returning { pi / 2.0 } else { -pi / 2.0 } }
}

// What's in her mouth.
pub fn held(frame: Frame) -> Food? {
  nut = frame.wood.pantry.carried().first().map(kind => Food.nut(kind))
  match frame.wood.move.activity {
    _ if has_picked(frame) => frame.wood.pantry.crop().first().map(it => Food.nut(it.kind))
    :carrying | :digging => nut
    :covering(hole) if frame.wood.pantry.holes[hole].is_decoy => nut
    :eating | :eating_other(_) | :eating_spare if frame.progress < 0.85 => nut
    :taking_up(_) => :mushroom
    :hanging(_) if frame.progress < 0.55 => :mushroom
    :nibbling(_) if 0.34 < frame.progress < 0.62 => :mushroom
    else => none
  }
}

pub fn Stance.draw(self, pen: Pen, clock: F64, holding: Food?) {
  scale = @size * scale_at(@ground)

  // A little light behind her keeps her from vanishing among leaves of her own color.
  pen.glow(@feet + at(if @faces_left { 16.0 } else { -16.0 }, -26), 62, "255 250 225", 0.5)
  if @ground.y - @feet.y < 40.0 and @tilt == 0.0 {
    pen.shadow(@feet + at(if @faces_left { 16.0 } else { -16.0 }, 0), 20.0 * scale)
  }

  pen.place(@feet, scale: scale, tilt: @tilt, mirrored: @faces_left, () => {
    squirrel.draw(pen, @pose, clock, holding: holding)
  })
}
