// The ripe nuts on the trees, and her brothers and sisters, who help to pick them.
import ../rules/crops
import ../rules/food { Food }
import ../rules/glade { Landmark, stump }
import ../rules/spot { Spot }
import ../rules/wood { Move }
import ./foods
import ./frame { Frame }
import ./pen { Pen }
import ./squirrel
import ./stage { Point, at, phase, point_of, scale_at }
import ./stance { Stance }

// They're drawn a little smaller, so that she's easy to tell from them.
const sibling_size = 0.9

// They sit round the stump, where she doesn't care to dig.
const seats = [
  stump.moved(-82, -40), stump.moved(82, -40), stump.moved(-76, 62), stump.moved(80, 62),
  stump.moved(4, 92),
]

pub data Sibling { stance: Stance, holding: Food? = none }

pub fn siblings(frame: Frame) -> List<Sibling> {
  if frame.wood.month.season != :autumn { return [] }
  trees = crops.under_way(frame.wood)
  List.filled_by(crops.pickers(frame.wood) - 1, i => {
    if trees.get(i + 1) is some(tree) { at_work(seats[i], tree, frame) } else { idle(i, frame) }
  })
}

fn idle(seat: Int, frame: Frame) -> Sibling {
  here = point_of(seats[seat])
  pose = squirrel.sitting(frame.clock + F64(seat))
  faces_left = seats[seat].x > stump.x
  Sibling { stance: Stance { ground: here, feet: here, pose, faces_left, size: sibling_size } }
}

fn at_work(seat: Spot, tree: Landmark, frame: Frame) -> Sibling {
  out = Move { activity: :waiting, from: seat, to: seat }.then(:going_to_pick, to: tree.spot)
  move = match frame.wood.move.activity {
    :going_to_pick => out
    :picking => out.then(:picking)
    else => out.then(:bringing, to: seat)
  }

  // One may hop over the stump on the way, but starts and ends on the ground beside it.
  shown = stance.harvesting(move, frame)
  feet = shown.ground.toward(shown.feet, phase((shown.ground - point_of(seat)).length(), 10, 70))
  Sibling {
    stance: Stance { ..shown, feet, size: sibling_size },
    // A month's nuts are all of one kind, so each holds what she does.
    holding: stance.held(frame),
  }
}

// Where a tree's nut hangs.
pub fn hook_of(tree: Landmark) -> Point {
  foot = point_of(tree.spot)
  foot - at(0, 64) * scale_at(foot)
}

// A nut joins the ledger when you step back, but it hangs on its tree until the picker gets there.
pub fn ripe_nuts(pen: Pen, frame: Frame) {
  var ripe =
    frame.wood.glade.landmarks.filter(it => crops.is_ripe(it, frame.wood.month, frame.wood.year))
  if not stance.has_picked(frame) { ripe.append(crops.under_way(frame.wood)) }
  for landmark in ripe {
    :tree(tree) = landmark.form else continue
    center = hook_of(landmark)
    pen.glow(center, 24, "255 236 150", 0.9)
    pen.disc(center, 12.5, "#fff6cf")
    pen.hoop(center, 12.5, 12.5, 1.6, "#d99a1c")
    swing = 0.15 * (frame.clock * 2.0 + F64(landmark.spot.x)).sin()
    pen.place(center, scale: 0.9, tilt: swing, () => foods.nut(pen, tree.kind))
  }
}
