// Puts one frame of the picture together, from the back to the front.
import ../rules/autumn
import ../rules/glade
import ../rules/spot { Spot }
import ../rules/winter
import ./clues { Thought }
import ./frame { Frame }
import ./getaway { Getaway }
import ./harvest { Sibling }
import ./home_oak
import ./jay { Bird }
import ./kits { Kit }
import ./pen { Pen }
import ./scenery { Scenery }
import ./signs
import ./stage { Point, at, point_of }
import ./stance { Stance }
import ./stones
import ./stores
import ./tracks
import ./weather

// Whatever stays in one place, and can be in front of something else.
type Fixture = landmark(index: Int) | stump | mushrooms

type Squirrel = her | sibling(Sibling) | kit(Kit)

pub fn draw(pen: Pen, edit scenery: Scenery, frame: Frame, getaway: Getaway) {
  her = stance.of(frame)
  thought = clues.of(frame)
  family = squirrels(frame, her)
  pen.stamp(scenery.backdrop)
  tracks.trail(pen, frame, her.ground)
  if thought is some(shown) { shown.draw_rings(pen, frame.wood.glade) }
  draw_fixtures(pen, edit scenery, frame, family.map(it => it.0 - at(0, 12)))

  // The rest goes over the trees, wherever it stands, so that no forest can hide it.
  stores.mounds(pen, frame)
  tracks.pits(pen, frame)
  stores.buried_nuts(pen, frame)
  stores.diggings(pen, frame)
  if frame.wood.month == :april { show_off_seedlings(pen, edit scenery, frame) }
  for (_, squirrel) in family {
    match squirrel {
      :her => her.draw(pen, frame.clock, stance.held(frame))
      :sibling(sibling) => sibling.stance.draw(pen, frame.clock, sibling.holding)
      :kit(kit) => kit.draw(pen, frame)
    }
  }

  if jay.of(frame) is some(bird) { spy(pen, bird, her, frame) }
  getaway.draw(pen)
  if frame.wood.sees_jay() { signs.bubble(pen, her.feet - at(0, 48), "!", "#c0341d") }
  if not frame.is_calm { weather.draw(pen, frame) }
  if thought is some(shown) { explain(pen, shown, her, frame) }
  invitations(pen, frame)
  if frame.planned_cairn is some(spot) { plan_cairn(pen, spot, frame) }
  if frame.cursor is some(point) { pen.hoop(point, 10, 10, 3, signs.ink) }
  scenery.fade_out_last_month(pen, frame)
}

fn draw_fixtures(pen: Pen, edit scenery: Scenery, frame: Frame, family: [Point]) {
  kept_in_view = family + [point_of(glade.stump) - at(0, 35)]
  for (_, fixture) in fixtures(frame).sorted_by(it => it.0) {
    match fixture {
      :landmark(i) => scenery.draw(pen, frame.wood.glade.landmarks[i], frame, kept_in_view)
      :stump => stores.stump(pen, frame)
      :mushrooms => stores.mushrooms(pen, frame)
    }
  }

  harvest.ripe_nuts(pen, frame)
}

fn explain(pen: Pen, thought: Thought, her: Stance, frame: Frame) {
  // The rings show faintly through the trees, or a thick forest would hide them.
  pen.faded(0.3, () => thought.draw_rings(pen, frame.wood.glade))
  thought.draw_sites(pen, frame.wood.glade, her.ground)

  // The labels make room where she's going, so that they stay still while she runs.
  move = frame.wood.move
  body = point_of(move.to) + at(if move.faces_left { 25.0 } else { -25.0 }, -32)
  thought.draw_tags(pen, frame.wood.glade, signs.Area { center: body, half: at(45, 38) })
  if frame.wood.move.activity == :puzzled {
    signs.bubble(pen, her.feet - at(0, 56), "?", signs.ink)
  }
}

fn plan_cairn(pen: Pen, spot: Spot, frame: Frame) {
  foot = point_of(spot)
  fits = autumn.can_build_cairn(frame.wood, spot)
  pen.faded(if fits { 0.85 } else { 0.3 }, () => {
    pen.place(foot, scale: stage.scale_at(foot), () => stones.cairn(pen, false))
  })

  if not fits {
    signs.tag(pen, foot + at(0, 22), "No room here", color: "#a3271a")
  }
}

// The new seedlings are drawn again in a pool of light, since older trees may stand in front.
fn show_off_seedlings(pen: Pen, edit scenery: Scenery, frame: Frame) {
  seedlings = frame.wood.glade.trees().filter(it => it.form is :tree(tree) and tree.age == 0)
  for seedling in seedlings {
    foot = point_of(seedling.spot)
    pen.glow(foot - at(0, 18), 52, "255 252 205", 0.95)
    signs.beacon(pen, foot, 30, 13, "#fffbd0", frame.clock)
    scenery.draw(pen, seedling, frame, [])
  }
}

// Shows what can be brushed, and names what's under the pointer.
fn invitations(pen: Pen, frame: Frame) {
  for landmark in frame.wood.glade.landmarks {
    if winter.can_brush(frame.wood, landmark) {
      signs.beacon(pen, point_of(landmark.spot) - at(0, 3), 44, 18, "#5f7fc0", frame.clock)
    }
  }

  if frame.target is some(:hump(landmark) | :landmark(landmark)) {
    verb = if frame.target is some(:hump(_)) { "Brush " } else { "" }
    signs.tag(pen, point_of(landmark.seen_at()) + at(0, 22), "{verb}{landmark.name}")
  }
}

// The jay, and whether it's spying on her.
fn spy(pen: Pen, bird: Bird, her: Stance, frame: Frame) {
  eye = bird.feet - at(0, 22)
  if frame.wood.is_spied_on() and not bird.is_flying {
    signs.dashed(pen, () => pen.line(eye, her.ground, 2.5, "#1f5fb5"))
    signs.beacon(pen, eye, 36, 36, "#1f5fb5", frame.clock)
  }

  bird.draw(pen, frame.clock)
  if frame.wood.jay is :leaving(_, none) { signs.bubble(pen, eye - at(0, 22), "?", "#1f5fb5") }
}

// Each fixture comes with how far forward it stands.
fn fixtures(frame: Frame) -> List<(F64, Fixture)> {
  var found: List<(F64, Fixture)> = [
    (point_of(glade.stump).y, :stump),
    (home_oak.foot.y + 1.0, :mushrooms),
  ]
  for i, landmark in frame.wood.glade.landmarks {
    found.push((point_of(landmark.spot).y, :landmark(i)))
  }

  found
}

// Each comes with where its feet are. They're in order from the back, but she's in front of all.
fn squirrels(frame: Frame, her: Stance) -> List<(Point, Squirrel)> {
  others = harvest.siblings(frame).map(it => (it.stance.feet, Squirrel.sibling(it)))
    + kits.of(frame).map(it => (it.feet, Squirrel.kit(it)))
  others.sorted_by(it => it.0.y) + [(her.feet, Squirrel.her)]
}
