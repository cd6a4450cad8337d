// What the player is pointing at in the picture, and what a click there does.
import ./art/frame { Frame }
import ./art/jay
import ./art/stage { Point, at, point_of, spot_under }
import ./art/trees
import ./game
import ./rules/glade { Landmark }
import ./rules/memory { Memory }
import ./rules/winter

// A finger is wide, and on a phone the picture is small.
const landmark_reach = 46.0
const nut_reach = 24.0
const jay_reach = 60.0

// This close to a landmark's foot, it's meant even if a tree's crown is there too.
const foot_reach = 20.0

const key_step = 20.0
const first_position = at(400, 460)

var position: Point? = none
var is_moved_by_keys = false

// Whether the next click builds a cairn.
pub var is_building = false
pub live has_stones = game.wood.awaits_player(:autumn) and not game.wood.glade.has_cairn()

task stop_building {
  run while not @has_stones

  @is_building = false
}

// The memory that's being pointed at in the list.
var chosen: Memory? = none

live landmark: Landmark? = landmark_at(@position)

live studied: Memory? = if @chosen is some(chosen) and game.wood.memories.has(chosen) {
  chosen
} else {
  memory_at(@position)
}

pub live named: Landmark? = if @studied is none { @landmark } else { none }

pub live is_over_a_control =
  @is_building or (@landmark is some(it) and winter.can_sweep(game.wood, it))

pub fn this_frame() -> Frame {
  Frame {
    wood: game.wood,
    progress: game.progress,
    clock: game.clock,
    offering: game.offering,
    studied: @studied,
    named: @named,
    is_calm: Window.matches_media("(prefers-reduced-motion: reduce)"),
    cursor: if @is_moved_by_keys { @position } else { none },
    planned_cairn: if @is_building { spot_under(@position else first_position) } else { none },
  }
}

pub fn move_to(point: Point?) {
  @position = point
  @is_moved_by_keys = false
}

// The arrow keys stand in for the pointer, and Enter for a click.
pub fn press(event: KeyEvent) {
  here = @position else first_position
  match event.key {
    "ArrowLeft" => nudge(here - at(key_step, 0))
    "ArrowRight" => nudge(here + at(key_step, 0))
    "ArrowUp" => nudge(here - at(0, key_step))
    "ArrowDown" => nudge(here + at(0, key_step))
    // The key that pressed Build a cairn may still be down.
    "Enter" | " " => if not event.repeat { click(here) }
    "Escape" => @is_building = false
    else => return
  }

  event.prevent_default()
}

fn nudge(to: Point) {
  @position = at(to.x.clamp(0, stage.width), to.y.clamp(0, stage.height))
  @is_moved_by_keys = true
}

pub fn toggle_building() {
  @is_building = not @is_building
  if @is_building { Window.focus("glade") }
}

pub fn study(memory: Memory?) { @chosen = memory }

pub fn click(point: Point) {
  @position = point
  if @is_building {
    game.build_cairn(spot_under(point) else return)
  } else if jay.of(this_frame()) is some(bird)
      and (bird.feet - at(0, 20) - point).length() < jay_reach {
    game.whistle()
  } else if @landmark is some(landmark) and winter.can_sweep(game.wood, landmark) {
    game.sweep(landmark.id)
  }
}

fn landmark_at(pointed: Point?) -> Landmark? {
  point = try pointed
  nearest = try game.wood.glade.landmarks.min_by(it => gap(it, point).to_int_clamped())
  is_near = gap(nearest, point) <= landmark_reach
  if gap(nearest, point) <= foot_reach or (is_near and winter.can_sweep(game.wood, nearest)) {
    return nearest
  }

  crowns = game.wood.glade.landmarks.filter(it => is_in_crown(point, it))
  if crowns.max_by(it => it.spot.y) is some(foremost) { return foremost }
  if is_near { nearest } else { none }
}

fn is_in_crown(point: Point, place: Landmark) -> Bool {
  :tree(tree) = place.form else return false
  foot = point_of(place.spot)
  trees.is_in_crown(tree, (point - foot) / stage.scale_at(foot))
}

fn gap(place: Landmark, point: Point) -> F64 {
  (point_of(place.seen_at()) - at(0, 12) - point).length()
}

// The memory of the hole that's under the pointer, if she still has one.
fn memory_at(pointed: Point?) -> Memory? {
  point = try pointed
  hole =
    try game.wood.pantry.holes.first_where(it => (point_of(it.spot) - point).length() <= nut_reach)
  game.wood.memories.first_where(memory => memory.clues.all(clue => {
    game.wood.glade.find(clue.landmark) is some(from)
      and from.spot.squared_distance(hole.spot) == clue.squared_distance
  }))
}
