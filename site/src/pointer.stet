// What the player is pointing at, and what a click in the picture does.
import ./art/frame { Frame }
import ./art/stage { Point, at, spot_under }
import ./game
import ./rules/memory { Memory }
import ./targets { Target }

const key_step = 20.0
const first_position = at(400, 460)

var position: Point? = none
var is_moved_by_keys = false

// Whether the next click builds a cairn.
pub var is_building = false
pub live has_stones = game.wood.awaits_player(:autumn) and not game.wood.glade.has_cairn()

task stop_building {
  run while not @has_stones

  @is_building = false
}

// The memories that the mouse and the focus are on in the list, with the latest last.
var chosen: List<Memory> = []
var is_picture_latest = false

live in_list: Target? = @chosen.last().map(it => Target.memory(it))
live in_picture: Target? = if @position is some(it) { targets.find(game.wood, it) } else { none }

pub live target: Target? = if @is_picture_latest {
  @in_picture else @in_list
} else {
  @in_list else @in_picture
}

pub live is_over_a_control = @is_building or @target is some(:hump(_))

pub fn this_frame() -> Frame {
  Frame {
    wood: game.wood,
    progress: game.progress,
    clock: game.clock,
    offering: game.offering,
    target: @target,
    is_calm: Window.matches_media("(prefers-reduced-motion: reduce)"),
    cursor: if @is_moved_by_keys { @position } else { none },
    planned_cairn: if @is_building { spot_under(@position else first_position) } else { none },
  }
}

pub fn move_to(point: Point?) {
  @position = point
  @is_moved_by_keys = false
  @is_picture_latest = true
}

// The picture has moved, and the mouse hasn't.
pub fn drift_to(point: Point) {
  if @position is not none and not @is_moved_by_keys { @position = point }
}

// The arrow keys stand in for the pointer, and Enter for a click.
pub fn press(event: KeyEvent) {
  here = @position else first_position
  match event.key {
    "ArrowLeft" => nudge(here - at(key_step, 0))
    "ArrowRight" => nudge(here + at(key_step, 0))
    "ArrowUp" => nudge(here - at(0, key_step))
    "ArrowDown" => nudge(here + at(0, key_step))
    // The key that pressed Build a cairn may still be down.
    "Enter" | " " => if not event.repeat { act_at(here) }
    "Escape" => @is_building = false
    else => return
  }

  event.prevent_default()
}

fn nudge(to: Point) {
  @position = at(to.x.clamp(0, stage.width), to.y.clamp(0, stage.height))
  @is_moved_by_keys = true
  @is_picture_latest = true
}

pub fn toggle_building() {
  @is_building = not @is_building
  if @is_building { Window.focus("glade") }
}

// Points at a memory until the caller's task is stopped. So a row that's removed, and hears neither
// the mouse nor the focus leave, can't leave its rings behind.
pub fn study(memory: Memory) {
  @chosen.push(memory)
  @is_picture_latest = false
  on_exit(() => @chosen.retain(it => it != memory))
  await until false
}

// A finger clicks without having pointed first.
pub fn click(point: Point) {
  move_to(point)
  act_at(point)
}

fn act_at(point: Point) {
  if @is_building {
    game.build_cairn(spot_under(point) else return)
  } else if targets.is_on_jay(this_frame(), point) {
    game.whistle()
  } else if @target is some(:hump(hump)) {
    game.sweep(hump.id)
  }
}
