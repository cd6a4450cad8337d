// What the player is pointing at in the picture, and what a click there does.
import ./art/frame { Frame }
import ./art/jay
import ./art/stage { Point, at, spot_under }
import ./game
import ./rules/glade { Landmark }
import ./rules/memory { Memory }
import ./targets { Target }

// A finger is wide, and on a phone the picture is small.
const jay_reach = 60.0

const key_step = 20.0
const first_position = at(400, 460)

var position: Point? = none
var is_moved_by_keys = false

// Whether the next click builds a cairn.
pub var is_building = false
pub live has_stones = game.wood.awaits_player(:autumn) and not game.wood.glade.has_cairn()

task stop_building {
  run while not @has_stones

  @is_building = false
}

// The memory that's being pointed at in the list.
var chosen: Memory? = none

live target: Target? = if @chosen is some(chosen) and game.wood.memories.has(chosen) {
  :memory(chosen)
} else if @position is some(point) {
  targets.find(game.wood, point)
} else {
  none
}

live studied: Memory? = if @target is some(:memory(it)) { it } else { none }
pub live named: Landmark? = if @target is some(:hump(it) | :landmark(it)) { it } else { none }
pub live is_over_a_control = @is_building or @target is some(:hump(_))

pub fn this_frame() -> Frame {
  Frame {
    wood: game.wood,
    progress: game.progress,
    clock: game.clock,
    offering: game.offering,
    studied: @studied,
    named: @named,
    is_calm: Window.matches_media("(prefers-reduced-motion: reduce)"),
    cursor: if @is_moved_by_keys { @position } else { none },
    planned_cairn: if @is_building { spot_under(@position else first_position) } else { none },
  }
}

pub fn move_to(point: Point?) {
  @position = point
  @is_moved_by_keys = false
}

// The arrow keys stand in for the pointer, and Enter for a click.
pub fn press(event: KeyEvent) {
  here = @position else first_position
  match event.key {
    "ArrowLeft" => nudge(here - at(key_step, 0))
    "ArrowRight" => nudge(here + at(key_step, 0))
    "ArrowUp" => nudge(here - at(0, key_step))
    "ArrowDown" => nudge(here + at(0, key_step))
    // The key that pressed Build a cairn may still be down.
    "Enter" | " " => if not event.repeat { act_at(here) }
    "Escape" => @is_building = false
    else => return
  }

  event.prevent_default()
}

fn nudge(to: Point) {
  @position = at(to.x.clamp(0, stage.width), to.y.clamp(0, stage.height))
  @is_moved_by_keys = true
}

pub fn toggle_building() {
  @is_building = not @is_building
  if @is_building { Window.focus("glade") }
}

pub fn study(memory: Memory?) { @chosen = memory }

// A finger clicks without having pointed first.
pub fn click(point: Point) {
  move_to(point)
  act_at(point)
}

fn act_at(point: Point) {
  if @is_building {
    game.build_cairn(spot_under(point) else return)
  } else if jay.of(this_frame()) is some(bird)
      and (bird.feet - at(0, 20) - point).length() < jay_reach {
    game.whistle()
  } else if @target is some(:hump(hump)) {
    game.sweep(hump.id)
  }
}
