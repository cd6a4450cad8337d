// What the player is pointing at, and what a click in the picture does.
import page
import ./art/frame { Frame }
import ./art/stage { Point, at, spot_under }
import ./game
import ./rules/memory { Memory }
import ./rules/wood { Wood }
import ./targets { Target }

const key_step = 20.0
const first_position = at(400, 460)

// The player points at a row in the list of memories, or into the picture with the arrow keys or a
// pointer, which is the mouse or a finger.
type Aim = row(Memory) | keys(Point) | pointer(Point)

// Wherever they're still pointing, with the latest last. At most one is in the picture.
var aims: List<Aim> = []

// The latest aim wins, unless there's nothing where it points.
pub live target: Target? = @aims.filter_map(aim => aim.target_in(game.wood)).last()

live position: Point? = @aims.filter_map(aim => aim.point()).first()

// Where in the window the mouse is, while it's over the picture. Only scrolling needs this.
var mouse: Point? = none

// Whether the next click builds a cairn.
pub var is_building = false
pub live has_stones = game.wood.awaits_player(:autumn) and not game.wood.glade.has_cairn()
pub live is_over_a_control = @is_building or @target is some(:hump(_))

fn Aim.target_in(self, wood: Wood) -> Target? {
  match self {
    :row(memory) => :memory(memory)
    :keys(point) | :pointer(point) => targets.find(wood, point)
  }
}

fn Aim.point(self) -> Point? {
  if self is :keys(point) | :pointer(point) { point } else { none }
}

pub fn this_frame() -> Frame {
  Frame {
    wood: game.wood,
    progress: game.progress,
    clock: game.clock,
    offering: game.offering,
    target: @target,
    is_calm: Window.matches_media("(prefers-reduced-motion: reduce)"),
    cursor: if @aims.any(aim => aim is :keys(_)) { @position } else { none },
    planned_cairn: if @is_building { spot_under(@position else first_position) } else { none },
  }
}

// Points at a memory until the caller's task is stopped. So a row that's removed, and hears neither
// the mouse nor the focus leave, can't leave its rings behind.
pub fn study(memory: Memory) {
  // The player has turned to the list, so its other rows count as later than the picture too.
  @aims.sort_by(aim => aim is :row(_))
  row = Aim.row(memory)
  @aims.push(row)
  on_exit(() => @aims.retain(aim => aim != row))
  await until false
}

fn point_into_picture(aim: Aim) {
  leave_picture()
  @aims.push(aim)
}

pub fn leave_picture() { @aims.retain(aim => aim is :row(_)) }

pub fn hover(event: PointerEvent) {
  @mouse = at(event.client_x, event.client_y)
  point_into_picture(:pointer(on_stage(event)))
}

pub fn stop_hovering() {
  @mouse = none
  leave_picture()
}

fn on_stage(event: PointerEvent) -> Point { at(event.x, event.y) * (stage.width / event.width) }

// The picture moves and the mouse doesn't, so its aim changes without becoming the latest.
task follow_scrolling {
  loop {
    await Window.wait_for(["scroll", "resize"])
    if @mouse is some(mouse)
        and @aims.find_where(aim => aim is :pointer(_)) is some(i)
        and page.rect("#glade") is some(box) {
      @aims[i] = :pointer((mouse - at(box.x, box.y)) * (stage.width / box.width))
    }
  }
}

// The arrow keys stand in for the pointer, and Enter for a click.
pub fn press(event: KeyEvent) {
  here = @position else first_position
  match event.key {
    "ArrowLeft" => nudge(here - at(key_step, 0))
    "ArrowRight" => nudge(here + at(key_step, 0))
    "ArrowUp" => nudge(here - at(0, key_step))
    "ArrowDown" => nudge(here + at(0, key_step))
    // The key that pressed Build a cairn may still be down.
    "Enter" | " " => if not event.repeat { act_at(here) }
    "Escape" => @is_building = false
    else => return
  }

  event.prevent_default()
}

fn nudge(to: Point) {
  point_into_picture(:keys(at(to.x.clamp(0, stage.width), to.y.clamp(0, stage.height))))
}

// A finger clicks without having pointed first.
pub fn click(event: PointerEvent) {
  point_into_picture(:pointer(on_stage(event)))
  act_at(on_stage(event))
}

fn act_at(point: Point) {
  if @is_building {
    game.build_cairn(spot_under(point) else return)
  } else if targets.is_on_jay(this_frame(), point) {
    game.whistle()
  } else if @target is some(:hump(hump)) {
    game.brush(hump.id)
  }
}

pub fn toggle_building() {
  @is_building = not @is_building
  if @is_building { Window.focus("glade") }
}

task stop_building {
  run while not @has_stones

  @is_building = false
}
