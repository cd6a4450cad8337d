// The game that's being played, and the clock that moves it along.
import storage
import ./pace
import ./rules/autumn
import ./rules/food { Food }
import ./rules/saves
import ./rules/spot { Spot }
import ./rules/winter
import ./rules/wood { Wood }
import ./rules/year

const hurried_speed = 3.0
const seeds = 1_000_000

var first_seed = Random.below(seeds)

live saved = storage.slot(
  "wood",
  Wood(@first_seed),
  from_text: saves.load,
  on.outside_change: start_activity(),
)

pub live wood = @saved.value
pub live is_save_unreadable = @saved.is_unreadable

// What's been set out on the stump. It joins the ledger once the player leaves it there.
pub var offering: List<Food> = []

pub var is_paused = false
pub var is_hurrying = false
var is_held = false

// Seconds since the squirrel began her activity, and since the page opened.
var elapsed = 0.0
pub var clock = 0.0

// A jay draws her activity out. This keeps it as long after a clap, so that she doesn't bolt.
var seconds_before_clap: F64? = none

pub live is_busy = year.is_busy(@wood)
pub live can_clap = autumn.can_clap(@wood)
pub live progress = min(@elapsed / (@seconds_before_clap else pace.seconds(@wood)), 1.0)

// Another window may have moved the wood on before this one has heard. An act is meant for the wood
// that was shown, so then it's dropped, and this window only catches up.
fn act(change: pure fn(edit Wood)) {
  shown = copy @wood
  @saved.change(it => if it == shown { change(edit it) })
}

task keep_time {
  run while not @is_paused and not @is_held

  var last_frame = await Window.next_frame()
  loop {
    now = await Window.next_frame()

    // A hidden tab gets no frames, so a long gap counts as a short one.
    pass(min(now - last_frame, 250.0) / 1000.0)
    last_frame = now
  }
}

fn pass(seconds: F64) {
  @clock += seconds

  // Even in a hurry, the player gets the usual time to whistle.
  @elapsed += if @is_hurrying and not @wood.is_spied_on() {
    seconds * hurried_speed
  } else {
    seconds
  }

  if @is_busy and @progress >= 1.0 {
    act(it => year.advance(edit it))
    start_activity()
  }
}

fn start_activity() {
  @elapsed = 0.0
  @seconds_before_clap = none
  @offering.clear()
  if not @is_busy { @is_paused = false }
}

pub fn toggle_pause() { @is_paused = @is_busy and not @is_paused }

// Stops the clock without touching the player's own Pause.
pub fn hold(is_on: Bool) { @is_held = is_on }

pub fn toggle_hurry() { @is_hurrying = not @is_hurrying }

pub fn skip_ahead() {
  if not @is_busy { return }
  act(it => year.finish_visit(edit it))
  start_activity()
}

pub fn can_offer(food: Food) -> Bool { autumn.can_leave(@wood, @offering + [food]) }

pub fn offer(food: Food) {
  if can_offer(food) { @offering.push(food) }
}

pub fn take_back() { _ = @offering.pop() }

pub fn step_back() {
  foods = copy @offering
  act(it => _ = autumn.leave(edit it, foods))
  start_activity()
}

pub fn build_cairn(spot: Spot) { act(it => _ = autumn.build_cairn(edit it, spot)) }

pub fn whistle() { act(it => autumn.whistle(edit it)) }

pub fn clap() {
  if not @can_clap { return }
  @seconds_before_clap = pace.seconds(@wood)
  act(it => autumn.clap(edit it))
}

pub fn brush(id: Int) { act(it => _ = winter.brush(edit it, id)) }

pub fn watch() {
  act(it => winter.watch(edit it))
  start_activity()
}

pub fn come_back() {
  act(it => year.next_month(edit it))
  start_activity()
}

pub fn start_new_wood() {
  @saved.set(Wood(Random.below(seeds)))
  start_activity()
}
