// The game that's being played, and the clock that moves it along.
import ./pace
import ./rules/autumn
import ./rules/food { Food }
import ./rules/wood { Wood }
import ./rules/year

pub var wood = Wood(Random.below(1_000_000))

// What's been set out on the stump. It joins the ledger once the player leaves it there.
pub var offering: List<Food> = []

// Seconds since the squirrel began her activity, and since the page opened.
var elapsed = 0.0
pub var clock = 0.0

pub live is_busy = year.is_busy(@wood)
pub live progress = min(@elapsed / pace.seconds(@wood), 1.0)

task keep_time {
  var last_frame = await Window.next_frame()
  loop {
    now = await Window.next_frame()

    // A hidden tab gets no frames, so a long gap counts as a short one.
    pass(min(now - last_frame, 250.0) / 1000.0)
    last_frame = now
  }
}

fn pass(seconds: F64) {
  @clock += seconds
  @elapsed += seconds
  if @is_busy and @progress >= 1.0 { step(wood => year.advance(edit wood)) }
}

// Makes a change that starts a new activity.
fn step(change: fn(edit Wood)) {
  change(edit @wood)
  @elapsed = 0.0
}

pub fn can_offer(food: Food) -> Bool { autumn.can_leave(@wood, @offering + [food]) }

pub fn offer(food: Food) {
  if can_offer(food) { @offering.push(food) }
}

pub fn take_back() { _ = @offering.pop() }

pub fn step_back() {
  foods = replace(edit @offering, [])
  step(wood => _ = autumn.leave(edit wood, foods))
}
