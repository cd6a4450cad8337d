// The buttons that play the game.
import browser
import icons { Icon }
import ./art/foods
import ./art/pen { Pen }
import ./art/stage { at }
import ./game
import ./pointer
import ./rules/food { Food }

const pocket: List<Food> = [:nut(:acorn), :nut(:hazelnut), :nut(:pine_nut), :mushroom]

// What the main button does. It's always the same button, so that it keeps the keyboard's focus.
type Cue = step_back | leave_nothing | whistle | watch | come_back | wait

live cue: Cue = match (game.wood.move.activity, game.wood.month.season) {
  (:resting, _) => :come_back
  (:settling, _) => :wait
  (:waiting, :autumn) => if game.offering.is_empty() { :leave_nothing } else { :step_back }
  (:waiting, _) => :watch
  (_, :autumn) => :whistle
  else => :wait
}

live is_cue_ready = if @cue == :whistle { game.wood.is_spied_on() } else { @cue != :wait }

live cue_label: Text = match @cue {
  :step_back => "Step back"
  :leave_nothing => "Leave nothing"
  :whistle => "Whistle"
  :watch => "Watch her search"
  :come_back => "Come back in {game.wood.month.next().label}"
  :wait => "Watching…"
}

fn follow_cue() {
  if not @is_cue_ready { return }
  match @cue {
    :step_back | :leave_nothing => game.step_back()
    :whistle => game.whistle()
    :watch => game.watch()
    :come_back => game.come_back()
    :wait => {}
  }
}

pub view Controls() {
  <div class="controls">
    if game.wood.awaits_player(:autumn) { <Pocket/> }
    if pointer.has_stones {
      <button
        aria-pressed={pointer.is_building}
        data-tip="A landmark that no snow can hide. You have stones for one a year."
        on.click={pointer.toggle_building()}
      >
        <Icon name={icons.mountain}/>"Build a cairn"
      </button>
    }
    if game.is_busy { <Playback/> }
    <div class="calls">
      <button class="clap" aria-disabled={not game.can_clap} on.click={game.clap()}>"Clap"</button>
      <button
        class="main"
        class.primary={@is_cue_ready and @cue != :leave_nothing}
        aria-disabled={not @is_cue_ready}
        on.click={follow_cue()}
      >
        {@cue_label}
      </button>
    </div>
  </div>
}

view Playback() {
  <button aria-pressed={game.is_paused} on.click={game.toggle_pause()}>
    <Icon name={icons.pause}/>"Pause"
  </button>
  <button aria-pressed={game.is_hurrying} on.click={game.toggle_hurry()}>
    <Icon name={icons.fast_forward}/>"Hurry"
  </button>
  <button on.click={game.skip_ahead()}><Icon name={icons.skip_forward}/>"Skip ahead"</button>
}

table tip(food: Food) -> Str {
  :nut(:acorn)    => "Grows into an oak. Jays can’t resist them."
  :nut(:hazelnut) => "Grows into a hazel. She likes to bury them near the stump."
  :nut(:pine_nut) => "Grows into a pine. She carries them far, and jays seldom follow."
  :mushroom       => "A sure meal if it dries by winter. Late ones need the highest twigs."
}

view Pocket() {
  <div class="pocket" role="group" aria-label="Your pocket">
    for food in pocket key food.label() {
      <button
        class="food"
        data-tip={tip(food)}
        aria-label="Leave {food.label()}"
        disabled={not game.can_offer(food)}
        on.click={game.offer(food)}
      >
        <FoodIcon food={food}/>
        <span>{food.label()}</span>
        count = game.offering.count(it => it == food)
        if count > 0 { <b>"{count}"</b> }
      </button>
    }
    <button
      class="ghost icon"
      aria-label="Take one back"
      disabled={game.offering.is_empty()}
      on.click={game.take_back()}
    >
      <Icon name={icons.undo_2}/>
    </button>
  </div>
}

pub view FoodIcon(food: Food) {
  <canvas
    key={food}
    class="food-icon"
    width="72"
    height="72"
    aria-hidden="true"
    on.mount={await keep_painted(element, food)}
  ></canvas>
}

fn keep_painted(canvas: HTMLCanvasElement, food: Food) {
  pen = Pen { context: canvas.get_context("2d") else return }
  loop {
    pen.place(at(36, 36), scale: 3.1, () => foods.draw(pen, food))
    pen.mark_painted()
    while not pen.needs_paint() { _ = await Window.next_frame() }
  }
}
