// The buttons under the picture.
import browser
import icons { Icon }
import ./art/foods
import ./art/pen { Pen }
import ./art/stage { at }
import ./game
import ./rules/food { Food }

const pocket: List<Food> = [:nut(:acorn), :nut(:hazelnut), :nut(:pine_nut), :mushroom]

pub view Controls() {
  <div class="controls">
    if game.wood.awaits_player(:autumn) {
      <Pocket/>
      <button class="primary main" on.click={game.step_back()}>"Step back"</button>
    }
  </div>
}

view Pocket() {
  <div class="pocket" role="group" aria-label="Your pocket">
    for food in pocket key food.label() {
      <button
        class="food"
        aria-label="Leave {food.label()}"
        disabled={not game.can_offer(food)}
        on.click={game.offer(food)}
      >
        <FoodIcon food={food}/>
        <span>{food.label()}</span>
        count = game.offering.count(it => it == food)
        if count > 0 { <b>"{count}"</b> }
      </button>
    }
    <button
      class="ghost icon"
      aria-label="Take one back"
      disabled={game.offering.is_empty()}
      on.click={game.take_back()}
    >
      <Icon name={icons.undo_2}/>
    </button>
  </div>
}

pub view FoodIcon(food: Food) {
  <canvas
    key={food}
    class="food-icon"
    width="72"
    height="72"
    aria-hidden="true"
    on.mount={paint_icon(element, food)}
  ></canvas>
}

fn paint_icon(canvas: HTMLCanvasElement, food: Food) {
  pen = Pen { context: canvas.get_context("2d") else return }
  pen.place(at(36, 36), scale: 3.1, () => foods.draw(pen, food))
}
