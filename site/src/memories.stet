// The list of what she remembers.
import ./art/clues
import ./controls { FoodIcon }
import ./game
import ./pointer
import ./rules/memory { Clue, Memory }
import ./rules/spot { hops }
import ./rules/winter

pub view Memories() {
  if game.wood.memories.is_empty() {
    <p class="nothing-yet">
      if game.wood.month.season == :autumn {
        "When she buries a nut, she counts the hops to the three nearest stones or trunks. "
        "That’s all that she’ll have to go on when the snow comes."
      } else {
        "She has no nuts left to remember."
      }
    </p>
  }
  <ol class="memories" tabindex="-1">
    for i, memory in game.wood.memories key memory {
      <Remembered memory={memory} is_due={i < winter.memories_due(game.wood)}/>
    }
  </ol>
}

view Remembered(memory: Memory, is_due: Bool) {
  var is_hovered = false
  var is_focused = false

  task show_rings {
    run while @is_hovered or @is_focused

    await pointer.study(memory)
  }

  // A click gives the row the focus too, which mustn't keep its rings once the mouse has gone.
  fn leave() {
    @is_hovered = false
    @is_focused = false
  }

  <li
    tabindex="0"
    aria-label={memory.kind.label}
    class.due={is_due}
    on.pointerenter={@is_hovered = true}
    on.pointerleave={leave()}
    on.focus={@is_focused = true}
    on.blur={@is_focused = false}
  >
    <div class="nut">
      <FoodIcon food={:nut(memory.kind)}/>
      if is_due { <small>"today"</small> }
    </div>
    <ul>
      for i, clue in memory.clues key i {
        <ClueLine clue={clue} color={clues.colors[i]} is_due={is_due}/>
      }
    </ul>
  </li>
}

view ClueLine(clue: Clue, color: Literal, is_due: Bool) {
  landmark = game.wood.glade.find(clue.landmark) else return
  is_hidden = game.wood.glade.hides(landmark)
  has_fallen = landmark.form is :log(_, _)

  <li class.spoiled={is_hidden or has_fallen}>
    <i style.background-color={color}></i>
    <span>"{hops(clue.distance()).with_noun("hop", "hops")} from {landmark.name}"</span>
    if is_due and winter.can_brush(game.wood, landmark) {
      <button class="link" aria-label="Brush {landmark.name}" on.click={game.brush(landmark.id)}>
        "Brush"
      </button>
    } else if is_hidden or has_fallen {
      <small>
        if is_hidden { "snow" } else { "fallen" }
      </small>
    }
  </li>
}
