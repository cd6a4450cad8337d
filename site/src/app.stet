import icons { Icon }
import widgets/tooltips
import ./almanac { Calendar, Ledger }
import ./controls { Controls }
import ./family { Family }
import ./game
import ./notebook { Notebook }
import ./picture { Picture }
import ./pointer
import ./words

view Page() {
  var shows_family = false

  <main>
    <header>
      <h1>"The Squirrel’s Pantry"</h1>
      <Calendar/>
      <nav>
        <button class="ghost" on.click={@shows_family = true}>
          <Icon name={icons.trees}/>"Family"
        </button>
      </nav>
    </header>
    <div class="window">
      <Picture/>
      <div class="narration" class.urgent={game.wood.is_spied_on()}>
        <p class="news" role="status">{words.news(game.wood)}</p>
        <p class="hint">
          if pointer.is_building {
            "Click on open ground, or use the arrow keys and Enter."
          } else {
            {words.hint(game.wood)}
          }
        </p>
      </div>
      <Controls/>
    </div>
    <aside>
      <Ledger/>
      <Notebook/>
    </aside>
    if @shows_family { <Family on.close={@shows_family = false}/> }
    <tooltips.Tooltips/>
  </main>
}
