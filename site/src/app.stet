import widgets/tooltips
import ./almanac { Calendar, Ledger }
import ./controls { Controls }
import ./game
import ./notebook { Notebook }
import ./picture { Picture }
import ./words

view Page() {
  <main>
    <header>
      <h1>"The Squirrel’s Pantry"</h1>
      <Calendar/>
    </header>
    <div class="window">
      <Picture/>
      <div class="narration" class.urgent={game.wood.is_spied_on()}>
        <p class="news" role="status">{words.news(game.wood)}</p>
        <p class="hint">{words.hint(game.wood)}</p>
      </div>
      <Controls/>
    </div>
    <aside>
      <Ledger/>
      <Notebook/>
    </aside>
    <tooltips.Tooltips/>
  </main>
}
