import icons { Icon }
import widgets/dialog
import widgets/shortcuts
import widgets/tooltips
import ./almanac { Calendar, Ledger }
import ./controls { Controls }
import ./family { Family }
import ./forest_record { Forest, Plaque }
import ./game
import ./help { Help }
import ./notebook { Notebook }
import ./picture { Picture }
import ./pointer
import ./words

// A forest is thrown away only after the player has said so.
claim before game.start_new_wood() { dialog.confirm returned true }

// Every other change to the saved wood is checked against the one that was shown.
claim never uses Storage.set except [game.act, game.start_new_wood]

type Reading = family | forest | help

var reading: Reading? = none
var keys = shortcuts.Listener()

// The wood waits while a dialog is open, so that no jay strikes behind it.
fn read(what: Reading?) {
  @reading = what
  game.hold(what is not none)
}

fn press(event: KeyEvent) {
  if @keys.press(event, help.commands) is some(shortcut) { help.run(shortcut, event.repeat) }
}

view Page() {
  <main on.keydown={press(event)}>
    <header>
      <h1>"The Squirrel’s Pantry"</h1>
      <Calendar/>
      <nav>
        <button class="ghost" on.click={read(:family)}>
          <Icon name={icons.squirrel}/>"Family"
        </button>
        <button class="ghost" on.click={read(:forest)}><Icon name={icons.trees}/>"Forest"</button>
        <button class="ghost" on.click={read(:help)}><Icon name={icons.book_open}/>"Guide"</button>
      </nav>
    </header>
    if game.is_save_unreadable {
      <p class="alert warning" role="alert">
        "Your saved wood can’t be read, so this is a new one. If you play on, the old save will be "
        "set aside in this browser."
      </p>
    }
    <div class="window">
      <Picture/>
      <Plaque/>
      <Narration/>
      <Controls/>
    </div>
    <aside>
      <Ledger/>
      <Notebook/>
    </aside>
    if @reading == :family { <Family on.close={read(none)}/> }
    if @reading == :forest { <Forest on.close={read(none)}/> }
    if @reading == :help { <Help on.close={read(none)}/> }
    <dialog.ConfirmDialog/>
    <tooltips.Tooltips/>
  </main>
}

view Narration() {
  <div class="narration" class.urgent={game.wood.is_spied_on()}>
    <p class="news" role="status">{words.news(game.wood)}</p>
    <p class="hint">
      if pointer.is_building {
        "Click on open ground, or use the arrow keys and Enter."
      } else {
        {words.hint(game.wood)}
      }
    </p>
    if game.wood.awaits_player(:autumn) { <p class="forecast">{words.forecast(game.wood)}</p> }
  </div>
}
