// How the game works, its keys, and the way to start again.
import widgets/dialog
import widgets/shortcuts { Command }
import ./game
import ./rules/food { Food }

pub type Shortcut = offer(Food) | whistle | clap | pause

pub const commands = [
  Command { id: Shortcut.offer(:nut(:acorn)), label: "Leave an acorn", keys: "1" },
  Command { id: Shortcut.offer(:nut(:hazelnut)), label: "Leave a hazelnut", keys: "2" },
  Command { id: Shortcut.offer(:nut(:pine_nut)), label: "Leave a pine nut", keys: "3" },
  Command { id: Shortcut.offer(:mushroom), label: "Leave a mushroom", keys: "4" },
  Command { id: Shortcut.whistle, label: "Whistle", keys: "w" },
  Command { id: Shortcut.clap, label: "Clap", keys: "c" },
  Command { id: Shortcut.pause, label: "Pause", keys: "p" },
]

pub fn run(shortcut: Shortcut, is_repeat: Bool) {
  match shortcut {
    :offer(food) => game.offer(food)
    :whistle => game.whistle()
    :clap => game.clap()
    :pause => if not is_repeat { game.toggle_pause() }
  }
}

pub view Help(on.close) {
  fn start_again() {
    is_sure = await dialog.confirm(
      "Start a new wood?",
      detail: "This forest and its family will be gone for good.",
      accept: "Start again",
      is_destructive: true,
    )

    if not is_sure { return }
    game.start_new_wood()
    await on.close()
  }

  <dialog.Dialog class="help" aria-label="How it works" on.close={on.close()}>
    <h2 tabindex="-1" autofocus>"How it works"</h2>
    <p class="goal">
      <b class="spring">"Your goal is a wild year, "</b>
      "when you leave no food at all and she still has four kits or more, which takes 11 meals. "
      "Whistles, claps, brushing and cairns are allowed."
    </p>
    <p>
      <b class="autumn">"In autumn, "</b>
      "leave food on the stump. She hangs mushrooms up to dry, and buries each nut where she can "
      "count the hops to three landmarks. If she knows that a jay is watching, she only pretends to "
      "bury it, so whistle when she hasn’t noticed one. Each grown tree offers a nut a year too: "
      "hazels in September, oaks in October and pines in November. When you step back, she and "
      "her brothers and sisters pick one each."
    </p>
    <p class="clapping">
      <b class="autumn">"Once on each autumn visit, "</b>
      "you can clap a jay away, from when it lands until it has dug into the hole. It flies off "
      "with nothing, and she carries on. An unused clap doesn’t keep."
    </p>
    <p>
      <b class="winter">"In winter, "</b>
      "you can see the nuts under the snow, but she can’t. Each distance that she remembers makes a "
      "ring, and she digs where the rings cross. Snow hides the low stones, and a fallen tree puts "
      "its ring in the wrong place. Point at a memory to see its rings."
    </p>
    <p>
      <b class="spring">"In spring, "</b>
      "every nut that she didn’t find becomes a tree, and a landmark for her daughter. Help her, "
      "and she’ll have more kits. Let her forget, and they’ll have more forest."
    </p>
    <shortcuts.Sheet commands={commands}/>
    <footer>
      <button class="ghost" on.click={await start_again()}>"Start a new wood"</button>
      <button class="primary" on.click={on.close()}>"Close"</button>
    </footer>
  </dialog.Dialog>
}
