// The tabs beside the picture.
import widgets/tabs
import ./game
import ./memories { Memories }
import ./story { Story }
import ./words

table Leaf | title: Str {
  memory   | "Her memory"
  notes    | "Field notes"
}

pub view Notebook() {
  var open = Leaf.memory

  // She remembers nothing by April, so the year's story takes that leaf, and opens by itself.
  live outcome = game.wood.outcome()

  task open_story {
    run while @outcome is not none

    @open = :memory
  }

  <section class="notebook panel">
    <tabs.Tabs
      id="notebook"
      aria-label="Notebook"
      items={Leaf.all}
      selected={@open}
      on.select={@open = value}
    >
      view label(leaf) {
        if leaf == :memory and @outcome is not none { "Her year" } else { {leaf.title} }
      }
    </tabs.Tabs>
    <tabs.Panel id="notebook">
      match @open {
        :memory => if @outcome is some(outcome) { <Story outcome={outcome}/> } else { <Memories/> }
        :notes => <Notes/>
      }
    </tabs.Panel>
  </section>
}

// This year's events, with the latest month at the top.
view Notes() {
  <div class="notes">
    for visit in words.diary(game.wood).reversed() key visit.month {
      <h3>{visit.month.label}</h3>
      <ul>
        for i, line in visit.lines key i { <li>{line}</li> }
        if visit.lines.is_empty() { <li>"Nothing has happened yet."</li> }
      </ul>
    }
  </div>
}
