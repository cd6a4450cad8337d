import ./controls { Controls }
import ./picture { Picture }

view Page() {
  <main>
    <header><h1>"The Squirrel’s Pantry"</h1></header>
    <section class="window" aria-label="The glade">
      <Picture/>
      <Controls/>
    </section>
  </main>
}
