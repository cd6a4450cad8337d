import browser
import ./art/pen { Pen }
import ./art/scene
import ./art/scenery { Scenery }
import ./rules/wood { Wood }

var game = Wood(Random.below(1_000_000))

fn animate(canvas: HTMLCanvasElement) {
  pen = Pen { context: canvas.get_context("2d") else return }
  var scenery = Scenery(@game.month)
  loop {
    now = await Window.next_frame()
    scene.draw(pen, edit scenery, @game, now / 1000.0)
  }
}

view Page() {
  <main>
    <h1>"The Squirrel’s Pantry"</h1>
    <canvas
      width="1000"
      height="620"
      role="img"
      aria-label="The glade"
      on.mount={await animate(element)}
    ></canvas>
  </main>
}
