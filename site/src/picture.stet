// The canvas.
import browser
import ./art/pen { Pen }
import ./art/scene
import ./art/scenery { Scenery }
import ./art/stage { Point }
import ./game
import ./pointer

pub view Picture() {
  <canvas
    id="glade"
    width="1000"
    height="620"
    role="img"
    aria-label="The glade"
    on.click={pointer.click(on_stage(event))}
    on.mount={await animate(element)}
  ></canvas>
}

fn on_stage(event: PointerEvent) -> Point {
  stage.at(event.x, event.y) * (stage.width / event.width)
}

fn animate(canvas: HTMLCanvasElement) {
  pen = Pen { context: canvas.get_context("2d") else return }
  var scenery = Scenery(game.wood.month)
  loop {
    scale = fit(canvas)
    frame = pointer.this_frame()

    pen.place(stage.at(0, 0), scale: scale, () => scene.draw(pen, edit scenery, frame))
    _ = await Window.next_frame()
  }
}

// Gives the canvas a pixel for each of the screen's, and returns how many make one of the stage's.
fn fit(canvas: HTMLCanvasElement) -> F64 {
  pixels = (F64(canvas.client_width) * window.device_pixel_ratio).to_int_clamped(200, 2400)
  scale = F64(pixels) / stage.width
  if canvas.width != pixels {
    canvas.width = pixels
    canvas.height = (stage.height * scale).to_int_clamped()
  }

  scale
}
