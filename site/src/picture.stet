// The canvas.
import browser
import ./art/getaway { Getaway }
import ./art/pen { Pen }
import ./art/scene
import ./art/scenery { Scenery }
import ./art/stage { at }
import ./game
import ./pointer

pub view Picture() {
  <canvas
    id="glade"
    width="1000"
    height="620"
    role="button"
    tabindex="0"
    aria-label="The glade. Point with the arrow keys, and click with Enter."
    class.pointing={pointer.is_over_a_control}
    on.pointermove={pointer.hover(event)}
    on.pointerleave={pointer.stop_hovering()}
    on.keydown={pointer.press(event)}
    on.blur={pointer.leave_picture()}
    on.click={pointer.click(event)}
    on.mount={await animate(element)}
  ></canvas>
}

fn animate(canvas: HTMLCanvasElement) {
  pen = Pen { context: canvas.get_context("2d") else return }
  var scenery = Scenery(game.wood.month), getaway = Getaway.no_jay
  var now = 0.0, last_frame = 0.0
  loop {
    frame = pointer.this_frame()
    scenery.refresh(frame.wood.month, pen)
    getaway.follow(frame, (now - last_frame) / 1000.0)
    pen.place(at(0, 0), scale: fit(canvas), () => scene.draw(pen, edit scenery, frame, getaway))
    last_frame = now
    now = await Window.next_frame()
  }
}

// Gives the canvas a pixel for each of the screen's, and returns how many make one of the stage's.
fn fit(canvas: HTMLCanvasElement) -> F64 {
  pixels = (F64(canvas.client_width) * window.device_pixel_ratio).to_int_clamped(200, 2400)
  scale = F64(pixels) / stage.width
  if canvas.width != pixels {
    canvas.width = pixels
    canvas.height = (stage.height * scale).to_int_clamped()
  }

  scale
}
