// The stage is two canvases, one over the other. The fur is slow to paint, so it has the lower one
// to itself, which is only painted when it changes.
import browser
import ../paint/badges { paint_badges }
import ../paint/face { paint_stool }
import ../paint/fur { paint_fur }
import ../paint/shapes { Pen, begin_picture, stage_reach }
import ../rules/coat { Coat }
import ../rules/sphere { Patch }
import ../rules/staging { icon_at }
import ../rules/viewpoint { Point, Viewpoint }
import ../state/ball
import ../state/game
import ../state/hairdo
import ../state/pointer
import ./props { paint_numbers, paint_props, paint_rings, paint_tint }

pub view Stage() {
  <div
    class="stage"
    role="img"
    aria-label="A furry ball to comb"
    aria-describedby={if game.has_tint { "tint-key" } else { none }}
    on.pointerdown={pointer.press(event)}
    on.pointermove={pointer.move(event, pointer.buttons_of(event))}
    on.pointerup={if pointer.lift(event) is some(tapped) { face_camera_at(tapped) }}
    on.pointercancel={pointer.cancel(event)}
    on.pointerleave={pointer.leave(event)}
    on.wheel={pointer.scroll(event)}
    on.contextmenu={event.prevent_default()}
  >
    <canvas id="fur" on.mount={await follow_ball(element, paint_coat)}></canvas>
    <canvas id="props" on.mount={await animate_props(element)}></canvas>
    if game.has_tint {
      <p id="tint-key">"No camera sees the " <mark>"tinted"</mark> " fur."</p>
    }
  </div>
}

fn face_camera_at(tapped: Point) {
  index = icon_at(tapped, game.patches, ball.viewpoint) else return
  ball.bring_round(game.patches[index].center)
}

pub view Mirror() {
  <figure class="mirror">
    <canvas
      id="mirror"
      role="img"
      aria-label="The far side of the ball"
      on.mount={await follow_ball(element, paint_mirror, rest: 40ms)}
    ></canvas>
    <figcaption>"Meanwhile, round the back"</figcaption>
  </figure>
}

// Paints a canvas in each frame in which the ball, its patches or the canvas's size has changed. A
// `rest` after each painting makes it skip frames.
fn follow_ball(canvas: HTMLCanvasElement, paint: fn(Pen), rest: Duration? = none) {
  pen = canvas.get_context("2d") else return
  var painted: (Coat, Viewpoint, List<Patch>)? = none
  loop {
    if fit_to_screen(canvas) or painted != some((hairdo.coat, ball.viewpoint, game.patches)) {
      paint(pen)
      painted = (hairdo.coat, ball.viewpoint, game.patches)
      if rest is some(time) { await sleep(time) }
    }

    _ = await Window.next_frame()
  }
}

fn animate_props(canvas: HTMLCanvasElement) {
  pen = canvas.get_context("2d") else return
  var seconds = 0.0
  loop {
    fit_to_screen(canvas)
    paint_props(pen, seconds)
    seconds = (await Window.next_frame()) / 1000.0
  }
}

// Gives a square canvas a pixel for each of the screen's, and returns true if that wiped it.
fn fit_to_screen(canvas: HTMLCanvasElement) -> ignorable Bool {
  pixels = (F64(canvas.client_width) * window.device_pixel_ratio).to_int_clamped(1, 1600)
  if canvas.width == pixels and canvas.height == pixels { return false }
  canvas.width = pixels
  canvas.height = pixels
  true
}

fn paint_coat(pen: Pen) {
  begin_picture(pen, stage_reach)
  paint_stool(pen)
  paint_fur(pen, hairdo.coat, ball.viewpoint)
}

fn paint_mirror(pen: Pen) {
  begin_picture(pen, 1.25)
  behind = ball.viewpoint.mirrored()
  paint_fur(pen, hairdo.coat, behind, layers: [:distant])
  paint_tint(pen, behind)
  paint_rings(pen, behind, weight: 2.0)
  paint_numbers(pen, behind, radius: 0.15)
  paint_badges(pen, hairdo.coat, behind, radius: 0.11)
}
