// What the mouse and fingers do on the stage. One that's put down on the ball combs it, and any
// other drag turns it.
import browser
import vectors { vec2 }
import extra/gestures { Motion, Pointers }
import ../paint/shapes { point_at_pixel, stage_reach }
import ../rules/viewpoint { Point }
import ./ball
import ./hairdo

// A drag that's as long as the ball's radius turns it by this much. So the fur in front moves half
// as far again as the pointer does.
const radians_per_radius = 1.5

var pointers = Pointers()
var is_turning = false

pub fn press(event: PointerEvent) {
  claim hairdo.coat == old hairdo.coat

  // Any button but the main one starts a turn, even on the ball.
  claim if event.button != 0 { @is_turning and ball.stroke is none }

  @pointers.press(event)
  is_alone = @pointers.count() == 1 and not is_other_button(event)
  @is_turning = not (is_alone and ball.press_comb(point_of(event), :pointer(event.id)))
  if @is_turning { ball.put_comb_away() }
}

// Only the main button combs, and a browser has two ways to say that it's another. A press gives
// the number of the button that made it, and the main one's is 0.
fn is_other_button(event: PointerEvent) -> Bool { event.button != 0 }

// A move gives the sum of those that are down, where the main one is 1, the right 2 and the
// middle 4.
fn has_other_button(buttons: Int) -> Bool { buttons > 1 }

pub fn buttons_of(event: PointerEvent) -> Int {
  browser.event_of(event.handle)?.as<browser.MouseEvent>()?.buttons else 0
}

pub fn move(event: PointerEvent, buttons: Int) {
  claim if old ball.stroke is none { hairdo.coat == old hairdo.coat and ball.stroke is none }

  // With any button but the main one down, the mouse combs nothing, and its stroke is over.
  claim if buttons > 1 { hairdo.coat == old hairdo.coat }
  claim if buttons > 1 and old ball.holder == :pointer(event.id) { ball.stroke is none }

  // Once a turn has started, each motion turns the ball, unless something else has the comb down.
  claim if old @is_turning {
    after Pointers.move(_, _) returned some(_) {
      ball.turn called or is_another_combing returned true
    }
  }

  motion = @pointers.move(event)
  if is_another_combing(event) { return }

  // A browser reports a mouse's second button as a move, and not as a press.
  if has_other_button(buttons) {
    ball.put_comb_away()
    if @pointers.count() > 0 { @is_turning = true }
  }

  if not @is_turning {
    ball.move_comb(point_of(event))
  } else if motion is some(drag) {
    turn(drag, event.width)
  }
}

fn is_another_combing(event: PointerEvent) -> Bool { ball.is_another_combing(:pointer(event.id)) }

// If this ends a tap on the backdrop, it returns where that was.
pub fn lift(event: PointerEvent) -> Point? {
  claim hairdo.coat == old hairdo.coat

  // It ends its own stroke, and no other.
  claim if old ball.holder != :pointer(event.id) {
    identical(ball.stroke, old ball.stroke)
  } else {
    ball.stroke is none
  }

  is_backdrop_tap = @pointers.lift(event) and @is_turning
  if not is_another_combing(event) { ball.lift_comb() }
  if @pointers.count() == 0 { @is_turning = false }
  if is_backdrop_tap { point_of(event) } else { none }
}

pub fn cancel(event: PointerEvent) {
  claim hairdo.coat == old hairdo.coat

  @pointers.cancel(event)
  if @pointers.count() == 0 { @is_turning = false }
  leave(event)
}

pub fn leave(event: PointerEvent) {
  claim hairdo.coat == old hairdo.coat

  if not is_another_combing(event) { ball.put_comb_away() }
}

pub fn release_all() {
  @pointers = Pointers()
  @is_turning = false
  ball.put_comb_away()
}

pub fn scroll(event: PointerEvent) {
  if event.ctrl or event.meta { return }
  event.prevent_default()
  turn(gestures.wheel(event), event.width)
}

fn turn(motion: Motion, stage_width: F64) {
  radians_across_stage = radians_per_radius * 2.0 * stage_reach
  ball.turn(vec2(motion.dx, -motion.dy) * (radians_across_stage / stage_width))
}

fn point_of(event: PointerEvent) -> Point {
  point_at_pixel(event.x, event.y, event.width, event.height)
}
