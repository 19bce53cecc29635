// What the mouse and fingers do on the stage.
import vectors { vec2 }
import ../paint/shapes { stage_reach }
import ../rules/viewpoint { Point }
import ./ball

pub fn press(event: PointerEvent) { ball.press_comb(point_of(event)) }

pub fn move(event: PointerEvent) { ball.move_comb(point_of(event)) }

pub fn lift() { ball.lift_comb() }

fn point_of(event: PointerEvent) -> Point {
  vec2(2.0 * event.x / event.width - 1.0, 1.0 - 2.0 * event.y / event.height) * stage_reach
}
