// Paints everything on the stage that's in front of the fur, from the state of the game.
import browser
import vectors { vec2 }
import ../paint/badges { paint_badges }
import ../paint/cameras { paint_camera, paint_flash, paint_patch, paint_tag, verdict_color }
import ../paint/comb { paint_catch, paint_comb }
import ../paint/face { Mood, paint_face }
import ../paint/puffs { paint_puff }
import ../paint/shapes { Pen, begin_picture, stage_reach }
import ../paint/wind { paint_gust }
import ../rules/photo { rate }
import ../rules/shoot { Camera }
import ../state/ball
import ../state/game
import ../state/hairdo

pub fn paint_props(pen: Pen, seconds: F64) {
  begin_picture(pen, stage_reach)
  is_blinking = seconds.floor_mod(4.5) > 4.35
  paint_face(pen, mood(), gaze: ball.comb_point else vec2(0.0, -1.0), is_blinking: is_blinking)

  // The most urgent camera is painted last, so that nothing hides it.
  for camera in game.cameras.reversed() { paint_waiting(pen, camera) }
  for gust in ball.gusts { paint_gust(pen, gust, ball.viewpoint) }
  paint_grooming(pen)
  if Window.matches_media("(prefers-reduced-motion: reduce)") { return }
  for flash in game.flashes {
    paint_flash(pen, flash.patch, ball.viewpoint, min(2.5 * flash.age, 1.0))
  }
}

fn mood() -> Mood {
  if game.flashes.any(flash => flash.verdict == :disaster) { return :aghast }
  if not game.flashes.is_empty() or not ball.puffs.is_empty() { return :pleased }
  next = game.cameras.first() else return :poised
  is_spoiled = not hairdo.coat.cowlicks_in(next.patch).is_empty()
  if is_spoiled and game.is_urgent(next) { :worried } else { :poised }
}

fn paint_waiting(pen: Pen, camera: Camera) {
  verdict = rate(hairdo.coat, camera.patch).verdict
  color = verdict_color(verdict)
  time_left = game.time_left(camera)
  tag = "{verdict.star_row()} {time_left.ceil().to_fixed(0)}s"
  paint_patch(pen, camera.patch, ball.viewpoint, color)
  paint_camera(pen, camera, ball.viewpoint, color, time_left)
  paint_tag(pen, camera.patch, ball.viewpoint, color, tag)
}

fn paint_grooming(pen: Pen) {
  for puff in ball.puffs {
    paint_puff(pen, ball.viewpoint.see(puff.place).xy(), puff.age)
  }

  if ball.caught() is some(cowlick) { paint_catch(pen, ball.viewpoint.see(cowlick.place()).xy()) }
  paint_badges(pen, hairdo.coat, ball.viewpoint, radius: 0.046)
  if ball.comb_point is some(point) {
    paint_comb(pen, ball.viewpoint, point, ball.comb_heading, is_down: ball.stroke is not none)
  }
}
