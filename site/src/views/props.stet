// Paints everything on the stage that's in front of the fur, from the state of the game.
import browser
import vectors { vec2 }
import ../paint/badges { paint_badges }
import ../paint/cameras {
  paint_beam, paint_blind_spots, paint_camera, paint_flash, paint_glow, paint_number, paint_patch,
  paint_tag, verdict_color,
}
import ../paint/comb { paint_catch, paint_comb }
import ../paint/face { Mood, paint_face }
import ../paint/puffs { paint_puff }
import ../paint/shapes { Pen, begin_picture, stage_reach }
import ../paint/wind { paint_gust }
import ../rules/staging { place_icons, place_numbers }
import ../rules/viewpoint { Viewpoint }
import ../state/ball
import ../state/game
import ../state/hairdo

pub fn paint_props(pen: Pen, seconds: F64) {
  begin_picture(pen, stage_reach)
  paint_tint(pen, ball.viewpoint)
  is_blinking = seconds.floor_mod(4.5) > 4.35
  paint_face(pen, mood(), gaze: ball.comb_point else vec2(0.0, -1.0), is_blinking: is_blinking)

  // Rings and badges come after the face and the bow tie, so that those can't hide them.
  paint_waiting(pen)
  for gust in ball.gusts { paint_gust(pen, gust, ball.viewpoint) }
  paint_grooming(pen)
  if Window.matches_media("(prefers-reduced-motion: reduce)") { return }
  for flash in game.flashes {
    paint_flash(pen, flash.patch, ball.viewpoint, min(2.5 * flash.age, 1.0))
  }
}

fn mood() -> Mood {
  if game.flashes.any(flash => flash.verdict == :disaster) { return :aghast }
  if not game.flashes.is_empty() or not ball.puffs.is_empty() { return :pleased }
  next = game.cameras.first() else return :poised
  is_spoiled = not hairdo.coat.cowlicks_in(next.patch).is_empty()
  if is_spoiled and game.is_urgent(next) { :worried } else { :poised }
}

// Each kind of thing is painted for all the cameras before the next, so that no beam pales a ring.
fn paint_waiting(pen: Pen) {
  icons = place_icons(game.patches, ball.viewpoint)
  for i, patch in game.patches {
    paint_glow(pen, patch, ball.viewpoint)
    if icons[i] is some(point) { paint_beam(pen, point, patch, ball.viewpoint) }
  }

  paint_rings(pen, ball.viewpoint, weight: 1.0)
  for i, camera in reverse game.cameras {
    verdict = game.forecasts[i].verdict
    color = verdict_color(verdict)
    time_left = game.time_left(camera)
    if icons[i] is some(point) {
      paint_camera(pen, camera, point, ball.viewpoint, color, time_left)
    }

    // A scrum has just one countdown, and its tags would cover each other's rings.
    if game.is_scrum { continue }
    tag = "{verdict.star_row()} {time_left.ceil().to_fixed(0)}s"
    paint_tag(pen, camera.patch, ball.viewpoint, color, tag)
  }

  paint_numbers(pen, ball.viewpoint, radius: 0.075)
}

pub fn paint_tint(pen: Pen, viewpoint: Viewpoint) {
  if game.has_tint { paint_blind_spots(pen, game.patches, viewpoint) }
}

// The most urgent camera's is painted last, so that nothing hides it.
pub fn paint_rings(pen: Pen, viewpoint: Viewpoint, weight: F64) {
  for i, patch in reverse game.patches {
    paint_patch(pen, patch, viewpoint, verdict_color(game.forecasts[i].verdict), weight)
  }
}

pub fn paint_numbers(pen: Pen, viewpoint: Viewpoint, radius: F64) {
  for i, point in place_numbers(game.patches, viewpoint, radius) {
    color = verdict_color(game.forecasts[i].verdict)
    paint_number(pen, game.cameras[i].booking.number(), point else continue, radius, color)
  }
}

fn paint_grooming(pen: Pen) {
  for puff in ball.puffs {
    paint_puff(pen, ball.viewpoint.see(puff.place).xy(), puff.age)
  }

  if ball.caught() is some(cowlick) { paint_catch(pen, ball.viewpoint.see(cowlick.place()).xy()) }
  paint_badges(pen, hairdo.coat, ball.viewpoint, radius: 0.046)
  if ball.comb_point is some(point) {
    paint_comb(pen, ball.viewpoint, point, ball.comb_heading, is_down: ball.stroke is not none)
  }
}
