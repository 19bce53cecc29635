// Keys that act for as long as they're held. The arrows turn the ball, and C holds the comb down in
// the middle, so that the fur is combed as it passes.
import vectors { vec2 }
import ./ball
import ./hairdo

const radians_per_second = 1.9

type Key = left | right | up | down | comb

// The help names C by its letter, which some layouts put in another place.
fn key_for(event: KeyEvent) -> Key? {
  if event.key is "c" | "C" { :comb } else { key_at(event.code) }
}

table key_at(code: Str) -> Key? {
  "ArrowLeft" or "KeyA"  => :left
  "ArrowRight" or "KeyD" => :right
  "ArrowUp" or "KeyW"    => :up
  "ArrowDown" or "KeyS"  => :down
  "KeyC"                 => :comb
  else                   => none
}

// These are kept by their codes, since two keys can mean the same.
var held = Map<Text, Key>()

fn is_held(key: Key) -> Bool { @held.any((_, down) => down == key) }

pub fn press(event: KeyEvent) {
  if event.ctrl or event.meta or event.alt { return }
  key = key_for(event) else return
  event.prevent_default()
  if @held.has(event.code) { return }
  @held[event.code] = key

  if key == :comb {
    ball.press_comb(vec2(0.0, 0.0), :keyboard)
  } else if ball.stroke is none and not ball.is_comb_on_ball() {
    ball.move_comb(vec2(0.0, 0.0))
  }
}

pub fn release(event: KeyEvent) {
  claim hairdo.coat == old hairdo.coat

  key = @held.swap_remove(event.code) else return
  if key == :comb and not ball.is_another_combing(:keyboard) { ball.lift_comb() }
}

pub fn release_all() {
  @held = Map<Text, Key>()
  ball.lift_comb()
}

pub fn advance(seconds: F64) {
  claim if old ball.stroke is none { hairdo.coat == old hairdo.coat }

  push = vec2(pressure(:right) - pressure(:left), pressure(:up) - pressure(:down))
  direction = push.normalize() else return

  // Combing takes more care than looking around does.
  care = if is_held(:comb) { 0.5 } else { 1.0 }
  ball.turn(direction * (radians_per_second * care * seconds))
}

fn pressure(key: Key) -> F64 {
  if is_held(key) { 1.0 } else { 0.0 }
}
