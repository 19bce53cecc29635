// When "Ready!" works. A called photo can't be taken back, so each guard here stops a press that
// the player didn't mean. One that's stopped isn't remembered.
import ./game

// A late or doubled press would otherwise fire the camera after the one that it was meant for.
const rest_seconds = 1.0

// The shoot itself refuses while no camera is waiting, and in its first second, when a double tap
// on "Start the shoot" could land on "Ready!". Those two guards are its own so that they're proved.
live is_shoot_ready = game.current?.can_be_called() else false

live has_rested = game.seconds_since_photo >= rest_seconds

// The page still hears R behind a dialog, where the player can't see the ball.
live is_stage_clear = game.overlay is none

// The button is disabled whenever this is false.
pub live can_call = @is_shoot_ready and @has_rested and @is_stage_clear

fn call() {
  if @can_call { game.call_for_photo() }
}

// A key that's held repeats, and would fire each camera as soon as it could.
pub fn press_key(event: KeyEvent) {
  if not event.repeat { call() }
}

// A press of the button counts only if it was enabled as that came down. A browser doesn't see to
// that, since a tap goes to whatever is under the finger as it lifts.
pub helper button_presses() {
  var is_press_early = false

  // This is for the row round the button, since a disabled button may report nothing. The
  // stylesheet's `.ready:disabled` lets a press through to that row.
  pub fn note_pointer_down() { @is_press_early = not @can_call }

  // Enter and Space click with no pointer, so an earlier press of one says nothing about them.
  pub fn click(event: PointerEvent) {
    is_by_key = event.click_count == 0
    if is_by_key or not @is_press_early { call() }
  }
}
