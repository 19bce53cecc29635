// Keys that act once for each press.
import widgets/shortcuts { Command, Listener }
import ./game
import ./held_keys
import ./practice
import ./ready

pub type Shortcut = next_camera | ready | pause | gust | help

pub const all = [
  Command { id: Shortcut.next_camera, label: "Face the next camera", keys: "n" },
  Command { id: Shortcut.ready, label: "Ready! Call for the photo", keys: "r" },
  Command { id: Shortcut.pause, label: "Pause", keys: "p" },
  Command { id: Shortcut.gust, label: "Blow a gust, in the dressing room", keys: "g" },
  Command { id: Shortcut.help, label: "Show this help", keys: "?" },
]

var listener = Listener()

pub fn press(event: KeyEvent) {
  match @listener.press(event, all) {
    some(:next_camera) => game.face_next_camera()
    some(:ready) => ready.press_key(event)
    some(:pause) => game.pause()
    some(:gust) => if not game.is_shooting { practice.blow_gust() }
    some(:help) => game.open(:help)
    none => held_keys.press(event)
  }
}
