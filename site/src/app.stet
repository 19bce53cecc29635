import widgets/shortcuts { Command, Listener }
import widgets/toasts
import ./state/game
import ./state/held_keys
import ./state/practice
import ./views/call_sheet { CallSheet, PauseDialog }
import ./views/contact_sheet { ContactSheet, Thumbnails }
import ./views/dressing_room { DressingRoom }
import ./views/stage { Mirror, Stage }
import ./views/tally { Tally }

type Shortcut = next_camera | pause | gust

const commands = [
  Command { id: Shortcut.next_camera, label: "Face the next camera", keys: "n" },
  Command { id: Shortcut.pause, label: "Pause", keys: "p" },
  Command { id: Shortcut.gust, label: "Blow a gust, in the dressing room", keys: "g" },
]

var listener = Listener()

fn press_key(event: KeyEvent) {
  match @listener.press(event, commands) {
    some(:next_camera) => game.face_next_camera()
    some(:pause) => game.pause()
    some(:gust) => if not game.is_shooting { practice.blow_gust() }
    none => held_keys.press(event)
  }
}

view Page() {
  <main class="studio dark" on.keydown={press_key(event)} on.keyup={held_keys.release(event)}>
    <header>
      <h1>"The Last " <em>"Two"</em> " Cowlicks"</h1>
      <p class="intro">
        "Ginger is famous, round and very hairy, and the press is closing in from every side. "
        "Comb each camera’s ringed patch smooth before the flash. One cowlick ruins the shot."
      </p>
    </header>
    <Stage/>
    <section class="desk">
      if game.is_shooting {
        <CallSheet/>
        <Thumbnails/>
      } else {
        <DressingRoom/>
      }
    </section>
    <aside class="count"><Mirror/><Tally/></aside>
    if game.is_paused { <PauseDialog/> }
    if game.is_sheet_open { <ContactSheet/> }
    <toasts.ToastList/>
  </main>
}
