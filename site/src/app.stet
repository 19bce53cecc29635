import widgets/shortcuts { Command, Listener }
import widgets/toasts
import ./rules/reviews { most_stars }
import ./state/game
import ./state/held_keys
import ./views/call_sheet { CallSheet, PauseDialog }
import ./views/contact_sheet { ContactSheet, Thumbnails }
import ./views/stage { Mirror, Stage }
import ./views/tally { Tally }

type Shortcut = next_camera | pause

const commands = [
  Command { id: Shortcut.next_camera, label: "Face the next camera", keys: "n" },
  Command { id: Shortcut.pause, label: "Pause", keys: "p" },
]

var listener = Listener()

fn press_key(event: KeyEvent) {
  match @listener.press(event, commands) {
    some(:next_camera) => game.face_next_camera()
    some(:pause) => game.pause()
    none => held_keys.press(event)
  }
}

view Page() {
  <main class="studio dark" on.keydown={press_key(event)} on.keyup={held_keys.release(event)}>
    <header><h1>"The Last " <em>"Two"</em> " Cowlicks"</h1></header>
    <Stage/>
    <section class="desk">
      if game.is_shooting {
        <CallSheet/>
        <Thumbnails/>
      } else {
        <button class="primary" on.click={game.start()}>"Start the shoot"</button>
        if not game.photos.is_empty() {
          <button on.click={game.open_sheet()}>"See your contact sheet"</button>
        }
        if game.best_stars > 0 {
          <p>"Your best is {game.best_stars} of {most_stars} stars."</p>
        }
      }
    </section>
    <aside class="count"><Mirror/><Tally/></aside>
    if game.is_paused { <PauseDialog/> }
    if game.is_sheet_open { <ContactSheet/> }
    <toasts.ToastList/>
  </main>
}
