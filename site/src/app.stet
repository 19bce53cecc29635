import icons { Icon }
import widgets/toasts
import ./state/commands
import ./state/game
import ./state/held_keys
import ./state/sound
import ./views/call_sheet { CallSheet, PauseDialog }
import ./views/contact_sheet { ContactSheet, Thumbnails }
import ./views/dressing_room { DressingRoom }
import ./views/help { HelpDialog }
import ./views/stage { Mirror, Stage }
import ./views/tally { Tally }

view Page() {
  <main
    class="studio dark"
    class.shooting={game.is_shooting}
    on.keydown={commands.press(event)}
    on.keyup={held_keys.release(event)}
  >
    <header>
      <h1>"The Last " <em>"Two"</em> " Cowlicks"</h1>
      <p class="intro">
        "Ginger is famous, round and very hairy, and the press is closing in from every side. "
        "Comb each camera’s ringed patch smooth before the flash. One cowlick ruins the shot."
      </p>
      <Tools/>
    </header>
    <Stage/>
    <section class="desk">
      if game.is_shooting {
        <CallSheet/>
        <Thumbnails/>
      } else {
        <DressingRoom/>
      }
    </section>
    <aside class="count"><Mirror/><Tally/></aside>
    match game.overlay {
      some(:pause) => <PauseDialog/>
      some(:sheet) => <ContactSheet/>
      some(:help) => <HelpDialog/>
      none => {}
    }
    <toasts.ToastList/>
  </main>
}

view Tools() {
  <div class="tools">
    <button aria-label="Help" on.click={game.open(:help)}>
      <Icon name={icons.book_open}/><span class="wide-only">"Help"</span>
    </button>
    <button aria-label="Sound" aria-pressed={sound.is_on} on.click={sound.toggle()}>
      <Icon name={if sound.is_on { icons.volume_2 } else { icons.volume_x }}/>
      <span class="wide-only">"Sound"</span>
    </button>
  </div>
}
