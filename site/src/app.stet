import icons { Icon }
import widgets/toasts
import ./rules/album as rules { begin_shoot }
import ./rules/coat { Coat }
import ./rules/comb { Stroke }
import ./rules/cowlicks { find_cowlicks }
import ./rules/film { Film }
import ./rules/shoot { Shoot }
import ./state/ball
import ./state/commands
import ./state/game
import ./state/hairdo
import ./state/held_keys
import ./state/luck { Luck, RealLuck }
import ./state/pointer
import ./state/practice
import ./state/ready
import ./state/results
import ./state/sound
import ./views/call_sheet { CallSheet, PauseDialog }
import ./views/contact_sheet { ContactSheet, Thumbnails }
import ./views/discovery { TheoremMark }
import ./views/dressing_room { DressingRoom }
import ./views/help { HelpDialog }
import ./views/stage { Mirror, Stage }
import ./views/tally { Tally }

// Only the comb, a gust or the start of a shoot changes the coat. These cover every handler and
// task, and the claims in state/ball.stet say which hairs the comb and the gusts may move.
claim never uses find_cowlicks except [Coat.new, Coat.from_angles, Coat.restyle]
claim never uses Coat.from_angles except [Film.develop]
claim never uses Coat.new except [hairdo.morning_coat, game.start]
claim never uses Coat.restyle except [hairdo.morning_coat, ball.comb_to, ball.advance]

// Only a press puts the comb down, and only the player or the shoot raises a gust.
claim never uses Stroke.new except [pointer.press, held_keys.press]
claim never uses ball.add_gust except [practice.blow_gust, game.advance_shoot]

// Only a finished shoot is put on film.
claim never uses Film.new except [results.record, results.rescue_pre_album_sheet]

// There's one way to start a shoot, whose claim is that its assignment isn't locked.
claim never uses Shoot.new except [begin_shoot]

// Every call for a photo goes through the guards in state/ready.stet.
claim never uses game.call_for_photo except [ready.call]

with Luck = RealLuck {}

view Page() {
  <main
    class="studio dark"
    class.shooting={game.is_shooting}
    class.scrum={game.is_scrum}
    class.announcing={practice.is_announcing}
    on.keydown={commands.press(event)}
    on.keyup={held_keys.release(event)}
  >
    <header>
      <h1>"The Last " <em>"Two"</em> " Cowlicks"</h1>
      <p class="intro">
        "Ginger is famous, round and very hairy, and the press is closing in from every side. "
        "Comb each camera’s ringed patch smooth before the flash. One cowlick ruins the shot."
      </p>
      <Tools/>
    </header>
    <Stage/>
    <section class="desk">
      if game.is_shooting {
        <CallSheet/>
        <Thumbnails/>
      } else {
        <DressingRoom/>
      }
    </section>
    <aside class="count"><Mirror/><Tally/></aside>
    match game.overlay {
      some(:pause) => <PauseDialog/>
      some(:sheet) => if results.latest is some(sheet) { <ContactSheet sheet={sheet}/> }
      some(:album(sheet)) => <ContactSheet sheet={sheet}/>
      some(:help) => <HelpDialog/>
      none => {}
    }
    <toasts.ToastList icon={TheoremMark}/>
  </main>
}

view Tools() {
  <div class="tools">
    <button aria-label="Help" on.click={game.open(:help)}>
      <Icon name={icons.book_open}/><span class="wide-only">"Help"</span>
    </button>
    <button aria-label="Sound" aria-pressed={sound.is_on} on.click={sound.toggle()}>
      <Icon name={if sound.is_on { icons.volume_2 } else { icons.volume_x }}/>
      <span class="wide-only">"Sound"</span>
    </button>
  </div>
}
