// What's beside the stage between shoots.
import icons { Icon }
import ../rules/lessons { Lesson, hint }
import ../state/album
import ../state/game
import ../state/practice
import ../state/results
import ./assignments { Assignments }
import ./contact_sheet { UnsavedWarning }
import ./discovery { Discovery }

pub view DressingRoom() {
  <h2>"The dressing room"</h2>
  <div id="discovery" role="status">
    if practice.learned.has(:last_two) { <Discovery/> }
  </div>
  <Assignments/>
  <div class="call">
    <button
      class="primary start"
      disabled={not album.is_open(game.chosen)}
      on.click={game.start(game.chosen)}
    >
      <Icon name={icons.camera}/>"Start the shoot"
    </button>
    <p>"{game.chosen.title}: {game.chosen.cameras}."</p>
    if results.latest is not none {
      <button on.click={game.open(:sheet)}>"See your contact sheet"</button>
    }
    <UnsavedWarning/>
  </div>
  <h3>"Warm up"</h3>
  <ol class="lessons">
    for lesson in Lesson.all {
      is_done = practice.learned.has(lesson)
      <li class.done={is_done}>
        <b>{lesson.title}</b>
        <span>{hint(lesson)}</span>
        if is_done { <span class="sr-only">"Done."</span> }
      </li>
    }
  </ol>
  <button on.click={practice.blow_gust()}><Icon name={icons.wind}/>"Blow a gust"</button>
}
