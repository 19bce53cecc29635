// What's beside the stage between shoots.
import icons { Icon }
import ../rules/lessons { Lesson, hint }
import ../rules/reviews { most_stars }
import ../state/album
import ../state/game
import ../state/practice
import ./contact_sheet { UnsavedWarning }

pub view DressingRoom() {
  <h2>"The dressing room"</h2>
  <ol class="lessons">
    for lesson in Lesson.all {
      is_done = practice.learned.has(lesson)
      <li class.done={is_done}>
        <b>{lesson.title}</b>
        <span>{hint(lesson)}</span>
        if is_done { <span class="sr-only">"Done."</span> }
      </li>
    }
  </ol>
  <button on.click={practice.blow_gust()}><Icon name={icons.wind}/>"Blow a gust"</button>
  <div role="status">
    if practice.learned.has(:last_two) { <Discovery/> }
  </div>
  <footer>
    if game.finished is not none {
      <button on.click={game.open(:sheet)}>"See your contact sheet"</button>
      <UnsavedWarning/>
    }
    <button class="primary start" on.click={game.start()}>
      <Icon name={icons.camera}/>"Start the shoot"
    </button>
    <p>
      best = album.standing(:press_day).best_stars
      if best > 0 {
        "Your best is {best} of {most_stars} stars."
      } else {
        "Twelve cameras in 100 seconds."
      }
    </p>
  </footer>
}

view Discovery() {
  <p class="discovery">
    <b>"They won’t cancel!"</b>
    " Both are whorls, and every new parting brings a whorl of its own. No ball can be combed flat all over. You’ve found the "
    <strong>"hairy ball theorem"</strong>"."
  </p>
}
