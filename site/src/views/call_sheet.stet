// What's beside the stage during a shoot: the score, and the cameras that are waiting.
import icons { Icon }
import widgets/dialog
import ../rules/bookings { shot_count }
import ../rules/photo { Rating, Verdict }
import ../rules/reviews { caption }
import ../rules/shoot { Camera }
import ../state/ball
import ../state/game
import ../state/ready

pub view CallSheet() {
  live presses = ready.button_presses()

  <header on.pointerdown={@presses.note_pointer_down()}>
    <h2>"★ {game.stars}" <small>" from {game.photos.size} of {shot_count} photos"</small></h2>
    <button
      class="primary small ready"
      disabled={not ready.can_call}
      on.click={@presses.click(event)}
    >
      "Ready!"
    </button>
    <button class="ghost small" on.click={game.pause()}><Icon name={icons.pause}/>"Pause"</button>
  </header>
  <ul class="cameras" aria-label="Waiting cameras" tabindex="-1">
    for i, camera in game.cameras {
      <li><CameraCard camera={camera} rating={game.forecasts[i]}/></li>
    }
    if game.lull is some(seconds) {
      coming = if game.is_scrum { "scrum" } else { "camera" }
      <li class="lull">"Next {coming} in {seconds.to_fixed(0)}s"</li>
    }
  </ul>
  <p class="tip">
    <b>"{game.chosen.title}"</b><br/>
    "To win: {game.chosen.goal}."<br/>
    if game.lull is none {
      "Pick a camera to face its patch"<span class="wide-only">", or press N"</span>"."
    }
  </p>
}

view CameraCard(camera: Camera, rating: Rating) {
  live seconds = game.time_left(camera).ceil()

  <button
    class="plain camera {rating.verdict.name}"
    class.urgent={game.is_urgent(camera)}
    on.click={ball.bring_round(camera.patch.center)}
  >
    <b>"{camera.booking.number()}. {camera.booking.magazine}"</b>
    <span class="forecast">
      if rating.verdict != :disaster { <Stars verdict={rating.verdict}/> }
      " {caption(rating)}"
    </span>
    <span class="countdown">"{@seconds.to_fixed(0)}s"</span>
  </button>
}

pub view Stars(verdict: Verdict) {
  <span class="stars" role="img" aria-label={verdict.stars.with_noun("star", "stars")}>
    {verdict.star_row()}
  </span>
}

pub view PauseDialog() {
  <dialog.Dialog aria-label="Paused" on.close={game.resume()}>
    <h2>"Take five"</h2>
    <p>"The photographers will wait."</p>
    <footer class="row">
      <button class="primary" autofocus on.click={game.resume()}>"Resume"</button>
      <button on.click={game.leave()}>"Abandon this shoot"</button>
    </footer>
  </dialog.Dialog>
}
