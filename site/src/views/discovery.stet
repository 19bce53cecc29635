// What the player is told on finding that the last two won't cancel.
import page
import widgets/toasts
import ../paint/shapes { stage_reach }
import ../state/ball
import ../state/hairdo
import ../state/practice

const headline = "They won’t cancel!"
const reason = "Both are whorls, and every new parting brings a whorl of its own. No ball can be combed flat all over."
const theorem = "hairy ball theorem"

// The dressing room's copy.
pub view Discovery() {
  <p class="discovery">
    <b>{headline}</b>" {reason} You’ve found the "<strong>{theorem}</strong>"."
  </p>
}

// The page's toasts. One of them announces the discovery, if that copy is out of sight.
pub view Toasts() {
  var is_on_top = false

  task announce {
    run while practice.is_announcing

    if not is_copy_in_sight() {
      @is_on_top = are_whorls_low()
      words = "{headline}\n{reason} You’ve found the {theorem}."
      _ = await toasts.show_with_button(words, "Dismiss", kind: :success, duration: 0s)
    }

    practice.stop_announcing()
  }

  <toasts.ToastList class.on-top={@is_on_top}/>
}

// There's no copy during a shoot. The window or the desk may cut it off, or a notice cover it.
fn is_copy_in_sight() -> Bool {
  if page.rect("#notices p") is not none { return false }
  box = page.rect("#discovery") else return false
  desk = page.rect(".desk") else panic("the desk is always drawn")
  box.y >= max(desk.y, 0.0) and box.y + box.height <= min(desk.y + desk.height, window_height())
}

// Whether the last two, which have just met, are in the lower half of the window.
fn are_whorls_low() -> Bool {
  stage = page.rect(".stage") else panic("the stage is always drawn")
  height = ball.viewpoint.see(hairdo.coat.cowlicks[0].place()).y
  stage.y + stage.height * (1.0 - height / stage_reach) / 2.0 > window_height() / 2.0
}

fn window_height() -> F64 { F64(Window.size().1) }
