// What the player is told on finding that the last two won't cancel.
import page
import widgets/toasts
import ../paint/shapes { point_at_pixel }
import ../state/ball
import ../state/hairdo
import ../state/practice

const headline = "They won’t cancel!"
const theorem = "hairy ball theorem"

const explanation = "Both are whorls, and every new parting brings a whorl of its own. "
  + "No ball can be combed flat all over. You’ve found the {theorem}."

// No other toast is of this kind, which is all that `TheoremMark` has to go by.
const toast_kind = toasts.Kind.success

// On a phone, the toast goes to the end of the window that the whorls aren't at.
var is_toast_on_top = false

// The dressing room's copy.
pub view Discovery() {
  (before, some(after)) = explanation.cut_text(theorem) else panic("the explanation names it")

  <p class="discovery"><b>{headline}</b>" {before}"<strong>{theorem}</strong>{after}</p>
}

// A toast says the same, if that copy is out of sight.
task announce {
  run while practice.is_announcing

  if not is_copy_in_sight() {
    @is_toast_on_top = are_whorls_low()
    words = "{headline}\n{explanation}"
    _ = await toasts.show_with_button(words, "Dismiss", kind: toast_kind, duration: 0s)
  }

  practice.stop_announcing()
}

// A toast can't be given a class. So this stands in its icon's place, for the stylesheet to find.
pub view TheoremMark(kind: toasts.Kind) {
  if kind == toast_kind {
    <i class="theorem" class.on-top={@is_toast_on_top} hidden></i>
  }
}

// There's no copy during a shoot. The window or the desk may cut it off, or a notice cover it.
fn is_copy_in_sight() -> Bool {
  if page.rect("#notices p") is not none { return false }
  box = page.rect("#discovery") else return false
  desk = page.rect(".desk") else panic("the desk is always drawn")
  box.y >= max(desk.y, 0.0) and box.y + box.height <= min(desk.y + desk.height, window_height())
}

// Whether the last two, which have just met, are in the lower half of the window.
fn are_whorls_low() -> Bool {
  stage = page.rect(".stage") else panic("the stage is always drawn")
  halfway_down = point_at_pixel(0.0, window_height() / 2.0 - stage.y, stage.width, stage.height)
  ball.viewpoint.see(hairdo.coat.cowlicks[0].place()).y < halfway_down.y
}

fn window_height() -> F64 { F64(Window.size().1) }
