// The portraits: small ones during a shoot, and the whole sheet when it's over.
import browser
import icons { Icon }
import widgets/dialog
import widgets/toasts
import ../paint/mishaps { Mishap, mishap_after }
import ../paint/portrait { paint_portrait, portrait_reach }
import ../paint/print { paint_print }
import ../paint/shapes { begin_picture }
import ../rules/bookings { shot_count }
import ../rules/photo { Photo }
import ../rules/reviews { caption, headline, most_stars, outcome, why_not_twelve }
import ../rules/sheet { Sheet }
import ../state/album
import ../state/game
import ../state/results
import ./call_sheet { Stars }

pub view Thumbnails() {
  <ol class="thumbnails" aria-label="Photos so far">
    for i in 0..shot_count {
      <li>
        if game.photos.get(i) is some(shot) {
          <div class={shot.rating.verdict.name}>
            <Portrait shot={shot} number={i + 1} mishap={mishap_after(game.photos[..i])}/>
            <Stars verdict={shot.rating.verdict}/>
          </div>
        } else {
          "{i + 1}"
        }
      </li>
    }
  </ol>
}

// It opens while the player is still combing, so a stray click outside mustn't close it.
pub view ContactSheet(sheet: Sheet) {
  live stars = sheet.stars()
  live best = album.standing(sheet.assignment).best_stars
  live next = if sheet.is_won() { sheet.assignment.next() } else { none }

  <dialog.AlertDialog class="contact-sheet" aria-label="Contact sheet" on.close={game.resume()}>
    <h2 tabindex="-1" autofocus>{headline(@stars)}</h2>
    <p class="outcome" class.won={sheet.is_won()}>
      {outcome(sheet)}
      if not sheet.is_won() { " To win: {sheet.assignment.goal}." }
    </p>
    <p class="score">"{@stars} of {most_stars} stars. Your best is {@best}."</p>
    <UnsavedWarning/>
    <ol>
      for i, shot in sheet.photos key i {
        <li class={shot.rating.verdict.name}>
          <Portrait shot={shot} number={i + 1} mishap={mishap_after(sheet.photos[..i])}/>
          <b>{shot.magazine}</b>
          <span class="verdict">
            <Stars verdict={shot.rating.verdict}/>" {shot.rating.verdict.title}"
          </span>
          <small>{caption(shot.rating)}</small>
        </li>
      }
    </ol>
    <p class="moral">
      if sheet.assignment == :nowhere_to_hide {
        {why_not_twelve.join(" ")}
      } else {
        "Ginger had at least two cowlicks in every one of these. The best that a comb can do is "
        "hide them, and that’s the " <strong>"hairy ball theorem"</strong> "."
      }
    </p>
    <footer class="row">
      if @next is some(next) {
        <button class="primary" on.click={game.start(next)}>"Next: {next.title}"</button>
      }
      <button
        class.primary={@next is none}
        disabled={not album.is_open(sheet.assignment)}
        on.click={game.start(sheet.assignment)}
      >
        "Shoot again"
      </button>
      <button on.click={await save_picture(sheet)}>
        <Icon name={icons.download}/>"Save as a picture"
      </button>
      <button class="ghost" on.click={game.resume()}>"Close"</button>
    </footer>
  </dialog.AlertDialog>
}

pub view UnsavedWarning() {
  if results.is_unsaved {
    <p class="unsaved" role="alert">
      "This browser won’t store some of your progress, so it only lasts for this visit. "
      "To keep a contact sheet, save it as a picture."
    </p>
  }
}

view Portrait(shot: Photo, number: Int, mishap: Mishap) {
  var canvas: HTMLCanvasElement? = none

  // The photo changes if another tab finishes a shoot while the sheet is open.
  task paint {
    restart on shot, mishap, @canvas

    if @canvas is some(canvas) { develop(canvas, shot, number, mishap) }
  }

  <canvas
    width="360"
    height="360"
    role="img"
    aria-label="{shot.magazine}: {shot.rating.verdict.title}"
    on.mount={@canvas = element}
  ></canvas>
}

fn develop(canvas: HTMLCanvasElement, shot: Photo, number: Int, mishap: Mishap) {
  pen = canvas.get_context("2d") else return
  begin_picture(pen, portrait_reach)
  paint_portrait(pen, shot, number, mishap)
}

fn save_picture(sheet: Sheet) {
  canvas = document.create_element("canvas")
  canvas.width = 1800
  canvas.height = 1800
  pen = canvas.get_context("2d") else return
  paint_print(pen, sheet)
  match await canvas.blob("image/png") {
    some(png) => Files.download(File([png], "contact-sheet.png", type: "image/png"))
    none => toasts.show("This browser couldn’t make the picture.", kind: :error)
  }
}
