// The whole contact sheet as one picture, to keep or to send to a friend.
import browser
import vectors { vec2 }
import ../rules/photo { Photo }
import ../rules/reviews { headline, most_stars, outcome, why_not_twelve }
import ../rules/sheet { Sheet }
import ./cameras { verdict_color }
import ./mishaps { Mishap, mishap_after }
import ./portrait { paint_portrait, portrait_reach }
import ./shapes { Pen, begin_picture, cream, gold, ink, label, placed }

const columns = 4
const print_reach = 6.7

pub fn paint_print(pen: Pen, sheet: Sheet) {
  stars = sheet.stars()
  begin_picture(pen, print_reach)
  pen.fill_style = ink
  pen.fill_rect(-print_reach, -print_reach, 2.0 * print_reach, 2.0 * print_reach)
  label(pen, headline(stars), vec2(0.0, 6.15), 0.5, gold)
  label(pen, outcome(sheet), vec2(0.0, 5.55), 0.32, cream)
  label(pen, "{stars} of {most_stars} stars in The Last Two Cowlicks", vec2(0.0, 5.1), 0.26, cream)

  for i, shot in sheet.photos {
    center = vec2(3.0 * F64(i % columns) - 4.5, 3.35 - 3.6 * F64(i / columns))
    placed(pen, center, () => paint_frame(pen, shot, i + 1, mishap_after(sheet.photos[..i])))
  }

  if sheet.assignment != :nowhere_to_hide { return }
  for i, line in why_not_twelve {
    label(pen, line, vec2(0.0, -6.18 - 0.28 * F64(i)), 0.2, gold)
  }
}

fn paint_frame(pen: Pen, shot: Photo, number: Int, mishap: Mishap) {
  verdict = shot.rating.verdict
  label(pen, shot.magazine, vec2(0.0, -1.6), 0.2, cream)
  label(pen, "{verdict.star_row()} {verdict.title}", vec2(0.0, -1.88), 0.2, verdict_color(verdict))

  pen.begin_path()
  pen.rect(-portrait_reach, -portrait_reach, 2.0 * portrait_reach, 2.0 * portrait_reach)
  pen.clip()
  paint_portrait(pen, shot, number, mishap)
}
