// What the press has to say.
import ./bookings { shot_count }
import ./photo { Rating, Verdict }
import ./sheet { Sheet }

pub const most_stars = shot_count * Verdict.cover.stars

pub table headline(stars: Int) -> Str {
  0..=7   => "Bad hair day shocks nation"
  8..=17  => "Is tousled the new smooth?"
  18..=27 => "Ginger turns heads"
  28..=35 => "A well-rounded triumph"
  else    => "Flawless, as far as anyone can see"
}

pub fn outcome(sheet: Sheet) -> Text {
  title = sheet.assignment.title
  passes = "{sheet.passes()} of {shot_count} photos passed"
  if sheet.is_won() { "{title}: won! {passes}." } else { "{title}: not won. {passes}." }
}

// This is for Nowhere to Hide, in lines that fit across a sheet's picture.
pub const why_not_twelve = [
  "No comb could pass all twelve. Six patches cover the whole ball, and by the hairy ball theorem",
  "it always has cowlicks. So at least one photo fails in each scrum, and ten passes is the most.",
]

pub fn caption(rating: Rating) -> Text {
  if rating.cowlicks == 0 { return "{rating.smoothness}% smooth" }
  "{rating.cowlicks.with_noun("cowlick", "cowlicks")} in the patch"
}

expect caption(Rating { cowlicks: 0, smoothness: 74, verdict: :lovely }) == "74% smooth"

expect caption(Rating { cowlicks: 2, smoothness: 74, verdict: :disaster })
  == "2 cowlicks in the patch"
