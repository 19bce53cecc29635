// How a photograph is judged.
import ./coat { Coat }
import ./sphere { Patch }

pub table Verdict | stars: Int | title: Str {
  disaster        | 0          | "Disaster"
  passable        | 1          | "Passable"
  lovely          | 2          | "Lovely"
  cover           | 3          | "Cover shot"
}

pub fn Verdict.star_row(self) -> Text { "★".repeat(@stars) + "☆".repeat(3 - @stars) }

pub const lovely_smoothness = 70
pub const cover_smoothness = 90

// `smoothness` is a percentage, which is 100 if all the hair in the patch lies the same way.
pub data Rating { cowlicks: Int, smoothness: Int, verdict: Verdict }

pub fn rate(coat: Coat, patch: Patch) -> Rating {
  claim (result.verdict != :disaster) == is_clear(coat, patch)

  // Nobody is failed without being told of a cowlick, or given a star in spite of one.
  claim (result.verdict.stars == 0) == (result.cowlicks > 0)

  // A pass earns a second star at 70% smooth, and a third at 90%.
  claim (result.verdict.stars >= 2) == (is_clear(coat, patch) and result.smoothness >= 70)
  claim (result.verdict.stars == 3) == (is_clear(coat, patch) and result.smoothness >= 90)

  cowlicks = coat.cowlicks_in(patch).size
  smoothness = (100.0 * coat.grain_in(patch).length()).round().to_int_clamped(0, 100)
  Rating { cowlicks, smoothness, verdict: verdict_on(cowlicks, smoothness) }
}

fn verdict_on(cowlicks: Int, smoothness: Int) -> Verdict {
  if cowlicks > 0 { return :disaster }
  if smoothness >= cover_smoothness { return :cover }
  if smoothness >= lovely_smoothness { :lovely } else { :passable }
}

spec fn is_clear(coat: Coat, patch: Patch) -> Bool {
  every cowlick in coat.cowlicks { not patch.covers(cowlick.place()) }
}

// A photo keeps the coat as it was, and its portrait is painted from that.
pub type Photo {
  pub readonly magazine: Text,
  pub readonly coat: Coat,
  pub readonly patch: Patch,
  pub readonly rating: Rating,
}
  claim (@rating.verdict != :disaster) == is_clear(@coat, @patch)
  // It gets the rating that its camera's card was showing.
  claim @rating == rate(@coat, @patch)

pub fn Photo.new(magazine: Str, coat: Coat, patch: Patch) -> Photo {
  claim result.magazine == magazine and result.coat == coat and identical(result.patch, patch)

  Photo { magazine, coat, patch, rating: rate(coat, patch) }
}

pub fn total_stars(photos: [Photo]) -> Int { photos.sum(photo => photo.rating.verdict.stars) }
