// The dressing room, where there's no clock, and what the player has found out there.
import random
import ../rules/gust { Gust }
import ../rules/lessons { Lesson, have_last_two_met }
import ../rules/sphere { distance, random_place, walk }
import ./ball

// Holding a key down would otherwise start enough gusts to slow the page.
const most_gusts = 3

pub var learned = Set<Lesson>()

pub fn blow_gust() {
  if ball.gusts.size >= most_gusts { return }
  var rng = random.new(Random.below(1 << 30))
  center = walk(ball.viewpoint.front, random_place(edit rng), 0.6 * rng.float())
  ball.add_gust(Gust(center, edit rng))
}

pub fn note_progress() {
  for lesson in Lesson.all {
    if not @learned.has(lesson) and is_happening(lesson) { @learned.add(lesson) }
  }
}

fn is_happening(lesson: Lesson) -> Bool {
  match lesson {
    :cancel => not ball.puffs.is_empty()
    :flatten => ball.stroke?.grip is some(:flattening(lay)) and lay.length() > 0.0
    :turn => distance(ball.viewpoint.front, ball.first_viewpoint.front) > 1.0
    :gust => not ball.gusts.is_empty()
    :last_two => have_last_two_met(ball.coat)
  }
}
