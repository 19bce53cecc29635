// The dressing room, where there's no clock, and what the player has found out there.
import random
import storage
import ../rules/gust { Gust }
import ../rules/lessons { Lesson, have_last_two_met }
import ../rules/sphere { random_place, walk }
import ./ball
import ./hairdo
import ./pool { pool }

// Holding a key down would otherwise start enough gusts to slow the page.
const most_gusts = 3

const ticks_key = "lessons"

live stored_ticks = storage.slot(ticks_key, Set<Lesson>())
live ticks = pool(ticks_key, @stored_ticks, tick_all, shows_notice: true)
pub live learned = @ticks.value

// This is true from when the last lesson is ticked here, until that's dismissed or a shoot starts.
pub var is_announcing = false

pub fn blow_gust() {
  if ball.gusts.size >= most_gusts { return }
  var rng = random.new(Random.below(1 << 30))
  center = walk(ball.viewpoint.front, random_place(edit rng), 0.6 * rng.float())
  ball.add_gust(Gust(center, edit rng))
  learn(:gust)
}

pub fn note_progress() {
  if not ball.puffs.is_empty() { learn(:cancel) }
  if ball.stroke?.grip is some(:flattening(lay)) and lay.length() > 0.0 { learn(:flatten) }
  if ball.turned_by_hand.length() > 1.0 { learn(:turn) }
  if have_last_two_met(hairdo.coat) { learn(:last_two) }
}

fn learn(lesson: Lesson) {
  if @learned.has(lesson) { return }
  @ticks.add(Set.of([lesson]))
  if lesson == :last_two { @is_announcing = true }
}

pub fn stop_announcing() { @is_announcing = false }

fn tick_all(edit ticked: Set<Lesson>, lessons: Set<Lesson>) {
  for lesson in lessons { _ = ticked.add(lesson) }
}
