// Plays scrums on the page. A test can't see the page's vars, so this keeps its own copy of the
// shoot, from the same seed, to know where the patches and the cowlicks are.
import test_tabs { BrowserTab, css, wait }
import vectors { vec2, vec3 }
import ./helpers { radians_across_stage, start_assignment }
import ./rules/assignments { Assignment }
import ./rules/coat { Coat }
import ./rules/helpers as rules { arc, blow_out, drag_across, next_chore }
import ./rules/shoot { Shoot }
import ./rules/sphere { Vector }
import ./rules/viewpoint { Viewpoint }
import ./state/luck { Luck }

const known_seed = 7

// A test that has a Player gives the page this.
pub data KnownLuck {}

pub KnownLuck is Luck {
  fn seed(self) -> Int { known_seed }
}

pub data Player { tab: BrowserTab, shoot: Shoot, coat: Coat, viewpoint: Viewpoint }

// The ball mustn't have been turned yet. When this returns, it's facing the first camera.
pub fn Player.new(tab: BrowserTab, assignment: Assignment) -> Player {
  start_assignment(tab, assignment)
  viewpoint = Viewpoint.facing(vec3(0.0, 0.0, 1.0))
  var player = Player {
    tab,
    shoot: Shoot(assignment, known_seed),
    coat: Coat.groomed(viewpoint.right),
    viewpoint,
  }

  player.wait_until(2.0)
  player.viewpoint = viewpoint.turned_toward(player.center(0), share: 1.0)
  player
}

pub fn Player.wait_until(edit self, seconds: F64) {
  while @shoot.seconds < seconds {
    wait(1s)
    for happening in @shoot.advance(@coat, 1.0) {
      if happening is :gust(gust) { blow_out(gust, edit @coat) }
    }
  }
}

// The center of a waiting camera's patch.
pub fn Player.center(self, index: Int) -> Vector { @shoot.cameras[index].patch.center }

pub fn Player.blind_spot(self) -> Vector { @center(1).cross(@center(0)) }

// Brings a place to the front, with the wheel.
pub fn Player.face(edit self, place: Vector) {
  pixel = radians_across_stage / @tab.bounding_box(css(".stage")).width
  pixels = @viewpoint.bearing_of(place) * (arc(@viewpoint.front, place) / pixel)
  (x, y) = (pixels.x.round(), -pixels.y.round())
  @tab.scroll_by(css(".stage"), x, y)
  @viewpoint = @viewpoint.turned(vec2(-x, y) * pixel)
}

// Cancels every parting, and leaves a whorl at each of these places. No time passes.
pub fn Player.tidy(edit self, homes: (Vector, Vector)) {
  while next_chore(@coat, homes) is some((from, to)) {
    @face(from)
    @tab.key_down("c")
    @face(to)
    @tab.key_up("c")
    drag_across(edit @coat, from, to)
  }

  expect helpers.tally(@tab) == "2 whorls − 0 partings = 2 always"
}

// Plays the rest of the shoot, and tidies the coat after each scrum's last gust.
pub fn Player.finish(edit self, homes: fn(Player) -> (Vector, Vector)) {
  while @shoot.cameras.first() is some(camera) {
    fires = camera.fires
    @wait_until(fires - 15.0)
    @tidy(homes(self))
    @wait_until(fires + 2.0)
  }
}
