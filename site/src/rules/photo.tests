import vectors { vec3 }
import ./gust { Gust }
import ./sphere { walk }

const front = vec3(0.0, 0.0, 1.0)
const top = vec3(0.0, 1.0, 0.0)
const middle = Patch { center: front, radius: 0.4 }

test "a cowlick just inside the patch spoils the photo, and one just outside doesn't" {
  coat = Coat.groomed(top)
  whorl = coat.cowlicks[0].place()
  inside = rate(coat, Patch { center: walk(whorl, front, 0.39), radius: 0.4 })
  outside = rate(coat, Patch { center: walk(whorl, front, 0.41), radius: 0.4 })
  expect inside is Rating { cowlicks: 1, verdict: :disaster, .. }
  expect outside is Rating { cowlicks: 0, verdict: :lovely, .. }
}

test "a whorl and a parting in one patch don't excuse each other" {
  var coat = Coat.groomed(top)
  expect rate(coat, middle) == Rating { cowlicks: 0, smoothness: 100, verdict: :cover }
  var gust = Gust { center: front, heading: top }
  while not gust.is_over() { gust.blow(edit coat, 1.0) }
  expect rate(coat, middle) is Rating { cowlicks: 2, verdict: :disaster, .. }
}

test "hair that leans 60 degrees to either side is half smooth" {
  coat = Coat(place => vec3(if place.x > 0.01 { 0.866 } else { -0.866 }, 0.5, 0.0))
  rating = rate(coat, middle)
  expect rating.verdict == :passable and 49 <= rating.smoothness <= 52
}

expect [69, 70, 89, 90].map(smoothness => verdict_on(0, smoothness).stars) == [1, 2, 2, 3]
expect verdict_on(1, 100).stars == 0
