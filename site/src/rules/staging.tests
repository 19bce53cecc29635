import math { pi }
import random
import ./cube { aim_scrum }
import ./helpers { arc }
import ./sphere { random_place }

fn are_apart(points: [Point?], least: F64) -> Bool {
  shown = points.filter_map(point => point)
  shown.all(one => shown.count(other => (one - other).length() < least) == 1)
}

// An icon's dial is drawn 6.5% beyond its radius.
const icon_width = 2.13 * icon_radius

test "icons never overlap, and a click on one finds its own camera" (seed: u32) {
  var rng = random.new(seed)
  viewpoint = Viewpoint.facing(random_place(edit rng))
  scattered = List.filled_by(6, _ => Patch { center: random_place(edit rng), radius: 0.4 })
  for patches in [aim_scrum(6, edit rng), scattered, List.filled(6, scattered[0])] {
    icons = place_icons(patches, viewpoint)
    expect are_apart(icons, icon_width)
    for i, icon in icons {
      expect (icon is none) == (viewpoint.see(patches[i].center).z >= 0.98)
      rim = (icon else continue) + random_place(edit rng).xy().normalize_or_zero() * icon_radius
      expect icon_at(rim, patches, viewpoint) == i
    }

    expect icon_at(vec2(0.0, 0.0), patches, viewpoint) is none
  }
}

test "an icon stands in line with its patch, or steps just aside for another" {
  patches = [vec3(1.0, 0.0, 0.0), vec3(0.0, 1.0, 0.0), vec3(0.6, -0.06, -0.798)].map(
    center => Patch { center, radius: 0.4 }
  )
  icons = place_icons(patches, Viewpoint.facing(vec3(0.0, 0.0, 1.0))).filter_map(icon => icon)
  expect icons.map(icon => icon.y.atan2(icon.x).round_to(2)) == [0.0, 1.57, -0.32]
}

test "each ring of a scrum that shows has its number on it, clear of the others" (seed: u32) {
  var rng = random.new(seed)
  patches = aim_scrum(6, edit rng)

  // Three rings meet at a corner of the cube.
  corner = (patches[0].center + patches[1].center + patches[2].center).normalize_or_zero()
  for front in [random_place(edit rng), corner, patches[0].center] {
    viewpoint = Viewpoint.facing(front)

    // These are the sizes on the stage and in the mirror.
    for radius in [0.075, 0.15] {
      numbers = place_numbers(patches, viewpoint, radius)
      expect are_apart(numbers, 2.0 * radius)
      for i, number in numbers {
        expect (number is none) == (arc(front, patches[i].center) >= pi / 2.0 + 1.0)
        place = viewpoint.place_under((number else continue) * (1.0 - 1e-12))
          else panic("that's on the ball")
        expect arc(place, patches[i].center).is_near(1.0, 1e-4)
      }
    }
  }
}
