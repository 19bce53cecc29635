import ./sphere { distance }

// This is Euler's formula, which is where the two cowlicks come from.
expect skin.roots.size - skin.sides.size + skin.corners.size == 2

test "roots are evenly spaced" {
  for side in skin.sides {
    expect 0.06 < distance(skin.roots[side.from], skin.roots[side.to]) < 0.09
  }
}

test "a side has its left cell on its left, and its right cell on its right" {
  for side in skin.sides {
    leftward = skin.roots[side.from].cross(skin.roots[side.to])
    expect cell_center(side.left).dot(leftward) > 0.0 > cell_center(side.right).dot(leftward)
  }
}

expect to_angle(tau / 4.0) == 16_384 and to_angle(-tau / 4.0) == 49_152 and to_angle(tau) == 0
expect to_radians(32_768) == tau / 2.0
