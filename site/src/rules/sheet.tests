import ./helpers { sheet_of }

test "each assignment is won just at its goal" {
  (assignment, stars, is_won) = each(
    (Assignment.press_day, "333200000000", false),
    (Assignment.press_day, "333300000000", true),
    (Assignment.press_day, "111111111110", false),
    (Assignment.red_carpet, "333333333330", false),
    (Assignment.red_carpet, "111111111111", true),
    (Assignment.nowhere_to_hide, "333330333300", false),
    (Assignment.nowhere_to_hide, "111110111110", true),
  )
  expect sheet_of(assignment, stars).is_won() == is_won
}

test "a win beats any loss, then more stars beat fewer, and nothing beats its equal" {
  from_worst = ["000000000000", "333333333220", "222222111111", "222222211111"]
  for i, one in from_worst {
    for j, other in from_worst {
      expect sheet_of(:red_carpet, one).beats(sheet_of(:red_carpet, other)) == (i > j)
    }
  }
}

expect sheet_of(:press_day, "0123").photos.map(photo => photo.rating.verdict.stars) == [0, 1, 2, 3]
