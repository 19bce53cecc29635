import ./helpers { sheet_of }

fn album_after(offered: [Str]) -> Sheet? {
  var place: Film? = none
  for stars in offered { offer(edit place, Film(sheet_of(:red_carpet, stars))) }
  sheet_on(place, :red_carpet)
}

test "a win takes the place of a loss with more stars, and then only a better win does" {
  (loss, win, tie, better) = ("333333333220", "222222111111", "111111222222", "222222211111")
  expect album_after([]) is none
  expect album_after([loss]) == some(sheet_of(:red_carpet, loss))
  expect album_after([loss, win, tie, loss]) == some(sheet_of(:red_carpet, win))
  expect album_after([loss, win, tie, better, win]) == some(sheet_of(:red_carpet, better))
}

test "a film that's in the wrong place is left out, and any sheet replaces it" {
  var place: Film? = Film(sheet_of(:press_day, "333333333333"))
  expect sheet_on(place, :red_carpet) is none
  worst = sheet_of(:red_carpet, "000000000000")
  offer(edit place, Film(worst))
  expect sheet_on(place, :red_carpet) == some(worst)
}

expect not Standing(:press_day, 11, false, none).is_won
expect Standing(:press_day, 12, false, none).is_won
expect not Standing(:red_carpet, 31, false, none).is_won

expect Standing(:red_carpet, 0, false, sheet_of(:red_carpet, "222222111111"))
  == Standing { best_stars: 18, is_won: true }
