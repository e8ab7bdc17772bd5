const limit = Limit { at_surface: 2000, slope: 150 }

test "a limit rises by its slope for each metre" {
  expect limit.at(0) == 2000 * picobars_per_millibar
  expect limit.at(10_000) == 3500 * picobars_per_millibar
}

test "a ceiling is rounded to the next deeper millimetre" {
  expect limit.ceiling(0) == 0 and limit.ceiling(limit.at(0)) == 0
  expect limit.ceiling(limit.at(0) + 1) == 1
  expect limit.ceiling(3500 * picobars_per_millibar) == 10_000
  expect limit.ceiling(3500 * picobars_per_millibar + 1) == 10_001
}
