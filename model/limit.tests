const limit = Limit { at_surface: 2000, slope: 150 }

test "a limit rises by its slope for each metre" {
  expect limit.at(0) == 2000 * picobars_per_millibar
  expect limit.at(10_000) == 3500 * picobars_per_millibar
}

test "the shallowest depth for some nitrogen is rounded to the next deeper millimetre" {
  expect limit.shallowest_for(0) == 0 and limit.shallowest_for(limit.at(0)) == 0
  expect limit.shallowest_for(limit.at(0) + 1) == 1
  expect limit.shallowest_for(3500 * picobars_per_millibar) == 10_000
  expect limit.shallowest_for(3500 * picobars_per_millibar + 1) == 10_001
}
