test "inhaled nitrogen is the mix's share of the mean pressure" {
  expect inhaled(10_000, 10_000, 790) == 1580 * picobars_per_millibar
  expect inhaled(30_000, 30_000, 680) == 2720 * picobars_per_millibar
  expect inhaled(0, 20_000, 500) == 1000 * picobars_per_millibar
  expect inhaled(300_000, 300_000, 1000) == 31_000 * picobars_per_millibar
  expect inhaled(1, 0, 0) == 0
}

test "the surface is breathed as air, whatever the tank holds" (mix: Mix) {
  expect inhaled(0, 0, mix) == 790 * picobars_per_millibar
}
