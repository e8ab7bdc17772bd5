import ./limit { Limit }

test one_second_up {
  30_000, 0      => 29_850
  31_000, 0      => 30_900
  30_000, 29_999 => 29_999
  1, 0           => 0
  0, 0           => 0
}

test "gas that's absorbed on the way can make a climb unsafe" {
  // It could be at the surface as it is, but takes in nitrogen all the way up from 60 metres.
  fresh = Tissue.new(300, Limit { at_surface: 1500, slope: 100 })
  expect fresh.shallowest_tolerated() == 0
  expect not is_safe(fresh, 60_000, 0, pressure.air)
  expect is_safe(fresh, 60_000, 15_000, pressure.air) and is_safe(fresh, 60_000, 0, 100)
}
