import ./pressure { picobars_per_microbar, picobars_per_millibar }

const roomy = Limit { at_surface: 2000, slope: 150 }

fn after(take tissue: Tissue, inhaled: Nitrogen, seconds: Int) -> Tissue {
  for _ in 0..seconds { tissue = tissue.after_second(inhaled) }
  tissue
}

test "half of the gap closes in one half-time, in either direction" (
  half_time: HalfTime,
  inhaled: Nitrogen,
) {
  fresh = Tissue.new(half_time, roomy)
  halfway = (fresh.nitrogen + inhaled) / 2
  expect (after(fresh, inhaled, half_time).nitrogen - halfway).abs() < picobars_per_microbar / 10
}

test "every half-time has a rate, and a longer one is slower" {
  expect rate_for(1) == whole / 2
  for half_time in 2..=max_half_time { expect rate_for(half_time) < rate_for(half_time - 1) }
}

test "every half-time's rate leaves half of a gap after that many seconds" {
  for half_time in 1..=max_half_time {
    kept = 1.0 - F64(rate_for(half_time)) / F64(whole)
    expect (kept.powi(half_time) - 0.5).abs() < 1e-9
  }
}

test "a tissue settles on exactly what it breathes" {
  inhaled = each(0, 790, 31_000) * picobars_per_millibar
  expect after(Tissue.new(60, roomy), inhaled, 60 * 45).nitrogen == inhaled
}
