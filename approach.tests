// Searches a step from 0 to 1, in which the levels are exact.
fn dip_of(level_at: fn(F64) -> F64) -> Reading? {
  checks = [0.0, 0.25, 0.5, 0.75, 1.0].map(time => Reading { time, level: level_at(time) })
  dip(checks, level_at, _ => 0.0)
}

test "a dip is found on either side of a patch of NaNs" {
  (corner, patch) = (0.01 * F64(each(27..49)), 0.01 * F64(each(27..49)))
  if corner == patch { return }

  found = dip_of(t => if (t - patch).abs() < 0.008 { F64.nan() } else { (t - corner).abs() - 1e-6 })
  expect found is some(bottom) and bottom.time.is_near(corner, 1e-9)
}

test "a dip is found around a core of NaNs, and so is a miss" {
  (center, radius) = (0.01 * F64(each(27..49)), each(1e-3, -1e-3))
  found = dip_of(t => ((t - center) * (t - center) - 1e-4).sqrt() - radius)
  expect (found is not none) == (radius > 0.0)
}

test "a smooth miss is given up in a few rounds" {
  var readings = 0
  found = dip_of(t => {
    readings += 1
    1.0 + (t - 0.4) * (t - 0.4)
  })

  expect found is none and readings < 25
}

test "a level that runs steadily, crosses zero or stays level isn't searched" {
  (start, slope) = each((1.0, 5.0), (1.0, -0.9), (-1.0, 0.9), (1.0, -3.0), (1.0, 0.0), (0.0, 0.0))
  var levels = [start; 5]
  for j in 0..5 { levels[j] += slope * 0.25 * F64(j) }
  expect not may_dip(levels, start + slope * 1e-6, start + slope * (1.0 - 1e-6), 4e-6)
}
