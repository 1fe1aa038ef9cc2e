// Returns the times that were found, and how many rounds it took.
fn search(low: F64, high: F64, level_at: fn(Lanes) -> Lanes) -> (Lanes, Int) {
  (a, b) = (Lanes.of(low), Lanes.of(high))
  (low_level, high_level) = (level_at(a), level_at(b))
  var brackets = Brackets(), rounds = 0
  for k in 0..width {
    brackets.set(k, low, high, low_level.lane[k], high_level.lane[k])
  }

  brackets.narrow(width, (_, t) => {
    rounds += 1
    level_at(t)
  })

  (brackets.times(0), rounds)
}

const targets = Lanes.by(k => 0.37 + 0.1 * F64(k))

test "a smooth level is found in a few rounds, on the last float that isn't past zero" {
  (times, rounds) = search(0.0, 2.0, t => targets - t * t)
  expect rounds <= 14
  for k, time in times.lane {
    next = time.nextafter(9.0)
    expect time * time <= targets.lane[k] <= next * next
  }
}

test "a time that's a float is found exactly" {
  expect search(0.0, each(2.0, 1e6), t => targets - t).0 == targets
  expect search(-3.0, 0.0, t => -targets - t).0 == -targets
}

test "a level that stays at zero is found where it first gets there" {
  expect search(0.0, 2.0, t => (targets - t).max(Lanes.of(0.0))).0 == targets
}

test "a level that starts at zero is found where it leaves" {
  expect search(0.0, 2.0, t => (targets - t).min(Lanes.of(0.0))).0 == targets
  expect search(0.0, 2.0, t => -t).0 == Lanes.of(0.0)
}

test "a jump is found too, even to an infinity" {
  (above, below) = (each(1e-9, 1.0, F64.infinity()), each(-1e-9, -1.0, -F64.infinity()))
  (times, rounds) =
    search(0.0, 2.0, t => (targets - t).if_positive(Lanes.of(above), Lanes.of(below)))
  expect times == targets.map(x => x.nextafter(0.0)) and rounds < 130
}

test "a search near time 0 ends soon" {
  (times, rounds) = search(-1.0, 2.0, t => t.if_positive(Lanes.of(-1.0), Lanes.of(1.0)))
  expect -1e-19 < times.lane[0] <= 0.0 and rounds < 150
}

test "a slow lane doesn't change the others' answers" {
  smooth = search(0.0, 2.0, t => t.cos() - 0.5 * targets).0
  mixed = search(0.0, 2.0, t => {
    var level = t.cos() - 0.5 * targets
    level.lane[0] = if t.lane[0] < 1.0 { 1.0 } else { F64.nan() }
    level
  }).0

  expect mixed.lane[1..] == smooth.lane[1..]
}

test "only the brackets that were set are searched, whatever an earlier search left" {
  var brackets = Brackets()
  for count in [rows.capacity, 11, 0, 1] {
    for slot in 0..count {
      brackets.set(slot, 0.0, 99.0, F64(slot + count), F64(slot + count - 99))
    }

    brackets.narrow(count, (tile, t) => {
      expect width * tile < count
      Lanes.by(k => F64(width * tile + k + count)) - t
    })

    for slot in 0..count {
      expect brackets.times(slot / width).lane[slot % width] == F64(slot + count)
    }
  }
}
