import system { FakeLog, FakeStdout }

test "with no drag, the balls land where the textbook says" {
  for i, run in fire(0.0) {
    range = speed * speed * (2.0 * degrees(i).to_radians()).sin() / 9.81
    expect run.ending == :stopped(0) and run.last.state[0].is_near(range, 1e-9)
  }
}

test "more drag calls for a flatter shot" {
  var stdout = FakeStdout.new()
  code = with Console = edit stdout, Log = FakeLog.new() { main() }
  expect code == 0
  expect stdout.out.utf8_lossy().lines() == [
    "iron: 232.2 m at 44.3°, peaking at 59.0 m",
    "baseball: 127.4 m at 39.7°, peaking at 34.7 m",
    "tennis: 66.8 m at 35.3°, peaking at 18.6 m",
  ]
}
