import system { FakeLog, FakeStdout }

test "each ball reaches the opposite corner" {
  var stdout = FakeStdout.new()
  code = with Console = edit stdout, Log = FakeLog.new() { main() }
  expect code == 0
  for number in 0..corners.size {
    Place { x, y } = corner(number + 2)
    expect stdout.out.contains("Ball {number} reached ({x}, {y}) in tick ")
  }
}
