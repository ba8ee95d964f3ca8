const left = Place { x: 1, y: 0 }
const right = Place { x: 2, y: 0 }

fn settled(stage: Stage, pins: [u8]) -> Hollow {
  require pins.size > right.x

  hollow = Hollow { ball: left, next: if stage is :forming { left } else { right }, stage }
  hollow.settled(Grid { columns: pins.size, rows: 1 }, pins) else hollow
}

test "a hollow takes its ball once every wall is higher" {
  expect settled(:forming, [9, 5, 5, 9]).stage == :forming
  expect settled(:forming, [9, 5, 6, 9]).stage == :resting
}

test "a hollow is only tipped once the next pin has walls" {
  expect settled(:digging, [9, 5, 7, 7]).stage == :digging
  expect settled(:digging, [9, 5, 7, 8]).stage == :tipping
}

test "the ball rolls once the next pin is lower than its own" {
  expect settled(:tipping, [9, 5, 5, 9]) == Hollow { ball: left, next: right, stage: :tipping }
  expect settled(:tipping, [9, 5, 4, 9]) == Hollow.at(right, :resting)
}
