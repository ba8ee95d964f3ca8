const left = Place { x: 1, y: 0 }
const right = Place { x: 2, y: 0 }

fn strip(take bytes: List<u8>) -> HeightMap {
  HeightMap { grid: Grid { columns: bytes.size, rows: 1 }, bytes }
}

fn settled(stage: Stage, take pins: List<u8>) -> Hollow {
  var hollow = Hollow { ball: left, stage }
  hollow.settle(strip(pins))
  hollow
}

fn kept(stage: Stage, take pins: List<u8>, take next: List<u8>) -> List<u8> {
  Hollow { ball: left, stage }.keep_walls(strip(pins), 0, edit next)
  next
}

test "a hollow takes its ball once every wall is higher" {
  expect settled(:forming, [9, 5, 5, 9]).stage == :forming
  expect settled(:forming, [9, 5, 6, 9]).stage == :resting
}

test "a hollow is only tipped once the next pin has walls" {
  expect settled(:digging(right), [9, 5, 7, 7]).stage == :digging(right)
  expect settled(:digging(right), [9, 5, 7, 8]).stage == :tipping(right)
}

test "the ball rolls once the next pin is lower than its own" {
  expect settled(:tipping(right), [9, 5, 5, 9]) == Hollow { ball: left, stage: :tipping(right) }
  expect settled(:tipping(right), [9, 5, 4, 9]) == Hollow { ball: right, stage: :resting }
}

test "a command can't lift a ball to its walls, or sink the walls to the ball" {
  expect kept(:resting, [9, 5, 8, 9], [12, 11, 12, 12]) == [12, 7, 12, 12]
  expect kept(:digging(right), [9, 5, 8, 9], [3, 1, 2, 3]) == [6, 1, 6, 3]
  expect kept(:tipping(right), [9, 5, 7, 9], [3, 2, 1, 3]) == [6, 2, 1, 8]
}

test "the rows that hold a ball are those of its hollow and its walls" {
  grid = Grid { columns: 3, rows: 9 }
  ball = Place { x: 1, y: 4 }
  expect Hollow { ball }.row_span(grid) == (3, 5)
  expect Hollow { ball, stage: :digging(Place { x: 1, y: 5 }) }.row_span(grid) == (3, 6)
  expect Hollow { ball, stage: :tipping(Place { x: 1, y: 3 }) }.row_span(grid) == (2, 5)
  expect Hollow { ball: left }.row_span(Grid { columns: 3, rows: 1 }) == (0, 0)
}
