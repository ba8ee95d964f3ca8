// A ball is blocked by a wall of other balls for just as long as that has no gap.
import pintable { Table }
import ./tables { at, finish, square_table }

test "a blocked ball sets off as soon as its pocket is opened" {
  var table = square_table(1024)
  for place in [at(6, 8), at(10, 8), at(8, 6), at(8, 10), at(13, 13)] { _ = table.add_ball(place) }
  table.send(4, at(8, 8))
  table.tick()
  expect table.balls()[4].status is :blocked
  table.send(1, at(30, 8))
  finish(edit table)
  expect table.balls()[4].status == :delivered(82) and table.balls()[1].status == :delivered(162)
}

// The last ball is sent across a wall that starts at the top edge.
fn table_with_wall(length: Int) -> Table {
  var table = square_table(256)
  for i in 0..length { _ = table.add_ball(at(128, 3 * i)) }
  table.send(table.add_ball(at(10, 10)), at(200, 200))
  finish(edit table)
  table
}

test "a wall across the whole table blocks a ball" {
  expect table_with_wall(86).balls()[86].status is :blocked
}

test "a ball goes around the end of a wall, however long that is" {
  expect table_with_wall(85).balls()[85].status == :delivered(3906)
}
