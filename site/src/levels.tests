test "every level deals a puzzle on a board of its own size" {
  level = each(Level.all)
  expect level.puzzle().set.tiles.size == level.columns * level.rows
}

test "the walk goes in order, and ends" {
  expect Level.gate.number() == 1 and Level.gate.next() == Level.lane
  expect Level.green.number() == 12 and Level.green.next() is none
}
