import ./census { Line }

const owl_pig = Creature { head: :owl, body: :pig }
const square = Shape { columns: 2, rows: 2 }

fn census_of(owl_pigs: Size) -> Census {
  Census.of([
    Line { creature: owl_pig, wanted: owl_pigs },
    Line { creature: Creature { head: :fish, body: :cat }, wanted: 0 },
  ]) else panic("no creature is repeated")
}

test "any seed deals a puzzle, with the forbidden creature's halves among its tiles" (seed: u32) {
  puzzle = deal(square, census_of(3), seed) else panic("nothing was dealt")
  halves = puzzle.set.tiles.flat_map(tile => tile.halves.map(half => half))
  expect puzzle.set.creatures(puzzle.solution) == [owl_pig, owl_pig, owl_pig]
  expect halves.has(head(:fish)) and halves.has(body(:cat))
  expect halves.all(half => half.animal is :owl | :pig | :fish | :cat)
}

test "a seed always deals the same puzzle, and another seed deals another" {
  expect deal(square, census_of(2), 7) == deal(square, census_of(2), 7)
  expect deal(square, census_of(2), 7) != deal(square, census_of(2), 8)
}

test "nothing is dealt for an empty census, or one with more creatures than seams" {
  expect deal(square, census_of(0), 1) is none
  expect deal(square, census_of(4), 1) is not none
  expect deal(square, census_of(5), 1) is none
}

test "tiles look alike if a turn makes them the same" {
  tile = Tile { halves: [head(:owl), head(:owl), body(:pig), head(:cat)] }
  expect not has_lookalikes([tile])
  expect has_lookalikes([tile, tile.turned(1)])
  expect has_lookalikes([Tile { halves: [head(:owl), body(:pig), head(:owl), body(:pig)] }])
}
