test "any seed makes a fresh puzzle of the size that's promised" (strength: Strength, seed: u32) {
  puzzle = Choice.fresh(strength, seed).puzzle()
  expect puzzle.set.tiles.size == strength.columns * strength.rows
  expect puzzle.set.creatures(puzzle.solution).size == strength.creatures
  expect puzzle.census.lines.count(line => line.wanted == 0) == 1
}

test "fresh puzzles ask for every creature sooner or later" {
  var asked = Set<Creature>()
  for seed in 0..200 {
    for line in invent_census(:sniffle, u32(seed)).lines {
      if line.wanted > 0 { asked.add(line.creature) }
    }
  }

  expect asked.size == 36
}
