// A set of tiles, a census for them to meet, and a layout that's known to meet it.
import ./census { Census, count_of }
import ./animals { Creature }
import ./layout { Layout }
import ./tiles { TileSet }

// No puzzle can exist without a solution, or be solved before it's begun.
pub type Puzzle {
  pub readonly set: TileSet,
  pub readonly census: Census,
  pub readonly start: Layout,
  pub readonly solution: Layout,
}
  claim solves(@set, @census, @solution)
  claim @set.fits(@start) and not solves(@set, @census, @start)

// Whatever made the puzzle, this checks it.
pub fn Puzzle.of(set: TileSet, census: Census, start: Layout, solution: Layout) -> Puzzle? {
  claim (result is not none)
    == (solves(set, census, solution) and set.fits(start) and not solves(set, census, start))
  claim if result is some(puzzle) {
    puzzle.set == set and puzzle.census == census and puzzle.start == start
  }

  if not solves(set, census, solution) { return none }
  if not set.fits(start) or solves(set, census, start) { return none }
  Puzzle { set, census, start, solution }
}

// Only the counts matter, so a layout needn't look anything like the puzzle's own solution.
pub fn solves(set: TileSet, census: Census, layout: Layout) -> Bool {
  claim result
    == (set.fits(layout)
      and every kind: Creature { count_of(kind, set.creatures(layout)) == census.wanted(kind) })

  set.fits(layout) and census.is_met_by(set.creatures(layout))
}

pub fn Puzzle.is_solved_by(self, layout: Layout) -> Bool { solves(@set, @census, layout) }
