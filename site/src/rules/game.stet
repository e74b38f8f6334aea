// A puzzle that's being played.
import ./animals { Creature }
import ./census { count_of }
import ./layout { Layout, Move }
import ./puzzle { Puzzle }

pub type Game { pub readonly puzzle: Puzzle, pub readonly layout: Layout, pub readonly moves: Int }
  claim @puzzle.set.fits(@layout)

pub fn Game.new(puzzle: Puzzle) -> Game {
  claim not result.is_won()

  Game { puzzle, layout: puzzle.start, moves: 0 }
}

// Takes up a saved game. Returns none if the layout is for a board of another size.
pub fn Game.resume(puzzle: Puzzle, layout: Layout, moves: Int) -> Game? {
  if puzzle.set.fits(layout) { Game { puzzle, layout, moves } } else { none }
}

pub fn Game.creatures(self) -> List<Creature> { @puzzle.set.creatures(@layout) }

pub fn Game.is_won(self) -> Bool {
  claim result
    == every kind: Creature { count_of(kind, @creatures()) == @puzzle.census.wanted(kind) }

  @puzzle.is_solved_by(@layout)
}

// Returns false if the move is refused. Once the game is won, they all are.
pub fn Game.play(edit self, move: Move) -> Bool {
  claim result == (old @layout.allows(move) and not old @is_won())
  claim if result {
    @layout == old @layout.after(move) and @moves == old @moves + 1
  }

  claim if not result { identical(self, old self) }
  claim @puzzle == old @puzzle

  if not @layout.allows(move) or @is_won() { return false }
  @layout = @layout.after(move)
  @moves += 1
  true
}
