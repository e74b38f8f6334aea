import /site/src/levels { Level }
import ./animals { Creature, join }
import ./census { count_of }

// Every solution of a small puzzle. It lays tiles in reading order, and drops only a beginning that
// has already made too many of something.
pub fn all_solutions(puzzle: Puzzle) -> List<Layout> {
  var found = List<Layout>()
  add_solutions(puzzle, [], [], edit found)
  found
}

fn add_solutions(puzzle: Puzzle, laid: [Piece], made: [Creature], edit found: List<Layout>) {
  (set, columns) = (puzzle.set, puzzle.set.shape.columns)
  if made.any(kind => count_of(kind, made) > puzzle.census.wanted(kind)) { return }
  if laid.size == set.tiles.size {
    if made.size == puzzle.census.total() { found.push(Layout.of(laid) else panic("no layout")) }
    return
  }

  for tile in 0..set.tiles.size {
    if laid.any(piece => piece.tile == tile) { continue }
    for turns in 0..4 {
      piece = Piece { tile, turns }
      var more: List<Creature> = made
      if laid.size % columns > 0
          and join(set.half_of(laid[laid.size - 1], :right), set.half_of(piece, :left))
            is some(one) {
        more.push(one)
      }

      if laid.size >= columns
          and join(set.half_of(laid[laid.size - columns], :bottom), set.half_of(piece, :top))
            is some(one) {
        more.push(one)
      }

      add_solutions(puzzle, laid + [piece], more, edit found)
    }
  }
}

// The player's pins, on the spots that pass the test.
pub fn pins_where(size: Size, is_pinned: fn(Int) -> Bool) -> List<Pin> {
  List.filled_by(size, at => if is_pinned(at) { Pin.by_hand } else { Pin.loose })
}

// Every way for the player to pin a board.
pub fn all_pinnings(size: Size) -> List<List<Pin>> {
  List.filled_by(2.pow(size), bits => pins_where(size, at => bits / 2.pow(at) % 2 == 1))
}

test "on a small board, it finds a solution exactly when one keeps those tiles" {
  set_time_limit(120s)
  puzzle = each(Level.all.filter(level => level.rows <= 2)).puzzle()
  solutions = all_solutions(puzzle)
  for layout in [
    puzzle.start,
    puzzle.solution.after(:turn(1, 1)),
    puzzle.solution.after(:swap(0, 1)),
  ] {
    for pins in all_pinnings(layout.size()) {
      keeping = solutions.filter(solution => {
        List
          .filled_by(pins.size, at => at)
          .all(at => pins[at] == :loose or solution.pieces[at] == layout.pieces[at])
      })

      var tries_left = 0
      match fit_around(puzzle, layout, pins, edit tries_left) {
        :found(solution) => expect keeping.has(solution)
        :impossible => expect keeping.is_empty()
        :gave_up => expect false
      }
    }
  }
}

test "on the largest board, it needs no tries to spare for six loose tiles, and does for seven" {
  puzzle = Level.green.puzzle()
  var tries_left = 0
  expect fit_around(puzzle, puzzle.solution, pins_where(12, at => at >= 6), edit tries_left)
    is :found(_)
  expect fit_around(puzzle, puzzle.solution, pins_where(12, at => at >= 7), edit tries_left)
    == :gave_up
}
