import /site/src/levels { Level }
import ./animals { Creature, join }
import ./census { count_of }

// Every solution of a small puzzle. It lays tiles in reading order, and drops only a beginning that
// has already made too many of something.
pub fn all_solutions(puzzle: Puzzle) -> List<Layout> {
  var found = List<Layout>()
  add_solutions(puzzle, [], [], edit found)
  found
}

fn add_solutions(puzzle: Puzzle, laid: [Piece], made: [Creature], edit found: List<Layout>) {
  (set, columns) = (puzzle.set, puzzle.set.shape.columns)
  if made.any(kind => count_of(kind, made) > puzzle.census.wanted(kind)) { return }
  if laid.size == set.tiles.size {
    if made.size == puzzle.census.total() { found.push(Layout.of(laid) else panic("no layout")) }
    return
  }

  for tile in 0..set.tiles.size {
    if laid.any(piece => piece.tile == tile) { continue }
    for turns in 0..4 {
      piece = Piece { tile, turns }
      var more: List<Creature> = made
      if laid.size % columns > 0
          and join(set.half_of(laid[laid.size - 1], :right), set.half_of(piece, :left))
            is some(one) {
        more.push(one)
      }

      if laid.size >= columns
          and join(set.half_of(laid[laid.size - columns], :bottom), set.half_of(piece, :top))
            is some(one) {
        more.push(one)
      }

      add_solutions(puzzle, laid + [piece], more, edit found)
    }
  }
}

// Every choice of some of a board's spots.
pub fn all_subsets(size: Size) -> List<List<Bool>> {
  List.filled_by(2.pow(size), bits => List.filled_by(size, at => bits / 2.pow(at) % 2 == 1))
}

test "on a small board, it finds a solution exactly when one keeps those tiles" {
  set_time_limit(120s)
  puzzle = each(Level.all.filter(level => level.rows <= 2)).puzzle()
  solutions = all_solutions(puzzle)
  for layout in [
    puzzle.start,
    puzzle.solution.after(:turn(1, 1)),
    puzzle.solution.after(:swap(0, 1)),
  ] {
    for is_kept in all_subsets(layout.size()) {
      keeping = solutions.filter(solution => {
        List
          .filled_by(is_kept.size, at => at)
          .all(at => not is_kept[at] or solution.pieces[at] == layout.pieces[at])
      })

      var tries_left = 0
      match fit_around(puzzle, layout, is_kept, edit tries_left) {
        :found(solution) => expect keeping.has(solution)
        :impossible => expect keeping.is_empty()
        :gave_up => expect false
      }
    }
  }
}

test "on the largest board, it needs no tries to spare for six loose tiles, and does for seven" {
  puzzle = Level.green.puzzle()
  var tries_left = 0
  expect fit_around(puzzle, puzzle.solution, List.filled_by(12, at => at >= 6), edit tries_left)
    is :found(_)
  expect fit_around(puzzle, puzzle.solution, List.filled_by(12, at => at >= 7), edit tries_left)
    == :gave_up
}
