import /site/src/choices { Choice }
import /site/src/levels { Level }
import ./fitting { all_pinnings, all_solutions, pins_where }
import ./search { upside_down }

// The spots whose pins a solution would need out.
fn clashes(solution: Layout, layout: Layout, pins: [Pin]) -> List<Int> {
  List
    .filled_by(pins.size, at => at)
    .filter(at => pins[at] != :loose and solution.pieces[at] != layout.pieces[at])
}

// Compares the goal with the best of all the solutions that keep the hints' own pins.
fn check_goal(puzzle: Puzzle, solutions: [Layout], layout: Layout, pins: [Pin]) {
  allowed = solutions.filter(one => clashes(one, layout, pins).all(at => pins[at] == :by_hand))
  goal = search_for_goal(puzzle, layout, pins, allowed.last() else return)
  expect allowed.has(goal.solution)

  fewest = allowed.map(one => clashes(one, layout, pins).size).min()
  expect clashes(goal.solution, layout, pins).size == fewest
  expect goal.is_hopeless == (fewest != 0)

  keeping = allowed.filter(one => clashes(one, layout, pins).is_empty())
  if keeping.map(one => distance(layout, one)).min() is some(least) {
    expect distance(layout, goal.solution) == least
  }
}

test "on a small board, any pins get the nearest solution that keeps them, or the fewest taken out" {
  set_time_limit(120s)
  small = Level.all.filter(level => level.rows <= 2).map(level => Choice.stop(level))
  puzzle = each(small + [Choice.fresh(:sniffle, 3), Choice.fresh(:sneeze, 3)]).puzzle()
  solutions = all_solutions(puzzle)
  for layout in [puzzle.start, puzzle.solution.after(:swap(0, 1)).after(:turn(1, 1))] {
    for by_hand in all_pinnings(layout.size()) {
      var pins = copy by_hand
      check_goal(puzzle, solutions, layout, pins)
      pins[by_hand.find(:by_hand) else continue] = :by_hint
      check_goal(puzzle, solutions, layout, pins)
    }
  }
}

test "on a large board that's all pinned, two slips from a solution, only those pins come out" {
  puzzle = each(Level.all.filter(level => level.rows == 3)).puzzle()
  mine = upside_down(puzzle.solution)
  layout = mine.after(:swap(0, 4)).after(:turn(7, 1))
  pins = List.filled(layout.size(), Pin.by_hand)
  goal = search_for_goal(puzzle, layout, pins, puzzle.solution)
  expect goal.is_hopeless and 1 <= clashes(goal.solution, layout, pins).size <= 3
}

test "a search that gives up doesn't call the pins hopeless, and still has a solution to lead to" {
  puzzle = Level.green.puzzle()
  pins = pins_where(12, at => at == 5 or at == 6)
  goal = search_for_goal(puzzle, puzzle.start, pins, puzzle.solution, tries: 0)
  expect goal == Goal { solution: puzzle.solution, is_hopeless: false }
  expect not clashes(goal.solution, puzzle.start, pins).is_empty()
}

test "a search that gives up still finds a solution that keeps the pins and is a move away" {
  puzzle = Level.green.puzzle()
  mine = upside_down(puzzle.solution)
  pins = pins_where(12, at => at == 5)
  expect search_for_goal(puzzle, mine.after(:swap(0, 1)), pins, puzzle.solution, tries: 0).solution
    == mine
}

test "on the largest board, no single pin makes the search give up" {
  set_time_limit(120s)
  puzzle = Level.green.puzzle()
  spot = each(0..12)
  var tries_left = max_fitting_tries
  pins = pins_where(12, at => at == spot)
  expect fit_around(puzzle, puzzle.start, pins, edit tries_left) != :gave_up
}
