// Chooses the goal, which is the solution that hints lead to. It's the first of these that's found:
//
// 1. A win that's one move away. This comes before nearness, which counts spots and not moves, and
//    so would put turning three tiles ahead of one swap.
// 2. The nearest solution that keeps every pin.
// 3. The solution that keeps the most of the player's pins, and all of those that hints put in.
//
// That takes two searches. search.stet works outwards from the player's layout, so it finds what's
// near. But it's slow to rule anything out, and isn't proved, so its finding nothing shows nothing.
// fitting.stet pays no heed to nearness, but is proved to miss no solution. So only it can tell the
// player that their pins can't win.
import ./distances { distance }
import ./fitting { fit_around, max_fitting_tries, wins_keeping }
import ./layout { Layout, Move }
import ./pins { Pin, keeps_hinted, keeps_pins, pins_against, spots_with }
import ./puzzle { Puzzle }
import ./search

// `is_hopeless` is true only if it's certain that no solution keeps all the pins.
pub data Goal { solution: Layout, is_hopeless: Bool = false }

// Whether this is a turn or a swap of loose tiles that wins.
pub spec fn is_won_by(puzzle: Puzzle, layout: Layout, pins: [Pin], move: Move) -> Bool {
  layout.allows(move) and puzzle.is_solved_by(layout.after(move)) and match move {
    :swap(one, other) => pins[one] == :loose and pins[other] == :loose
    :turn(spot, _) => pins[spot] == :loose
  }
}

// `known` is the solution that hints have been leading to. Game.choose_hint claims what comes of
// this choice.
pub fn choose_goal(puzzle: Puzzle, layout: Layout, pins: [Pin], known: Layout) -> Goal {
  require puzzle.set.fits(layout) and pins.size == layout.size()
  require puzzle.is_solved_by(known)
  proved require keeps_hinted(known, layout, pins)

  if winning_move(puzzle, layout, pins) is some(move) {
    return Goal { solution: layout.after(move) }
  }

  search_for_goal(puzzle, layout, pins, known)
}

// There are few enough moves to try them all, on a board of any size.
fn winning_move(puzzle: Puzzle, layout: Layout, pins: [Pin]) -> Move? {
  require pins.size == layout.size()
  claim if result is some(move) { is_won_by(puzzle, layout, pins, move) }
  claim if result is none {
    every move: Move { not is_won_by(puzzle, layout, pins, move) }
  }

  layout.moves().first_where(move => {
    after = layout.after(move)
    pins_against(after, layout, pins).is_empty() and puzzle.is_solved_by(after)
  })
}

// Looks for the second kind of goal in the list above, or else for the third.
fn search_for_goal(
  puzzle: Puzzle,
  layout: Layout,
  pins: [Pin],
  known: Layout,
  tries: Int = max_fitting_tries,
) -> Goal {
  require puzzle.set.fits(layout) and pins.size == layout.size()
  require puzzle.is_solved_by(known)
  proved require keeps_hinted(known, layout, pins)
  claim puzzle.is_solved_by(result.solution) and keeps_hinted(result.solution, layout, pins)
  claim if keeps_pins(known, layout, pins) {
    keeps_pins(result.solution, layout, pins)
      and distance(layout, result.solution) <= distance(layout, known)
  }

  claim if result.is_hopeless {
    every other: Layout {
      not (puzzle.is_solved_by(other) and keeps_pins(other, layout, pins))
    }
  }

  claim if pins.count(pin => pin == :loose) <= 6 {
    result.is_hopeless or keeps_pins(result.solution, layout, pins)
  }

  // Any solution that keeps the pins limits how far the search for the nearest has to look.
  for candidate in [known, puzzle.solution] {
    if wins_keeping(puzzle, candidate, layout, pins) {
      return Goal { solution: nearer_than(candidate, puzzle, layout, pins) }
    }
  }

  var tries_left = tries
  fit = fit_around(puzzle, layout, pins, edit tries_left)
  if fit is :found(found) {
    return Goal { solution: nearer_than(found, puzzle, layout, pins) }
  }

  // The player may still be close to a solution that this search didn't get to.
  if fit == :gave_up and nearest(puzzle, layout, pins, 2 * layout.size() + 1) is some(near) {
    return Goal { solution: near }
  }

  solution = keeping_more_than(known, puzzle, layout, pins, edit tries_left) else known
  Goal { solution, is_hopeless: fit == :impossible }
}

fn nearer_than(known: Layout, puzzle: Puzzle, layout: Layout, pins: [Pin]) -> Layout {
  nearest(puzzle, layout, pins, distance(layout, known)) else known
}

// The search isn't trusted, so this checks what it finds.
fn nearest(puzzle: Puzzle, layout: Layout, pins: [Pin], limit: Int) -> Layout? {
  require puzzle.set.fits(layout) and pins.size == layout.size()
  claim if result is some(found) {
    wins_keeping(puzzle, found, layout, pins) and distance(layout, found) < limit
  }

  found = try search.nearer_solution(puzzle, layout, pins, limit)
  if wins_keeping(puzzle, found, layout, pins) and distance(layout, found) < limit {
    found
  } else {
    none
  }
}

// Tries taking out each one of the player's pins, then each two, and so on. Taking out few is also
// the quickest to rule out, so the first solution that this finds keeps as many as any does.
fn keeping_more_than(
  known: Layout,
  puzzle: Puzzle,
  layout: Layout,
  pins: [Pin],
  edit tries_left: Int,
) -> Layout? {
  require puzzle.is_solved_by(known) and puzzle.set.fits(layout) and pins.size == layout.size()
  claim if result is some(found) {
    puzzle.is_solved_by(found) and keeps_hinted(found, layout, pins)
  }

  for count in 1..pins_against(known, layout, pins).size {
    for freed in selections(spots_with(pins, :by_hand), count) {
      remaining = List.filled_by(pins.size, at => {
        if pins[at] == :by_hand and freed.has(at) { Pin.loose } else { pins[at] }
      })

      match fit_around(puzzle, layout, remaining, edit tries_left) {
        :found(solution) => return solution
        :gave_up => return none
        :impossible => {}
      }
    }
  }

  none
}

// Every way to choose this many of the spots.
fn selections(spots: [Int], count: Int) -> List<List<Int>> {
  if count == 0 { return [[]] }
  if spots.size < count { return [] }
  selections(spots[1..], count - 1).map(rest => [spots[0]] + rest) + selections(spots[1..], count)
}
