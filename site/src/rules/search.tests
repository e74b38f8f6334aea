import /site/src/choices { Choice }
import /site/src/levels { Level }
import ./distances { distance }
import ./fitting { pins_where }
import ./layout { Move }
import ./pins { no_pins }

// Every arrangement of the tiles, with no cleverness.
fn all_layouts(size: Int) -> List<Layout> {
  var partial: List<List<Piece>> = [[]]
  for _ in 0..size {
    var longer = List<List<Piece>>()
    for pieces in partial {
      for tile in 0..size {
        if pieces.any(piece => piece.tile == tile) { continue }
        for turns in 0..4 { longer.push(pieces + [Piece { tile, turns }]) }
      }
    }

    partial = longer
  }

  partial.filter_map(pieces => Layout.of(pieces))
}

fn nearest_unpinned(puzzle: Puzzle, layout: Layout) -> Layout {
  nearer_solution(puzzle, layout, no_pins(layout.size()), 99) else panic("nothing was found")
}

test "on a small board, the search finds a solution as near as trying everything does" {
  puzzle = each(Level.lane, Level.farmyard, Level.pond, Level.hayloft).puzzle()
  layouts = all_layouts(puzzle.start.size())
  solutions = layouts.filter(layout => puzzle.is_solved_by(layout))
  for at in 0..layouts.size by 97 {
    layout = layouts[at]
    nearest = solutions.map(solution => distance(layout, solution)).min() else panic("no solution")
    found = nearest_unpinned(puzzle, layout)
    expect puzzle.is_solved_by(found) and distance(layout, found) == nearest
    expect nearer_solution(puzzle, layout, no_pins(layout.size()), nearest) is none

    spot = at % layout.size()
    keeping = solutions.filter(solution => solution.pieces[spot] == layout.pieces[spot])
    kept = nearer_solution(puzzle, layout, pins_where(layout.size(), one => one == spot), 99)
    expect kept.map(one => keeping.has(one)) != false
    expect kept.map(one => distance(layout, one)) == keeping.map(one => distance(layout, one)).min()
  }
}

test "on the largest board, a solution that's one swap away is found" {
  puzzle = Level.green.puzzle()
  layout = puzzle.solution.after(:swap(each(0..11), 11))
  found = nearest_unpinned(puzzle, layout)
  expect puzzle.is_solved_by(found) and distance(layout, found) <= 4
}

test "at the Town Hall, a solution that's two swaps away is found" {
  pieces = [(6, 1), (8, 0), (5, 0), (0, 2), (4, 0), (3, 2), (2, 1), (7, 3), (1, 2)]
  layout = Layout.of(pieces.map(((tile, turns)) => Piece { tile, turns: Turns(turns) }))
    else panic("no layout")
  puzzle = Level.hall.puzzle()
  expect puzzle.is_solved_by(layout.after(:swap(6, 2)).after(:swap(0, 7)))

  found = nearest_unpinned(puzzle, layout)
  expect puzzle.is_solved_by(found) and distance(layout, found) <= 8
}

// Turning the whole board half round keeps every seam, so it makes another solution.
pub fn upside_down(layout: Layout) -> Layout {
  Layout.of(layout.pieces.reversed().map(piece => piece.turned(2))) else panic("a tile was lost")
}

type Slip = swap(u8, u8) | turn(u8, Turns)

test "on any large board, two moves from a solution, one as near is found" (
  seed: u32,
  slips: [Slip; 2],
) {
  large = Level.all.filter(level => level.rows == 3).map(level => Choice.stop(level))
  for choice in large + [Choice.fresh(:hurricane, seed)] {
    puzzle = choice.puzzle()
    solution = upside_down(puzzle.solution)
    expect puzzle.is_solved_by(solution)

    var layout = solution
    size = layout.size()
    for slip in slips {
      move: Move = match slip {
        :swap(one, other) => :swap(Int(one) % size, Int(other) % size)
        :turn(spot, turns) => :turn(Int(spot) % size, turns)
      }

      if layout.allows(move) { layout = layout.after(move) }
    }

    found = nearest_unpinned(puzzle, layout)
    expect puzzle.is_solved_by(found) and distance(layout, found) <= distance(layout, solution)
  }
}
