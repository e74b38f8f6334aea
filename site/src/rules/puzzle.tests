import ./census { Line }
import ./layout { in_order }
import ./tiles { square }

fn square_census() -> Census {
  Census.of([
    Line { creature: Creature { head: :owl, body: :pig }, wanted: 1 },
    Line { creature: Creature { head: :goat, body: :goat }, wanted: 1 },
  ]) else panic("no creature is repeated")
}

// It's solved by the tiles in order, and starts with two of them swapped and one turned.
pub fn square_puzzle() -> Puzzle {
  start = in_order(4).after(:turn(0, 1)).after(:swap(0, 3))
  Puzzle.of(square, square_census(), start, in_order(4)) else panic("it's a fair puzzle")
}

test "a puzzle is refused if its solution is wrong, or if it starts out solved" {
  wrong = square_puzzle().start
  expect Puzzle.of(square, square_census(), wrong, wrong) is none
  expect Puzzle.of(square, square_census(), wrong, in_order(3)) is none
  expect Puzzle.of(square, square_census(), in_order(4), in_order(4)) is none
}

test "a layout other than the puzzle's own solution wins too" {
  // The last tile is in no creature, and turned right round it shows a fish's head and a pig's
  // body.
  expect square_puzzle().is_solved_by(in_order(4).after(:turn(3, 2)))
  expect not square_puzzle().is_solved_by(in_order(4).after(:turn(3, 1)))
}
