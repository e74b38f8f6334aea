import /site/src/choices { Choice }
import /site/src/levels { Level }
import ./fitting { all_solutions, fit_around, pins_where }
import ./layout { Piece, Turns, in_order }
import ./puzzle { square_puzzle }
import ./search { upside_down }

test "a game is won by its last move, and takes no more" {
  var game = Game(square_puzzle())
  expect game.play(:swap(0, 3)) and not game.is_won()
  expect game.play(:turn(0, 3)) and game.is_won()
  expect not game.play(:turn(0, 1))
  expect game.is_won() and game.moves == 2
}

test "a move that's refused isn't counted" {
  var game = Game(square_puzzle())
  expect not game.play(:swap(1, 1)) and not game.play(:turn(4, 1))
  expect game == Game(square_puzzle())
}

test "a saved layout has to fit the board" {
  expect Game.resume(square_puzzle(), in_order(4), 9)?.moves == 9
  expect Game.resume(square_puzzle(), in_order(6), 9) is none
}

test "following the hints wins every level, in at most two moves for each tile" {
  var game = Game(each(Level.all).puzzle())
  while game.choose_hint() is some(:place(spot)) {
    expect game.play(game.hint_for(spot) else panic("the hint has no move"))
  }

  expect game.is_won() and game.moves <= 2 * game.layout.size()
}

// The claim covers only calls that return, and this shows that the search does, from any mess.
test "hints win a fresh puzzle, however the player has left it" (seed: u32, mess: List<(u8, u8)>) {
  var game = Game(Choice.fresh(:sneeze, seed).puzzle())
  for (one, other) in mess {
    _ = game.play(:swap(one % 6, other % 6))
    _ = game.play(:turn(one % 6, other / 6 % 4))
    if one >= 128 { _ = game.toggle_pin(other % 6) }
    if other >= 128 { _ = game.slide(Side.all[one % 4]) }
  }

  (won, unpinnings) = after_following_hints(game)
  expect won.is_won() and won.moves <= game.moves + 12 and unpinnings <= 1
}

test "a hint finishes the player's own solution, and not the one that was dealt" {
  // With the last tile turned right round, the dealt solution is 2 away, and another is 1 away.
  layout = in_order(4).after(:turn(3, 2)).after(:turn(0, 1))
  var game = Game.resume(square_puzzle(), layout, 0) else panic("it fits")
  expect game.choose_hint() == :place(0) and game.hint_for(0) == :turn(0, 3)
  expect game.hint_for(3) is none
}

// All of a small board's solutions. A large one has too many, so it gets those round each pin.
fn winning_boards(puzzle: Puzzle) -> List<Layout> {
  size = puzzle.start.size()
  if size <= 6 { return all_solutions(puzzle) }
  var found: List<Layout> = [puzzle.solution, upside_down(puzzle.solution)]
  for spot in 0..size {
    var tries_left = 100_000
    pins = pins_where(size, at => at == spot)
    if fit_around(puzzle, puzzle.start, pins, edit tries_left) is :found(one) { found.push(one) }
  }

  found
}

test "on each stop, one hint wins a board that's one swap or one turn from a winning board" {
  set_time_limit(120s)
  puzzle = each(Level.all).puzzle()
  var slips = List<Move>()
  for spot in 0..puzzle.start.size() {
    for turns in 1..4 { slips.push(:turn(spot, turns)) }
    for other in 0..spot { slips.push(:swap(spot, other)) }
  }

  for solution in winning_boards(puzzle) {
    for slip in slips {
      var game = Game.resume(puzzle, solution.after(slip), 0) else panic("it fits")
      if game.is_won() { continue }
      some(:place(spot)) = game.choose_hint() else panic("the hint isn't a move")
      expect game.play(game.hint_for(spot) else panic("the hint has no move")) and game.is_won()
    }
  }
}

test "a later hint doesn't move a tile that an earlier one put in place" {
  pieces = [(4, 3), (3, 0), (8, 0), (7, 2), (5, 0), (1, 2), (0, 3), (6, 0), (2, 2)]
  layout = Layout.of(pieces.map(((tile, turns)) => Piece { tile, turns: Turns(turns) }))
    else panic("no layout")
  var game = Game.resume(Level.hall.puzzle(), layout, 0) else panic("it fits")
  var placed = Map<Int, Piece>()
  while game.choose_hint() is some(:place(spot)) {
    while game.hint_for(spot) is some(move) and game.play(move) {}
    expect game.pin_if_placed(spot)
    for earlier, piece in placed { expect game.layout.pieces[earlier] == piece }
    placed[spot] = game.layout.pieces[spot]
  }

  expect game.is_won()
}

test "only a creature that's new and wanted is a newcomer" {
  solved = Game.resume(square_puzzle(), in_order(4), 0) else panic("it fits")
  other = Game.resume(square_puzzle(), in_order(4).after(:swap(1, 3)), 0) else panic("it fits")
  expect solved.newcomer_since(other) == Creature { head: :owl, body: :pig }
  expect other.newcomer_since(solved) is none
}

test "a pinned tile can't be turned or swapped until it's unpinned" {
  var game = Game(square_puzzle())
  move: Move = each(:turn(1, 1), :swap(1, 2), :swap(2, 1))
  expect game.toggle_pin(1) and not game.play(move)
  expect game.toggle_pin(1) and game == Game(square_puzzle())
  expect game.play(move)
}

test "a win takes the pins out, and a won game takes none" {
  var game = Game(square_puzzle())
  expect game.toggle_pin(1) and game.play(:swap(0, 3)) and game.has_pins()
  expect game.play(:turn(0, 3)) and game.is_won() and not game.has_pins()
  expect not game.toggle_pin(1) and not game.has_pins()
}
