import ./layout { in_order }
import ./puzzle { square_puzzle }

test "a game is won by its last move, and takes no more" {
  var game = Game(square_puzzle())
  expect game.play(:swap(0, 3)) and not game.is_won()
  expect game.play(:turn(0, 3)) and game.is_won()
  expect not game.play(:turn(0, 1))
  expect game.is_won() and game.moves == 2
}

test "a move that's refused isn't counted" {
  var game = Game(square_puzzle())
  expect not game.play(:swap(1, 1)) and not game.play(:turn(4, 1))
  expect game == Game(square_puzzle())
}

test "a saved layout has to fit the board" {
  expect Game.resume(square_puzzle(), in_order(4), 9)?.moves == 9
  expect Game.resume(square_puzzle(), in_order(6), 9) is none
}
