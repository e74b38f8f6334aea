import /site/src/levels { Level }
import ./game { Game }
import ./layout { Piece }

// README.md's rule, a line at a time. Each spot has its piece, and whether that's pinned.
fn plain_slide(columns: Int, board: [(Piece, Bool)], side: Side) -> List<(Piece, Bool)>? {
  if not board.any(one => one.1) { return none }
  is_across = side is :left | :right
  shift = if side is :right | :bottom { 1 } else { -1 }
  var after: List<(Piece, Bool)> = board
  for number in 0..4 {
    line = List
      .filled_by(board.size, at => at)
      .filter(at => number == if is_across { at / columns } else { at % columns })
    var remaining = copy line
    for place, at in line {
      if not board[at].1 { continue }
      to = try line.get(place + shift)
      after[to] = board[at]
      remaining.retain(other => other != to)
    }

    for place, at in line.filter(one => not board[one].1) { after[remaining[place]] = board[at] }
  }

  after
}

fn board_of(game: Game) -> List<(Piece, Bool)> {
  List.filled_by(game.pins.size, at => (game.layout.pieces[at], game.is_pinned(at)))
}

test "every set of pins, on every shape of board, slides each way as the rule says" {
  set_time_limit(120s)
  level = each(Level.gate, Level.lane, Level.farmyard, Level.bakery, Level.hall, Level.green)
  var start = Game(level.puzzle())
  expect start.play(:turn(0, 1)) and not start.is_won()
  for chosen in 0..2.pow(start.pins.size) {
    var pinned = copy start
    pinned.resume_pins(List.filled_by(12, at => at).filter(at => chosen / 2.pow(at) % 2 == 1))
    for side in Side.all {
      var game = copy pinned
      is_made = game.slide(side)
      if plain_slide(level.columns, board_of(pinned), side) is some(wanted) {
        expect is_made and game.moves == 2
        expect board_of(game) == wanted.map(one => (one.0, one.1 and not game.is_won()))
      } else {
        expect not is_made and game == pinned
      }
    }
  }
}
