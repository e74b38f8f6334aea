// The tiles in order, with none of them turned.
pub fn in_order(size: Size) -> Layout {
  Layout.of(List.filled_by(size, tile => Piece { tile })) else panic("each tile is there once")
}

test "a swap carries each tile's turn with it" {
  layout = in_order(3).after(:turn(0, 3)).after(:swap(0, 2))
  expect layout.pieces == [Piece { tile: 2 }, Piece { tile: 1 }, Piece { tile: 0, turns: 3 }]
  expect layout.spot_of(0) == 2
}

test "turns add up, and four bring a tile back" {
  expect in_order(1).after(:turn(0, 3)).after(:turn(0, 2)).pieces == [Piece { tile: 0, turns: 1 }]
  expect in_order(1).after(:turn(0, 3)).after(:turn(0, 1)) == in_order(1)
}

test "a move off the board, or one that does nothing, isn't allowed" {
  moves: List<Move> = [:swap(0, 2), :swap(-1, 0), :swap(1, 1), :turn(2, 1), :turn(0, 0)]
  for move in moves { expect not in_order(2).allows(move) }
}

test "a layout can't double a tile or make one up" {
  expect Layout.of([Piece { tile: 0 }, Piece { tile: 0 }]) is none
  expect Layout.of([Piece { tile: 0 }, Piece { tile: 2 }]) is none
}
