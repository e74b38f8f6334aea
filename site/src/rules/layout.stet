// Where each tile lies and how it's turned, and the two moves that change that.

// Quarter turns, clockwise.
pub type Turns = Int where 0 <= it <= 3

// `tile` is the tile's number in its set.
pub data Piece { tile: Int, turns: Turns = 0 }

pub type Move = swap(one: Int, other: Int) | turn(spot: Int, turns: Turns)

// The piece on each spot. No tile is ever lost or doubled.
pub type Layout { pub readonly pieces: List<Piece> }
  claim has_each_tile_once(@pieces)

fn has_each_tile_once(pieces: [Piece]) -> Bool {
  claim result == every at in 0..pieces.size {
    0 <= pieces[at].tile < pieces.size
      and count_tile(pieces, at) > 0
      and every earlier in 0..at { pieces[earlier].tile != pieces[at].tile }
  }

  for at, piece in pieces {
    if not (0 <= piece.tile < pieces.size) or count_tile(pieces, at) == 0 { return false }
    if pieces[..at].any(earlier => earlier.tile == piece.tile) { return false }
  }

  true
}

fn count_tile(pieces: [Piece], tile: Int) -> Int { pieces.count(piece => piece.tile == tile) }

pub fn Layout.of(pieces: [Piece]) -> Layout? {
  claim (result is not none) == has_each_tile_once(pieces)
  claim if result is some(layout) { layout.pieces == pieces }

  if has_each_tile_once(pieces) { Layout { pieces } } else { none }
}

pub fn Layout.size(self) -> Size { @pieces.size }

pub fn Layout.spot_of(self, tile: Int) -> Int {
  require 0 <= tile < @size()
  claim never panics
  claim 0 <= result < @size() and @pieces[result].tile == tile

  prove 0 <= @pieces[tile].tile and count_tile(@pieces, tile) > 0
  @pieces.find_where(piece => piece.tile == tile) else panic("a layout has every tile")
}

// A move has to stay on the board, and has to change something.
pub fn Layout.allows(self, move: Move) -> Bool {
  // This goes by what would happen to the pieces, so no move that would change one is refused.
  claim result == match move {
    :swap(one, other) =>
      @pieces.get(one) is some(first) and @pieces.get(other) is some(second) and first != second
    :turn(spot, turns) => @pieces.get(spot) is some(piece) and piece.turned(turns) != piece
  }

  match move {
    :swap(one, other) => 0 <= one < @size() and 0 <= other < @size() and one != other
    :turn(spot, turns) => 0 <= spot < @size() and turns != 0
  }
}

// Every move that it allows, with the turns first.
pub fn Layout.moves(self) -> List<Move> {
  claim every move: Move { result.has(move) == @allows(move) }

  var moves = List<Move>()
  for spot in 0..@size() {
    invariant every move: Move {
      moves.has(move) == (move is :turn(at, _) and at < spot and @allows(move))
    }

    for turns in 1..4 { moves.push(:turn(spot, turns)) }
  }

  for one in 0..@size() {
    for other in 0..@size() {
      invariant every move: Move {
        moves.has(move)
          == (@allows(move)
            and not (move is :swap(at, to) and (at > one or (at == one and to >= other))))
      }

      if other != one { moves.push(:swap(one, other)) }
    }
  }

  moves
}

pub fn Layout.after(self, move: Move) -> Layout {
  require @allows(move)
  claim result.size() == @size() and result != self
  claim every at in 0..@size() {
    result.pieces[at] == match move {
      :swap(one, other) if at == one => @pieces[other]
      :swap(one, other) if at == other => @pieces[one]
      :turn(spot, turns) if at == spot => @pieces[at].turned(turns)
      else => @pieces[at]
    }
  }

  var pieces = copy @pieces
  match move {
    :swap(one, other) => pieces.swap(one, other)
    :turn(spot, turns) => pieces[spot] = pieces[spot].turned(turns)
  }

  Layout { pieces }
}

pub fn Piece.turned(self, turns: Turns) -> Piece {
  claim result.tile == @tile
  claim result.turns == @turns + turns or result.turns == @turns + turns - 4

  Piece { tile: @tile, turns: (@turns + turns) % 4 }
}
