// How far one layout is from another, and the moves that bring it nearer.
import ./layout { Layout, Move, Piece }

// A piece is 0 from its goal if it's right, 1 if it only needs turning, and 2 if it's the wrong
// tile.
pub fn gap(piece: Piece, goal: Piece) -> Int {
  if piece.tile != goal.tile { 2 } else if piece.turns != goal.turns { 1 } else { 0 }
}

pub fn distance(layout: Layout, goal: Layout) -> Int {
  require layout.size() == goal.size()
  claim (result == 0) == (layout == goal)
  claim 0 <= result <= 2 * layout.size()

  gaps(layout.pieces, goal.pieces, layout.size())
}

// The total of the gaps on the first `count` spots.
fn gaps(pieces: [Piece], goal: [Piece], count: Size) -> Int {
  require count <= pieces.size and count <= goal.size
  claim 0 <= result <= 2 * count
  claim (result == 0) == every at in 0..count { pieces[at] == goal[at] }

  if count == 0 { return 0 }
  gaps(pieces, goal, count - 1) + gap(pieces[count - 1], goal[count - 1])
}

pub fn first_wrong_spot(layout: Layout, goal: Layout) -> Int? {
  require layout.size() == goal.size()
  claim (result is none) == (layout == goal)
  claim if result is some(spot) {
    0 <= spot < layout.size() and layout.pieces[spot] != goal.pieces[spot]
  }

  for spot, piece in layout.pieces {
    if piece != goal.pieces[spot] { return spot }
  }

  none
}

// The move that brings the goal's tile to this spot, or turns it if it's there already.
pub fn step_toward(layout: Layout, goal: Layout, spot: Int) -> Move? {
  require layout.size() == goal.size() and 0 <= spot < layout.size()
  claim (result is none) == (layout.pieces[spot] == goal.pieces[spot])
  claim if result is some(move) {
    layout.allows(move) and distance(layout.after(move), goal) < distance(layout, goal)
  }

  // It never undoes a tile that's already right.
  claim if result is some(move) {
    every at in 0..layout.size() {
      layout.pieces[at] != goal.pieces[at] or layout.after(move).pieces[at] == goal.pieces[at]
    }
  }

  // If the goal is one move away, this is the only step that it takes.
  claim every only: Move {
    if result is some(move) and layout.allows(only) and layout.after(only) == goal {
      layout.after(move) == goal
    }
  }

  (piece, wanted) = (layout.pieces[spot], goal.pieces[spot])
  if piece == wanted { return none }
  move: Move = if piece.tile == wanted.tile {
    :turn(spot, (wanted.turns + 4 - piece.turns) % 4)
  } else {
    :swap(layout.spot_of(wanted.tile), spot)
  }

  proof gaps_shrink(layout.pieces, layout.after(move).pieces, goal.pieces, spot, layout.size())
  move
}

// If one gap shrinks and none grows, then their total shrinks.
proof fn gaps_shrink(before: [Piece], after: [Piece], goal: [Piece], spot: Int, count: Size) {
  require before.size == goal.size and after.size == goal.size
  require count <= goal.size and 0 <= spot < goal.size
  require every at in 0..goal.size { gap(after[at], goal[at]) <= gap(before[at], goal[at]) }
  require gap(after[spot], goal[spot]) < gap(before[spot], goal[spot])
  claim gaps(after, goal, count) <= gaps(before, goal, count)
  claim if spot < count { gaps(after, goal, count) < gaps(before, goal, count) }

  if count > 0 { gaps_shrink(before, after, goal, spot, count - 1) }
}
