// Looks for the solution that's nearest to the player's layout, so that a hint builds on their
// work. Nothing here is trusted, since goals.stet checks what's found.
import ./animals { Creature, Half, join }
import ./distances { gap }
import ./fitting { may_give_up }
import ./layout { Layout, Piece, Turns }
import ./pins { Pin }
import ./puzzle { Puzzle }
import ./shape { Edge, Side }

// The page waits for the search, so it may give up after trying this many pieces. That's fewer than
// fitting.stet allows, since a try here builds lists, where one there only looks up a few counts.
const max_nearest_tries = 400_000

// Returns a solution that's less than `limit` from `layout`, and the nearest unless it gave up.
// The pinned tiles stay as they lie.
pub fn nearer_solution(puzzle: Puzzle, layout: Layout, pins: [Pin], limit: Int) -> Layout? {
  var search = Search.new(puzzle, layout, pins)

  // A short reach is quick to search, so those come first. Each allows one more swap, which is 4.
  for reach in 1..limit + 4 by 4 {
    search.bound = min(reach, limit)
    search.fill_next_spot(0)
    if search.best is not none { break }
  }

  Layout.of(try search.best)
}

// It fills the spots in order, and backs up as soon as a seam makes something that isn't wanted.
type Search {
  puzzle: Puzzle,
  from: Layout,
  placed: List<Piece> = [],
  is_tile_used: List<Bool>,
  is_tile_pinned: List<Bool>,
  // How many more seams may make each creature, or may make nothing.
  allowance: Map<Creature?, Int>,
  bound: Int = 0,
  best: List<Piece>? = none,
  tries: Int = 0,
  may_give_up: Bool,
}

fn Search.new(puzzle: Puzzle, from: Layout, pins: [Pin]) -> Search {
  var allowance = Map<Creature?, Int>()
  for line in puzzle.census.lines { allowance[line.creature] = line.wanted }
  allowance[none] = puzzle.set.shape.seams().size - puzzle.census.total()
  Search {
    puzzle,
    from,
    is_tile_used: List.filled(from.size(), false),
    is_tile_pinned: List.filled_by(from.size(), tile => pins[from.spot_of(tile)] != :loose),
    allowance,
    may_give_up: may_give_up(pins),
  }
}

fn Search.fill_next_spot(edit self, distance: Int) {
  spot = @placed.size
  if spot == @from.size() {
    @best = @placed
    @bound = distance
    return
  }

  current = @from.pieces[spot]
  neighbors = @halves_touching(spot)

  // A later spot whose tile has been taken is sure to add 2 to the distance.
  later = @from.pieces[spot + 1..].map(piece => piece.tile)
  emptied = later.count(tile => @is_tile_used[tile])
  for piece in @free_pieces(current) {
    further = distance + gap(current, piece)
    to_come = 2 * (emptied + if later.has(piece.tile) { 1 } else { 0 })
    if further + to_come >= @bound or (@may_give_up and @tries >= max_nearest_tries) { continue }
    @tries += 1
    @try_piece(piece, neighbors, further)
  }
}

fn Search.try_piece(edit self, piece: Piece, neighbors: [(Side, Half)], distance: Int) {
  made = neighbors.map(((side, half)) => join(half, @puzzle.set.half_of(piece, side)))
  if made.any(one => made.count(other => other == one) > (@allowance.get(one) else 0)) { return }

  for one in made { @allowance[one] -= 1 }
  @is_tile_used[piece.tile] = true
  @placed.push(piece)
  @fill_next_spot(distance)
  _ = @placed.pop()
  @is_tile_used[piece.tile] = false
  for one in made { @allowance[one] += 1 }
}

// The halves that face this spot from above and from the left, where tiles have been placed.
fn Search.halves_touching(self, spot: Int) -> List<(Side, Half)> {
  [Side.top, Side.left].filter_map(side => {
    edge = try @puzzle.set.shape.facing(Edge { spot, side })
    (side, @puzzle.set.half_of(@placed[edge.spot], edge.side))
  })
}

// Each unused tile in each of its turns, starting with the piece that the player has here.
fn Search.free_pieces(self, current: Piece) -> List<Piece> {
  if @is_tile_pinned[current.tile] { return [current] }

  var pieces = List<Piece>()
  for offset in 0..@is_tile_used.size {
    tile = (current.tile + offset) % @is_tile_used.size
    if @is_tile_used[tile] or @is_tile_pinned[tile] { continue }
    for turns in 0..4 {
      pieces.push(Piece { tile, turns: current.turns }.turned(turns))
    }
  }

  pieces
}
