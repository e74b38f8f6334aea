// Finds out whether any solution leaves certain tiles as they lie. A yes can be checked, but a no
// can't, so this search is proved to miss nothing.
import ./animals { Creature, join }
import ./layout { Layout, Piece, Turns }
import ./puzzle { Puzzle }
import ./shape { Edge, Shape, Side }
import ./tiles { TileSet }

// With this many tiles loose, or fewer, a search never gives up.
pub const few_loose = 6

pub type Fit = found(Layout) | impossible | gave_up

// `is_kept` goes by spot. Each piece that's tried takes one from `tries_left`.
pub fn fit_around(puzzle: Puzzle, layout: Layout, is_kept: [Bool], edit tries_left: Int) -> Fit {
  require puzzle.set.fits(layout) and is_kept.size == layout.size()
  claim if result is :found(solution) { wins_keeping(puzzle, solution, layout, is_kept) }
  claim if result == :impossible {
    every other: Layout { not wins_keeping(puzzle, other, layout, is_kept) }
  }

  claim if is_kept.count(kept => not kept) <= 6 { result != :gave_up }

  var trial = Trial {
    pieces: List.filled_by(layout.size(), at => if is_kept[at] { layout.pieces[at] } else { none }),
    is_used: List.filled_by(layout.size(), tile => is_kept[layout.spot_of(tile)]),
    allowance: allowance_of(puzzle),
    tries_left,
    may_give_up: is_kept.count(kept => not kept) > few_loose,
  }

  ending = trial.close_seams(puzzle.set, seams_in_order(puzzle.set.shape, is_kept), 0)
  tries_left = trial.tries_left
  match ending {
    :stuck => :impossible
    :gave_up => :gave_up
    :closed => {
      found = Layout.of(trial.pieces.filter_map(piece => piece)) else panic("a tile was doubled")
      if not wins_keeping(puzzle, found, layout, is_kept) { panic("what was found doesn't win") }
      :found(found)
    }
  }
}

// Whether `other` wins, and has the same pieces as `layout` on the spots that are kept.
pub fn wins_keeping(puzzle: Puzzle, other: Layout, layout: Layout, is_kept: [Bool]) -> Bool {
  require puzzle.set.fits(layout) and is_kept.size == layout.size()
  claim result
    == (puzzle.is_solved_by(other)
      and every at in 0..is_kept.size { not is_kept[at] or other.pieces[at] == layout.pieces[at] })

  if not puzzle.is_solved_by(other) { return false }
  for at, kept in is_kept {
    if kept and other.pieces[at] != layout.pieces[at] { return false }
  }

  true
}

data Seam { one: Edge, other: Edge }

// A board that's partly laid. `pieces` goes by spot, and `is_used` by tile. `allowance` says how
// many more seams may make each creature, or may make nothing, and goes by `number_of`.
type Trial {
  pieces: List<Piece?>,
  is_used: List<Bool>,
  allowance: List<Int>,
  tries_left: Int,
  may_give_up: Bool,
}

type Ending = closed | stuck | gave_up

const outcomes = 37

fn number_of(made: Creature?) -> Int {
  if made is some(creature) { 1 + 6 * Int(creature.head) + Int(creature.body) } else { 0 }
}

// Every solution makes what the puzzle's own does.
fn allowance_of(puzzle: Puzzle) -> List<Int> {
  made =
    puzzle.set.shape.seams().map(seam => number_of(puzzle.set.creature_at(puzzle.solution, seam)))
  List.filled_by(outcomes, number => made.count(other => other == number))
}

// Goes through the seams from `next` on, and backs up when one makes what isn't allowed.
fn Trial.close_seams(edit self, set: TileSet, seams: [Seam], next: Size) -> Ending {
  seam = seams.get(next) else return :closed
  one = @pieces[seam.one.spot] else return @fill(set, seams, next, seam.one.spot)
  other = @pieces[seam.other.spot] else return @fill(set, seams, next, seam.other.spot)
  made = number_of(join(set.half_of(one, seam.one.side), set.half_of(other, seam.other.side)))
  if @allowance[made] <= 0 { return :stuck }
  @allowance[made] -= 1
  ending = @close_seams(set, seams, next + 1)
  @allowance[made] += 1
  ending
}

// Tries each unused tile on an empty spot, in each of its turns.
fn Trial.fill(edit self, set: TileSet, seams: [Seam], next: Size, spot: Int) -> Ending {
  if @may_give_up and @tries_left <= 0 { return :gave_up }
  for tile in 0..@is_used.size {
    if @is_used[tile] { continue }
    @is_used[tile] = true
    for turns in 0..4 {
      @tries_left -= 1
      @pieces[spot] = Piece { tile, turns }
      ending = @close_seams(set, seams, next)
      if ending != :stuck { return ending }
    }

    @is_used[tile] = false
  }

  @pieces[spot] = none
  :stuck
}

// Any order gives the same verdict. This one grows the board out from the kept tiles, so that a
// wrong piece soon meets a seam that rules it out.
fn seams_in_order(shape: Shape, is_kept: [Bool]) -> List<Seam> {
  rank = ranks(shape, is_kept)
  shape.seams()
    .map(one => Seam { one, other: shape.facing(one) else panic("a seam has two edges") })
    .sorted_by(seam => max(rank[seam.one.spot], rank[seam.other.spot]))
}

// When each spot is filled. The next is the one with the most neighbors, and then the leftmost.
fn ranks(shape: Shape, is_kept: [Bool]) -> List<Int> {
  var rank: List<Int?> = is_kept.map(kept => if kept { 0 } else { none })
  var waiting = List.filled_by(shape.size(), spot => spot).filter(spot => not is_kept[spot])
  for turn in 1..=waiting.size {
    best = waiting.max_by(spot => {
      neighbors = Side.all.count(side => {
        shape.facing(Edge { spot, side }) is some(edge) and rank[edge.spot] is not none
      })

      (neighbors, -shape.column(spot), -spot)
    }) else break

    rank[best] = turn
    waiting.retain(spot => spot != best)
  }

  rank.map(turn => turn else 0)
}
