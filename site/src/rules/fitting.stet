// Finds out whether any solution leaves certain tiles as they lie. A yes can be checked, but a no
// can't, so this search is proved to miss nothing.
import ./layout { Layout, Piece, Turns }
import ./puzzle { Puzzle }
import ./shape { Edge, Shape, Side }
import ./tallies {
  Check, checks_of, count_in, solutions_tally_alike, tallies_of, tally_count, tally_of,
}
import ./tiles { TileSet }

// With this many tiles loose, or fewer, a search never gives up.
pub const few_loose = 6

pub type Fit = found(Layout) | impossible | gave_up

// `is_kept` goes by spot. Each piece that's tried takes one from `tries_left`.
pub fn fit_around(puzzle: Puzzle, layout: Layout, is_kept: [Bool], edit tries_left: Int) -> Fit {
  require puzzle.set.fits(layout) and is_kept.size == layout.size()
  claim if result is :found(solution) { wins_keeping(puzzle, solution, layout, is_kept) }
  claim if result == :impossible {
    every other: Layout { not wins_keeping(puzzle, other, layout, is_kept) }
  }

  claim if is_kept.count(kept => not kept) <= 6 { result != :gave_up }

  var trial = Trial {
    pieces: List.filled_by(layout.size(), at => if is_kept[at] { layout.pieces[at] } else { none }),
    is_used: List.filled_by(layout.size(), tile => is_kept[layout.spot_of(tile)]),
    allowance: tallies_of(puzzle),
    tries_left,
    may_give_up: is_kept.count(kept => not kept) > few_loose,
  }

  checks = checks_in_order(puzzle.set.shape, is_kept)
  prove every goal: Layout {
    if wins_keeping(puzzle, goal, layout, is_kept) { trial.leads_to(goal, puzzle.set, checks, 0) }
  } by {
    solutions_tally_alike(puzzle, goal, checks)
  }

  ending = trial.pass(puzzle.set, checks, 0)
  tries_left = trial.tries_left
  match ending {
    :stuck => :impossible
    :gave_up => :gave_up
    :passed => {
      found = Layout.of(trial.pieces.filter_map(piece => piece)) else panic("a tile was doubled")
      if not wins_keeping(puzzle, found, layout, is_kept) { panic("what was found doesn't win") }
      :found(found)
    }
  }
}

// Whether `other` wins, and has the same pieces as `layout` on the spots that are kept.
pub fn wins_keeping(puzzle: Puzzle, other: Layout, layout: Layout, is_kept: [Bool]) -> Bool {
  require puzzle.set.fits(layout) and is_kept.size == layout.size()
  claim result
    == (puzzle.is_solved_by(other)
      and every at in 0..is_kept.size { not is_kept[at] or other.pieces[at] == layout.pieces[at] })

  if not puzzle.is_solved_by(other) { return false }
  for at, kept in is_kept {
    if kept and other.pieces[at] != layout.pieces[at] { return false }
  }

  true
}

// A board that's partly laid. `pieces` goes by spot, and `is_used` by tile. `allowance` says how
// much may still be added to each tally.
type Trial {
  pieces: List<Piece?>,
  is_used: List<Bool>,
  allowance: List<Int>,
  tries_left: Int,
  may_give_up: Bool,
}

type Ending = passed | stuck | gave_up

// Whether `goal` is a way to finish this board that passes the checks from `next` on.
spec fn Trial.leads_to(self, goal: Layout, set: TileSet, checks: [Check], next: Int) -> Bool {
  set.fits(goal)
    and @pieces.size == goal.size()
    and @is_used.size == goal.size()
    and @allowance.size == tally_count
    and (every at in 0..goal.size() {
      if @pieces[at] is some(piece) {
        goal.pieces[at] == piece
      } else {
        not @is_used[goal.pieces[at].tile]
      }
    })
    and every tally in 0..tally_count {
      count_in(checks[next..], set, goal, tally) <= @allowance[tally]
    }
}

// Goes through the checks from `next` on, and backs up when a tally would be too high.
fn Trial.pass(edit self, set: TileSet, checks: [Check], next: Size) -> Ending {
  claim @may_give_up == old @may_give_up and (@may_give_up or result != :gave_up)
  claim @allowance == old @allowance
  claim if result == :stuck { @pieces == old @pieces and @is_used == old @is_used }
  claim if result == :stuck {
    every goal: Layout { not (old self).leads_to(goal, set, checks, next) }
  }

  if next >= checks.size { return :passed }
  Check { edge, other, is_of_seam } = checks[next]
  here = @pieces[edge.spot] else return @fill(set, checks, next, edge.spot)
  there = @pieces[other.spot] else return @fill(set, checks, next, other.spot)
  tally = tally_of(is_of_seam, set.half_of(here, edge.side), set.half_of(there, other.side))
    else return @pass(set, checks, next + 1)
  if @allowance[tally] <= 0 { return :stuck }
  @allowance[tally] -= 1
  ending = @pass(set, checks, next + 1)
  @allowance[tally] += 1
  ending
}

// Tries each unused tile on an empty spot, in each of its turns.
fn Trial.fill(edit self, set: TileSet, checks: [Check], next: Size, spot: Int) -> Ending {
  proved require 0 <= spot < @pieces.size and @pieces[spot] is none and next < checks.size
  claim @may_give_up == old @may_give_up and (@may_give_up or result != :gave_up)
  claim @allowance == old @allowance
  claim if result == :stuck { @pieces == old @pieces and @is_used == old @is_used }
  claim if result == :stuck {
    every goal: Layout { not (old self).leads_to(goal, set, checks, next) }
  }

  if @may_give_up and @tries_left <= 0 { return :gave_up }
  for tile in 0..@is_used.size {
    invariant every goal: Layout {
      if (old self).leads_to(goal, set, checks, next) { goal.pieces[spot].tile >= tile }
    }

    if @is_used[tile] { continue }
    @is_used[tile] = true
    for turns in 0..4 {
      invariant @is_used == (old @is_used).with_item_at(tile, true)
        and @pieces.with_item_at(spot, none) == old @pieces
      invariant every goal: Layout {
        if (old self).leads_to(goal, set, checks, next) and goal.pieces[spot].tile == tile {
          goal.pieces[spot].turns >= turns
        }
      }

      @tries_left -= 1
      @pieces[spot] = Piece { tile, turns }
      ending = @pass(set, checks, next)
      if ending != :stuck { return ending }
    }

    @is_used[tile] = false
  }

  @pieces[spot] = none
  :stuck
}

// Any order gives the same verdict. This one grows the board out from the kept tiles, so that a
// wrong piece soon meets a check that rules it out.
fn checks_in_order(shape: Shape, is_kept: [Bool]) -> List<Check> {
  claim is_permutation(result, checks_of(shape))

  rank = ranks(shape, is_kept)
  checks_of(shape).sorted_by(check => max(rank[check.edge.spot], rank[check.other.spot]))
}

// When each spot is filled. The next is the one with the most neighbors, and then the leftmost.
fn ranks(shape: Shape, is_kept: [Bool]) -> List<Int> {
  var rank: List<Int?> = is_kept.map(kept => if kept { 0 } else { none })
  var waiting = List.filled_by(shape.size(), spot => spot).filter(spot => not is_kept[spot])
  for turn in 1..=waiting.size {
    best = waiting.max_by(spot => {
      neighbors = Side.all.count(side => {
        shape.facing(Edge { spot, side }) is some(edge) and rank[edge.spot] is not none
      })

      (neighbors, -shape.column(spot), -spot)
    }) else break

    rank[best] = turn
    waiting.retain(spot => spot != best)
  }

  rank.map(turn => turn else 0)
}
