// Finds out whether any solution leaves the pinned tiles as they lie. A yes can be checked, but a
// no can't, so this search is proved to miss nothing.
import ./layout { Layout, Piece, Turns }
import ./pins { Pin, keeps_pins, pins_against }
import ./puzzle { Puzzle }
import ./shape { Edge, Shape, Side }
import ./tallies {
  Check, checks_of, count_in, solutions_tally_alike, tallies_of, tally_count, tally_of,
}
import ./tiles { TileSet }

// The page waits for a hint, so all of its calls of `fit_around` share this many tries.
pub const max_fitting_tries = 4_000_000

// With this many tiles loose, or fewer, neither this search nor search.stet's gives up.
const few_loose = 6

pub fn may_give_up(pins: [Pin]) -> Bool { pins.count(pin => pin == :loose) > few_loose }

pub type Fit = found(Layout) | impossible | gave_up

// Each piece that's tried takes one from `tries_left`.
pub fn fit_around(puzzle: Puzzle, layout: Layout, pins: [Pin], edit tries_left: Int) -> Fit {
  require puzzle.set.fits(layout) and pins.size == layout.size()
  claim if result is :found(solution) { wins_keeping(puzzle, solution, layout, pins) }
  claim if result == :impossible {
    every other: Layout { not wins_keeping(puzzle, other, layout, pins) }
  }

  claim if pins.count(pin => pin == :loose) <= 6 { result != :gave_up }

  var trial = Trial {
    pieces: List.filled_by(layout.size(), at => if pins[at] == :loose {
      none
    } else {
      layout.pieces[at]
    }),
    is_used: List.filled_by(layout.size(), tile => pins[layout.spot_of(tile)] != :loose),
    allowance: tallies_of(puzzle),
    tries_left,
    may_give_up: may_give_up(pins),
  }

  checks = checks_in_order(puzzle.set.shape, pins)
  prove every goal: Layout {
    if wins_keeping(puzzle, goal, layout, pins) { trial.leads_to(goal, puzzle.set, checks, 0) }
  } by {
    solutions_tally_alike(puzzle, goal, checks)
  }

  ending = trial.pass(puzzle.set, checks, 0)
  tries_left = trial.tries_left
  match ending {
    :stuck => :impossible
    :gave_up => :gave_up
    :passed => {
      found = Layout.of(trial.pieces.filter_map(piece => piece)) else panic("a tile was doubled")
      if not wins_keeping(puzzle, found, layout, pins) { panic("what was found doesn't win") }
      :found(found)
    }
  }
}

// Whether `other` wins, and leaves each pinned tile of `layout` as it lies.
pub fn wins_keeping(puzzle: Puzzle, other: Layout, layout: Layout, pins: [Pin]) -> Bool {
  require puzzle.set.fits(layout) and pins.size == layout.size()
  claim result == (puzzle.is_solved_by(other) and keeps_pins(other, layout, pins))

  puzzle.is_solved_by(other) and pins_against(other, layout, pins).is_empty()
}

// A board that's partly laid. `pieces` goes by spot, and `is_used` by tile. `allowance` says how
// much may still be added to each tally.
type Trial {
  pieces: List<Piece?>,
  is_used: List<Bool>,
  allowance: List<Int>,
  tries_left: Int,
  may_give_up: Bool,
}

type Ending = passed | stuck | gave_up

// Whether `goal` is a way to finish this board that passes the checks from `next` on.
spec fn Trial.leads_to(self, goal: Layout, set: TileSet, checks: [Check], next: Int) -> Bool {
  set.fits(goal)
    and @pieces.size == goal.size()
    and @is_used.size == goal.size()
    and @allowance.size == tally_count
    and (every at in 0..goal.size() {
      if @pieces[at] is some(piece) {
        goal.pieces[at] == piece
      } else {
        not @is_used[goal.pieces[at].tile]
      }
    })
    and every tally in 0..tally_count {
      count_in(checks[next..], set, goal, tally) <= @allowance[tally]
    }
}

// Goes through the checks from `next` on, and backs up when a tally would be too high.
fn Trial.pass(edit self, set: TileSet, checks: [Check], next: Size) -> Ending {
  claim @may_give_up == old @may_give_up and (@may_give_up or result != :gave_up)
  claim @allowance == old @allowance
  claim if result == :stuck { @pieces == old @pieces and @is_used == old @is_used }
  claim if result == :stuck {
    every goal: Layout { not (old self).leads_to(goal, set, checks, next) }
  }

  if next >= checks.size { return :passed }
  Check { edge, other, is_of_seam } = checks[next]
  here = @pieces[edge.spot] else return @fill(set, checks, next, edge.spot)
  there = @pieces[other.spot] else return @fill(set, checks, next, other.spot)
  tally = tally_of(is_of_seam, set.half_of(here, edge.side), set.half_of(there, other.side))
    else return @pass(set, checks, next + 1)
  if @allowance[tally] <= 0 { return :stuck }
  @allowance[tally] -= 1
  ending = @pass(set, checks, next + 1)
  @allowance[tally] += 1
  ending
}

// Tries each unused tile on an empty spot, in each of its turns.
fn Trial.fill(edit self, set: TileSet, checks: [Check], next: Size, spot: Int) -> Ending {
  proved require 0 <= spot < @pieces.size and @pieces[spot] is none and next < checks.size
  claim @may_give_up == old @may_give_up and (@may_give_up or result != :gave_up)
  claim @allowance == old @allowance
  claim if result == :stuck { @pieces == old @pieces and @is_used == old @is_used }
  claim if result == :stuck {
    every goal: Layout { not (old self).leads_to(goal, set, checks, next) }
  }

  if @may_give_up and @tries_left <= 0 { return :gave_up }
  for tile in 0..@is_used.size {
    invariant every goal: Layout {
      if (old self).leads_to(goal, set, checks, next) { goal.pieces[spot].tile >= tile }
    }

    if @is_used[tile] { continue }
    @is_used[tile] = true
    for turns in 0..4 {
      invariant @is_used == (old @is_used).with_item_at(tile, true)
        and @pieces.with_item_at(spot, none) == old @pieces
      invariant every goal: Layout {
        if (old self).leads_to(goal, set, checks, next) and goal.pieces[spot].tile == tile {
          goal.pieces[spot].turns >= turns
        }
      }

      @tries_left -= 1
      @pieces[spot] = Piece { tile, turns }
      ending = @pass(set, checks, next)
      if ending != :stuck { return ending }
    }

    @is_used[tile] = false
  }

  @pieces[spot] = none
  :stuck
}

// Any order gives the same verdict. This one grows the board out from the pinned tiles, so that a
// wrong piece soon meets a check that rules it out.
fn checks_in_order(shape: Shape, pins: [Pin]) -> List<Check> {
  claim is_permutation(result, checks_of(shape))

  rank = ranks(shape, pins)
  checks_of(shape).sorted_by(check => max(rank[check.edge.spot], rank[check.other.spot]))
}

// When each spot is filled. The next is the one with the most neighbors, and then the leftmost.
fn ranks(shape: Shape, pins: [Pin]) -> List<Int> {
  var rank: List<Int?> = pins.map(pin => if pin == :loose { none } else { 0 })
  var waiting = List.filled_by(shape.size(), spot => spot).filter(spot => pins[spot] == :loose)
  for turn in 1..=waiting.size {
    best = waiting.max_by(spot => {
      neighbors = Side.all.count(side => {
        shape.facing(Edge { spot, side }) is some(edge) and rank[edge.spot] is not none
      })

      (neighbors, -shape.column(spot), -spot)
    }) else break

    rank[best] = turn
    waiting.retain(spot => spot != best)
  }

  rank.map(turn => turn else 0)
}
