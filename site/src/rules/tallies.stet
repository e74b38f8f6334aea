// The counts that every solution of a puzzle has in common. They all have as many seams that make
// each creature, and as many that make nothing. So they leave the same halves spare, too.
import ./animals { Animal, Creature, Half, Part }
import ./census { count_of }
import ./layout { Layout }
import ./puzzle { Puzzle }
import ./shape { Edge, Shape, edges_of_first, edges_round, seams_have_one_name }
import ./tiles { TileSet }

part proofs/tallies

// Something to count: what the seam at `edge` makes, or else whether the half there is spare.
// `other` is the edge that faces it, which is itself on the rim, since no half joins its own kind.
pub data Check { edge: Edge, other: Edge, is_of_seam: Bool }

// The counts are numbered, so that a search can keep them in a list. They come in this order:
// - the seams that make each creature, by its head and then by its body;
// - the seams that make nothing;
// - the spare halves of each animal, with its heads before its bodies.
const animal_count = Animal.all.size
const part_count = Part.all.size
const empty_seams_tally = animal_count * animal_count
const first_spare_tally = empty_seams_tally + 1
pub const tally_count = first_spare_tally + animal_count * part_count

// Which count this adds to, given the two halves that meet there. A half that's joined adds to
// none.
pub fn tally_of(is_of_seam: Bool, half: Half, other: Half) -> Int? {
  if half.part == other.part {
    if is_of_seam {
      empty_seams_tally
    } else {
      first_spare_tally + part_count * Int(half.animal) + Int(half.part)
    }
  } else if not is_of_seam {
    none
  } else if half.part == :head {
    animal_count * Int(half.animal) + Int(other.animal)
  } else {
    animal_count * Int(other.animal) + Int(half.animal)
  }
}

pub fn tally_at(set: TileSet, layout: Layout, check: Check) -> Int? {
  tally_of(check.is_of_seam, set.half_at(layout, check.edge), set.half_at(layout, check.other))
}

pub fn checks_of(shape: Shape) -> List<Check> {
  shape.seams().map(edge => check_at(shape, edge, true))
    + shape.edges().map(edge => check_at(shape, edge, false))
}

fn check_at(shape: Shape, edge: Edge, is_of_seam: Bool) -> Check {
  Check { edge, other: shape.facing(edge) else edge, is_of_seam }
}

pub fn tallies_of(puzzle: Puzzle) -> List<Int> {
  claim result.size == tally_count
  claim every tally in 0..tally_count {
    result[tally] == count_in(checks_of(puzzle.set.shape), puzzle.set, puzzle.solution, tally)
  }

  var tallies = List.filled(tally_count, 0)
  for check in checks_of(puzzle.set.shape) {
    if tally_at(puzzle.set, puzzle.solution, check) is some(tally) { tallies[tally] += 1 }
  }

  tallies
}

pub spec fn count_in(checks: [Check], set: TileSet, layout: Layout, tally: Int) -> Int {
  checks.count(check => tally_at(set, layout, check) == tally)
}

// This is what lets a search drop a board as soon as one of its tallies is too high.
pub proof fn solutions_tally_alike(puzzle: Puzzle, goal: Layout, checks: [Check]) {
  require puzzle.is_solved_by(goal) and is_permutation(checks, checks_of(puzzle.set.shape))
  claim every tally in 0..tally_count {
    count_in(checks, puzzle.set, goal, tally)
      == count_in(checks_of(puzzle.set.shape), puzzle.set, puzzle.solution, tally)
  }

  prove every tally in 0..tally_count {
    count_in(checks, puzzle.set, goal, tally)
      == count_in(checks_of(puzzle.set.shape), puzzle.set, puzzle.solution, tally)
  } by {
    tally_from_outcomes(puzzle.set, goal, tally)
    tally_from_outcomes(puzzle.set, puzzle.solution, tally)
    same_outcomes(puzzle, goal)
    same_halves(puzzle.set, goal, puzzle.solution, tally)
  }
}
