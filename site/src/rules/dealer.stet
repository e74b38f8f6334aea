// Makes tiles for a census, by drawing a solved board, cutting it up and scattering it. Nothing
// here is trusted, since `Puzzle.of` checks the result.
import random { Rng }
import ./animals { Animal, Creature, Half, Part, body, head }
import ./census { Census }
import ./layout { Layout, Piece, Turns }
import ./puzzle { Puzzle }
import ./shape { Edge, Shape }
import ./tiles { Tile, TileSet }

const max_attempts = 500

// The same seed always gives the same puzzle, and saved games rely on that from one version to the
// next. Returns none if the census is empty or too large for the board.
pub fn deal(shape: Shape, census: Census, seed: Int) -> Puzzle? {
  if not (1 <= census.total() <= shape.seams().size) { return none }

  var rng = random.new(seed)
  for _ in 0..max_attempts {
    solved = draw_solved_board(shape, census, edit rng)
    if has_lookalikes(solved) { continue }
    puzzle = scatter(shape, solved, census, edit rng) else continue
    if starts_well(puzzle) { return puzzle }
  }

  none
}

fn draw_solved_board(shape: Shape, census: Census, edit rng: Rng) -> List<Tile> {
  cast = cast_of(census)
  var halves = Map<Edge, Half>()
  var waiting = census.lines.flat_map(line => List.filled(line.wanted, line.creature))
  var seams = shape.seams()
  rng.shuffle(edit seams)
  for seam in seams {
    var pair = if waiting.pop() is some(next) {
      halves_of(next)
    } else {
      quiet_pair(cast, edit rng)
    }

    rng.shuffle(edit pair)
    halves[seam] = pair[0]
    halves[shape.facing(seam) else panic("a seam has two edges")] = pair[1]
  }

  // The rim gets the halves of each forbidden creature, so that the census's warning is a real one.
  var bait =
    census.lines.filter(line => line.wanted == 0).flat_map(line => halves_of(line.creature))
  var rim = shape.edges().filter(edge => not halves.has(edge))
  rng.shuffle(edit rim)
  for edge in rim {
    halves[edge] = bait.pop() else Half { animal: pick(cast, edit rng), part: any_part(edit rng) }
  }

  List.filled_by(shape.size(), spot => {
    Tile {
      halves: [
        halves[Edge { spot, side: :top }],
        halves[Edge { spot, side: :right }],
        halves[Edge { spot, side: :bottom }],
        halves[Edge { spot, side: :left }],
      ],
    }
  })
}

// The animals that the census mentions, which are the only ones on the tiles.
fn cast_of(census: Census) -> List<Animal> {
  Animal.all.filter(animal => {
    census.lines.any(line => line.creature.head == animal or line.creature.body == animal)
  })
}

fn halves_of(creature: Creature) -> List<Half> { [head(creature.head), body(creature.body)] }

// Two heads or two bodies, for a seam that makes nothing.
fn quiet_pair(cast: [Animal], edit rng: Rng) -> List<Half> {
  part = any_part(edit rng)
  [Half { animal: pick(cast, edit rng), part }, Half { animal: pick(cast, edit rng), part }]
}

fn pick(cast: [Animal], edit rng: Rng) -> Animal { cast[rng.below(cast.size)] }

fn any_part(edit rng: Rng) -> Part { Part.all[rng.below(2)] }

// A hint to swap two tiles that look the same, or to turn one that wouldn't change, would be silly.
fn has_lookalikes(tiles: [Tile]) -> Bool {
  looks = tiles.flat_map(tile => List.filled_by(4, turns => tile.turned(Turns(turns))))
  Set.of(looks).size < looks.size
}

// The tiles are numbered by where they start, so that their numbers don't give the solution away.
fn scatter(shape: Shape, solved: [Tile], census: Census, edit rng: Rng) -> Puzzle? {
  start = List.filled_by(solved.size, tile => Piece { tile })
  var solution = start.map(piece => piece.turned(Turns(rng.below(4))))
  rng.shuffle(edit solution)

  var tiles: List<Tile> = solved
  for spot, piece in solution {
    tiles[piece.tile] = solved[spot].turned((4 - piece.turns) % 4)
  }

  Puzzle.of(TileSet { shape, tiles }, census, try Layout.of(start), try Layout.of(solution))
}

// A board should open with somebody awake on it, and with most of the work still to do.
fn starts_well(puzzle: Puzzle) -> Bool {
  made = puzzle.set.creatures(puzzle.start)
  not made.is_empty() and 3 * puzzle.census.found(made) <= puzzle.census.total()
}
