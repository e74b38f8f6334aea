// A board's tiles, and the creatures that they make when they're laid out.
import ./animals { Creature, Half, join }
import ./layout { Layout, Piece, Turns }
import ./shape { Edge, Shape, Side }

// The halves go clockwise from the top.
pub data Tile { halves: [Half; 4] }

pub fn Tile.half_on(self, side: Side, turns: Turns) -> Half { @halves[(Int(side) + 4 - turns) % 4] }

pub fn Tile.turned(self, turns: Turns) -> Tile {
  Tile {
    halves: [
      @half_on(:top, turns),
      @half_on(:right, turns),
      @half_on(:bottom, turns),
      @half_on(:left, turns),
    ],
  }
}

pub data TileSet { shape: Shape, tiles: List<Tile> } where tiles.size == shape.size()

pub fn TileSet.fits(self, layout: Layout) -> Bool { layout.size() == @tiles.size }

pub fn TileSet.half_of(self, piece: Piece, side: Side) -> Half {
  @tiles[piece.tile].half_on(side, piece.turns)
}

pub fn TileSet.half_at(self, layout: Layout, edge: Edge) -> Half {
  @half_of(layout.pieces[edge.spot], edge.side)
}

// The creature that the half on this edge is part of.
pub fn TileSet.creature_at(self, layout: Layout, edge: Edge) -> Creature? {
  require @fits(layout) and @shape.has(edge.spot)

  // The rim makes nothing, and nor do two heads or two bodies.
  claim (result is not none)
    == (@shape.facing(edge) is some(other)
      and @half_at(layout, edge).part != @half_at(layout, other).part)
  claim if result is some(creature) { creature.has(@half_at(layout, edge)) }

  other = try @shape.facing(edge)
  join(@half_at(layout, edge), @half_at(layout, other))
}

// All that the board makes, which is at most one creature for each inner seam.
pub fn TileSet.creatures(self, layout: Layout) -> List<Creature> {
  require @fits(layout)
  claim result.size <= @shape.seams().size
  claim result.size == @shape.seams().count(seam => @creature_at(layout, seam) is not none)
  claim every kind: Creature {
    result.count(made => made == kind)
      == @shape.seams().count(seam => @creature_at(layout, seam) == kind)
  }

  seams = @shape.seams()
  var made = List<Creature>()
  for seam in seams {
    if @creature_at(layout, seam) is some(creature) { made.push(creature) }
  }

  made
}

// Both sides of a seam belong to the same creature, so neither tile can be drawn joined alone.
pub proof fn both_sides_agree(set: TileSet, layout: Layout, edge: Edge) {
  require set.fits(layout) and set.shape.has(edge.spot)
  claim if set.shape.facing(edge) is some(other) {
    set.creature_at(layout, edge) == set.creature_at(layout, other)
  }
}

// A tile that isn't turned shows its halves as they're listed, and each quarter turn carries every
// half one side clockwise.
pub proof fn turns_go_clockwise(set: TileSet, layout: Layout, spot: Int) {
  require set.fits(layout) and set.shape.has(spot)

  spec piece = layout.pieces[spot]
  spec before = halves_round(set, layout, spot)
  claim if piece.turns == 0 { before == set.tiles[piece.tile].halves }
  claim halves_round(set, layout.after(:turn(spot, 1)), spot)
    == [before[3], before[0], before[1], before[2]]
}

spec fn halves_round(set: TileSet, layout: Layout, spot: Int) -> [Half; 4] {
  require set.fits(layout) and set.shape.has(spot)

  [
    set.half_at(layout, Edge { spot, side: :top }),
    set.half_at(layout, Edge { spot, side: :right }),
    set.half_at(layout, Edge { spot, side: :bottom }),
    set.half_at(layout, Edge { spot, side: :left }),
  ]
}
