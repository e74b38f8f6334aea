// What each tile shows, worked out from the game so that the views only have to draw it.
import /site/src/rules/animals { Creature, Half }
import /site/src/rules/game { Game }
import /site/src/rules/layout { Turns }
import /site/src/rules/shape { Edge, Side }

// `partner` is a number for the half on the other side of the seam, and `seam` is one that both
// halves share.
pub data Joint { creature: Creature, is_wanted: Bool, partner: Int, seam: Int }

// `drawn_on` is the side that the half is on before the tile is turned, and `side` is where it's
// now.
pub data Rim { key drawn_on: Side, side: Side, half: Half, joint: Joint? }

pub data Face {
  key tile: Int,
  spot: Int,
  column: Int,
  row: Int,
  turns: Turns,
  is_pinned: Bool,
  rims: List<Rim>,
}

// These stay in the order of their tiles, so that each keeps its element as it moves.
pub fn faces_of(game: Game) -> List<Face> {
  set = game.puzzle.set
  made = game.creatures()
  List.filled_by(set.tiles.size, tile => {
    spot = game.layout.spot_of(tile)
    turns = game.layout.pieces[spot].turns
    rims = Side.all.map(drawn_on => {
      edge = Edge { spot, side: Side.all[(Int(drawn_on) + turns) % 4] }
      Rim {
        drawn_on,
        side: edge.side,
        half: set.half_at(game.layout, edge),
        joint: joint_at(game, made, edge),
      }
    })

    Face {
      tile,
      spot,
      column: set.shape.column(spot),
      row: set.shape.row(spot),
      turns,
      is_pinned: game.is_pinned(spot),
      rims,
    }
  })
}

fn joint_at(game: Game, made: [Creature], edge: Edge) -> Joint? {
  creature = try game.puzzle.set.creature_at(game.layout, edge)
  other = try game.puzzle.set.shape.facing(edge)
  piece = game.layout.pieces[other.spot]
  Joint {
    creature,
    is_wanted: game.puzzle.census.standing(creature, made) != :too_many,
    partner: piece.tile * 4 + (Int(other.side) + 4 - piece.turns) % 4,
    seam: edge.spot + other.spot,
  }
}

// Such as "Row 1, column 2, pinned: top owl head, right pig body (owl-headed pig), …".
pub fn Face.label(self) -> Text {
  halves = @rims.sorted_by(rim => Int(rim.side)).map(rim => {
    joined = if rim.joint is some(joint) { " ({joint.creature.label()})" } else { "" }
    "{rim.side.name} {rim.half.label()}{joined}"
  })

  "Row {@row + 1}, column {@column + 1}{if @is_pinned { ", pinned" } else { "" }}: {halves.join(", ")}"
}
