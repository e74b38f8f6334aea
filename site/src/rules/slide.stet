// Sliding all the pinned tiles one spot towards a side of the board.
import ./layout { Layout }
import ./pins { Pin }
import ./shape { Edge, Shape, Side }

// How much a spot's number changes with one step towards this side.
pub fn stride(shape: Shape, side: Side) -> Int { side.across + side.down * shape.columns }

// Whether every pinned tile has a spot to go to.
pub fn has_room(shape: Shape, pins: [Pin], side: Side) -> Bool {
  require pins.size == shape.size()
  claim result == every spot in 0..pins.size {
    pins[spot] == :loose or shape.facing(Edge { spot, side }) is not none
  }

  for spot, pin in pins {
    if pin != :loose and shape.facing(Edge { spot, side }) is none { return false }
  }

  true
}

// Each pinned tile changes places with whatever is ahead of it, and the foremost goes first. So a
// loose tile passes back through the pinned ones that reach it, and never past another loose one.
pub fn slid_layout(layout: Layout, pins: [Pin], step: Int) -> Layout {
  require pins.size == layout.size() and step != 0
  require every at in 0..pins.size { pins[at] == :loose or 0 <= at + step < pins.size }
  claim result.size() == layout.size()
  claim every at in 0..pins.size {
    pins[at] == :loose or result.pieces[at + step] == layout.pieces[at]
  }

  claim every piece in result.pieces { layout.pieces.has(piece) }

  var slid = copy layout
  for done in 0..pins.size {
    invariant every at in 0..pins.size {
      if (if step > 0 { at >= pins.size - done } else { at < done }) {
        pins[at] == :loose or slid.pieces[at + step] == layout.pieces[at]
      } else {
        slid.pieces[at] == layout.pieces[at]
      }
    }

    spot = if step > 0 { pins.size - 1 - done } else { done }
    if pins[spot] != :loose { slid = slid.after(:swap(spot, spot + step)) }
  }

  slid
}

pub fn slid_pins(pins: [Pin], step: Int) -> List<Pin> {
  List.filled_by(pins.size, at => {
    if pins.get(at - step) is some(pin) and pin != :loose { Pin.by_hand } else { Pin.loose }
  })
}
