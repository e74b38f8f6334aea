// Pins, which hold tiles as they lie. A board's pins are a list with one item for each spot.
import ./layout { Layout }

// A hint never asks for a pin to come out that an earlier one put in.
pub type Pin = loose | by_hand | by_hint

pub fn no_pins(size: Size) -> List<Pin> {
  claim result.size == size and every pin in result { pin == :loose }

  List.filled(size, Pin.loose)
}

// The spots that have this kind of pin, in reading order.
pub fn spots_with(pins: [Pin], kind: Pin) -> List<Int> {
  claim every spot: Int {
    result.has(spot) == (0 <= spot < pins.size and pins[spot] == kind)
  }

  var spots = List<Int>()
  for spot, pin in pins {
    if pin == kind { spots.push(spot) }
  }

  spots
}

// The pinned spots on which `goal` has a different piece from `layout`, in reading order.
pub fn pins_against(goal: Layout, layout: Layout, pins: [Pin]) -> List<Int> {
  require goal.size() == pins.size and layout.size() == pins.size
  claim every spot: Int {
    result.has(spot)
      == (0 <= spot < pins.size
        and pins[spot] != :loose
        and goal.pieces[spot] != layout.pieces[spot])
  }

  claim result.is_empty() == keeps_pins(goal, layout, pins)

  var spots = List<Int>()
  for spot, pin in pins {
    if pin != :loose and goal.pieces[spot] != layout.pieces[spot] { spots.push(spot) }
  }

  spots
}

// Whether `goal` leaves every pinned tile of `layout` as it lies.
pub spec fn keeps_pins(goal: Layout, layout: Layout, pins: [Pin]) -> Bool {
  every at in 0..pins.size {
    pins[at] == :loose or goal.pieces.get(at) == layout.pieces.get(at)
  }
}

// The same, for just the pins that hints put in.
pub spec fn keeps_hinted(goal: Layout, layout: Layout, pins: [Pin]) -> Bool {
  every at in 0..pins.size {
    pins[at] != :by_hint or goal.pieces.get(at) == layout.pieces.get(at)
  }
}
