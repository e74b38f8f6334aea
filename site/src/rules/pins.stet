// Pins, which hold tiles as they lie. A board's pins are a list with one item for each spot.

pub type Pin = loose | by_hand

pub fn no_pins(size: Size) -> List<Pin> {
  claim result.size == size and every pin in result { pin == :loose }

  List.filled(size, Pin.loose)
}

// The spots that have this kind of pin, in reading order.
pub fn spots_with(pins: [Pin], kind: Pin) -> List<Int> {
  claim every spot: Int { result.has(spot) == (0 <= spot < pins.size and pins[spot] == kind) }

  var spots = List<Int>()
  for spot, pin in pins {
    if pin == kind { spots.push(spot) }
  }

  spots
}
