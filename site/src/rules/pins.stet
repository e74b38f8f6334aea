// Pins, which hold tiles as they lie. A board's pins are a list with one item for each spot.

pub type Pin = loose | by_hand

pub fn no_pins(size: Size) -> List<Pin> {
  claim result.size == size and every pin in result { pin == :loose }

  List.filled(size, Pin.loose)
}
