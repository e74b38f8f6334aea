// The keyboard. These lists feed both the handlers and the help. They are functions because the
// prover stops at a constant list of shortcuts when it checks a claim about the whole page.
import widgets/shortcuts { Command }
import /site/src/play
import /site/src/rules/shape { Edge, Side }
import /site/src/selection
import /site/src/taps

pub type TileKey = go(Side) | turn | turn_back | pick | pin

pub type GameKey = slide(Side) | put_down | hint | undo | redo

pub fn tile_keys() -> List<Command<TileKey>> {
  [
    Command { id: :go(:top), label: "Go up", keys: "up" },
    Command { id: :go(:bottom), label: "Go down", keys: "down" },
    Command { id: :go(:left), label: "Go left", keys: "left" },
    Command { id: :go(:right), label: "Go right", keys: "right" },
    Command { id: :turn, label: "Turn the tile", keys: "r" },
    Command { id: :turn_back, label: "Turn it back", keys: "shift+r" },
    Command { id: :pick, label: "Pick up, or swap", keys: "s" },
    Command { id: :pin, label: "Pin, or unpin", keys: "p" },
  ]
}

pub fn game_keys() -> List<Command<GameKey>> {
  [
    Command { id: :slide(:top), label: "Slide the pins up", keys: "shift+up" },
    Command { id: :slide(:bottom), label: "Slide them down", keys: "shift+down" },
    Command { id: :slide(:left), label: "Slide them left", keys: "shift+left" },
    Command { id: :slide(:right), label: "Slide them right", keys: "shift+right" },
    Command { id: :put_down, label: "Put it down", keys: "escape" },
    Command { id: :hint, label: "Hint, or do it", keys: "h" },
    Command { id: :undo, label: "Undo", keys: "mod+z" },
    Command { id: :redo, label: "Redo", keys: "mod+shift+z" },
  ]
}

pub fn press_on_tile(key: TileKey, spot: Int, is_repeat: Bool) {
  if is_repeat and key is not :go(_) { return }
  match key {
    :go(side) => if play.shape.facing(Edge { spot, side }) is some(next) { focus_spot(next.spot) }
    :turn => play.make(:turn(spot, 1))
    :turn_back => play.make(:turn(spot, 3))
    :pick => {
      taps.pick(spot)
      focus_spot(spot)
    }
    :pin => play.toggle_pin(spot)
  }
}

// A key that's held mustn't run through the hints, which would give the puzzle away.
pub fn press_anywhere(key: GameKey, is_repeat: Bool) {
  if is_repeat and key is not :undo | :redo { return }
  match key {
    :slide(side) => play.slide(side)
    :put_down => selection.put_down()
    :hint => play.show_or_follow_hint()
    :undo => play.undo()
    :redo => play.redo()
  }
}

// The focus would otherwise travel with a tile that's swapped away.
pub fn focus_spot(spot: Int) { Window.focus("spot-{spot}") }
