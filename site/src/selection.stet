// What the player has picked out, and what they've just been refused. None of it is saved.
import ./rules/animals { Creature }
import ./rules/shape { Side }

// The spot whose tile is waiting for another to swap with.
pub var picked: Int? = none

// The line of the census whose halves are picked out on the board.
pub var spotlight: Creature? = none

// Why the last thing that the player tried was refused. It lasts until they do something else.
pub type Refusal = pinned(spot: Int) | nothing_pinned | no_room(Side)
pub var refusal: Refusal? = none

pub fn pick_up(spot: Int) {
  @picked = spot
  @refusal = none
}

pub fn put_down() {
  @picked = none
  @refusal = none
}

pub fn toggle_spotlight(creature: Creature) {
  @spotlight = if @spotlight == creature { none } else { creature }
  @refusal = none
}

pub fn clear_spotlight() { @spotlight = none }

pub fn refuse(reason: Refusal) { @refusal = reason }
