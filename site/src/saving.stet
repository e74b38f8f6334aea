// Keeps the game on the table in the browser's storage, and follows what other tabs save there.
// This and play.stet import each other. The game begins from the save, so this has to start first.
import storage
import ./play
import ./progress { Progress }

live saved = storage.slot("progress", Progress {}, on.outside_change: catch_up())
pub live progress = @saved.value

// A frozen tab can miss another's save. This takes it in, just as if it had been heard.
pub fn hear_missed_saves() { @saved.read_again() }

// If this tab has missed a save of its own puzzle, its step is given up, rather than all of theirs.
pub fn save() {
  (chosen, played, hints) = (play.choice, play.game, play.hints_used)
  seen = @progress.in_place_of(chosen)
  is_behind = @saved.change(it => {
    if it.in_place_of(chosen) is some(newest) and newest != seen { return true }
    it.record(chosen, played, hints)
    false
  })

  if is_behind { catch_up() }
}

// Follows what another tab has done to this puzzle, which the next save here would otherwise erase.
fn catch_up() {
  mark = @progress.in_place_of(play.choice) else return
  theirs = mark.game() else return
  is_same = mark.choice == play.choice
    and theirs.layout == play.game.layout
    and theirs.pins == play.game.pins
    and theirs.moves == play.game.moves
    and mark.hints == play.hints_used
  if not is_same { play.lay_out(mark.choice, theirs, mark.hints) }
}
