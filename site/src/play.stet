// The game that's on the table, and the steps that change it. Each step saves.
import extra/undo { History }
import ./choices { Choice }
import ./rules/game { Game, Hint }
import ./rules/layout { Move }
import ./rules/shape { Side }
import ./saving { save }
import ./selection { clear_spotlight, put_down, refuse }
import ./sound

pub var choice = saving.progress.current
pub var game = saving.progress.bookmark(@choice)?.game() else Game(@choice.puzzle())
var history = History<Game>.new()

// A hint about a spot lasts until the right tile lies there the right way round.
pub var hint: Hint? = none
pub var hints_used: Size = saving.progress.bookmark(@choice)?.hints else 0

pub live shape = @game.puzzle.set.shape
pub live census = @game.puzzle.census
pub live made = @game.creatures()
pub live is_won = @game.is_won()
pub live can_undo = @history.can_undo() and not @is_won
pub live can_start_over = @game.moves > 0 or @game.has_pins()
pub live hinted_move: Move? = if @hint is some(:place(spot)) { @game.hint_for(spot) } else { none }

// Takes a puzzle up where it was left, or from the start if it was won.
pub fn open(chosen: Choice) {
  if chosen == @choice and not @is_won { return save() }
  if saving.progress.bookmark(chosen) is some(mark) and not mark.is_won {
    lay_out(chosen, mark.game() else Game(chosen.puzzle()), mark.hints)
  } else {
    lay_out(chosen, Game(chosen.puzzle()), 0)
  }

  save()
}

// Puts a game on the table, with nothing to undo. It doesn't save.
pub fn lay_out(chosen: Choice, first: Game, hints: Size) {
  @choice = chosen
  @game = first
  @hints_used = hints
  @history.clear()
  clear_spotlight()
  clear_marks()
}

pub fn make(move: Move) {
  if @game.pin_against(move) is some(spot) { return refuse(:pinned(spot)) }
  put_down()
  before = @game
  if not @game.play(move) { return }
  if @hint is some(:place(spot)) and @game.pin_if_placed(spot) { @hint = none }
  if @is_won { @hint = none }
  finish_move(before)
}

pub fn slide(side: Side) {
  if @is_won { return }
  before = @game
  if not @game.slide(side) {
    return refuse(if @game.has_pins() { :no_room(side) } else { :nothing_pinned })
  }

  clear_marks()
  finish_move(before)
}

fn finish_move(before: Game) {
  sound.clack()
  if @game.newcomer_since(before) is some(creature) { sound.call(creature.head) }
  @history.record(before)
  if @is_won { clear_spotlight() }
  save()
}

pub fn toggle_pin(spot: Int) {
  before = @game
  if not @game.toggle_pin(spot) { return }
  clear_marks()
  @history.record(before)
  save()
}

pub fn undo() {
  if @is_won or not @history.undo(edit @game) { return }
  clear_marks()
  save()
}

pub fn redo() {
  if @is_won or not @history.redo(edit @game) { return }
  clear_marks()
  save()
}

// This is a step like any other, so Undo takes it back. After a win it's a new game, with no hints
// used.
pub fn start_over() {
  if @is_won { return open(@choice) }
  clear_marks()
  @history.record(@game)
  @game = Game(@game.puzzle)
  save()
}

// The Hint button, which says "Do it" while a hint is showing.
pub fn show_or_follow_hint() {
  if @hinted_move is some(move) { return make(move) }
  if @hint is some(:unpin(spots, _)) { return take_out(spots) }
  put_down()
  @hint = @game.choose_hint()
  if @hint is not none { @hints_used += 1 }
  save()
}

fn take_out(spots: [Int]) {
  @history.record(@game)
  @game.unpin(spots)
  clear_marks()
  save()
}

fn clear_marks() {
  put_down()
  @hint = none
}
