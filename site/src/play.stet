// The game that's on the table, and what the player can do to it.
import ./levels { Level }
import ./rules/game { Game }
import ./rules/layout { Move }

pub var level = Level.gate
pub var game = Game(@level.puzzle())

pub live shape = @game.puzzle.set.shape
pub live census = @game.puzzle.census
pub live made = @game.creatures()
pub live is_won = @game.is_won()

pub fn make(move: Move) { _ = @game.play(move) }
