// What's remembered between visits.
import json { Json }
import ./choices { Choice, Strength }
import ./levels { Level }
import ./rules/animals { Creature }
import ./rules/game { Game }
import ./rules/layout { Layout, Piece }

// Where a puzzle was left. Its tiles aren't saved, since they can be dealt again.
pub data Bookmark { choice: Choice, pieces: List<Piece>, moves: Size, hints: Size, is_won: Bool }

pub data Score { level: Level, moves: Size, hints: Size }

pub data Progress {
  current: Choice = :stop(:gate),
  // There's at most one for each level, and one for each strength of fresh puzzle.
  bookmarks: List<Bookmark> = [],
  // The best for each level that's been won.
  scores: List<Score> = [],
  // The kinds of creature that have been in a parade.
  sightings: List<Creature> = [],
}

pub Progress is Json

pub fn Progress.record(edit self, choice: Choice, game: Game, hints: Size) {
  (moves, is_won) = (Size(game.moves), game.is_won())
  @current = choice
  @bookmarks.retain(bookmark => not share_a_place(bookmark.choice, choice))
  @bookmarks.push(Bookmark { choice, pieces: game.layout.pieces, moves, hints, is_won })
  if not is_won { return }

  if choice is :stop(level) { @keep_if_best(Score { level, moves, hints }) }
  for creature in game.creatures() {
    if not @sightings.has(creature) { @sightings.push(creature) }
  }
}

fn share_a_place(one: Choice, other: Choice) -> Bool {
  match (one, other) {
    (:fresh(strength, _), :fresh(other_strength, _)) => strength == other_strength
    else => one == other
  }
}

// Fewer hints are better, and then fewer moves.
fn Progress.keep_if_best(edit self, score: Score) {
  if @score(score.level) is some(best) and (best.hints, best.moves) <= (score.hints, score.moves) {
    return
  }

  @scores.retain(other => other.level != score.level)
  @scores.push(score)
}

pub fn Progress.score(self, level: Level) -> Score? {
  @scores.first_where(score => score.level == level)
}

pub fn Progress.bookmark(self, choice: Choice) -> Bookmark? {
  @bookmarks.first_where(bookmark => bookmark.choice == choice)
}

// The fresh puzzle of this strength that's been dealt and not yet won.
pub fn Progress.unfinished(self, strength: Strength) -> Choice? {
  @bookmarks.first_where(
    mark => share_a_place(mark.choice, :fresh(strength, 0)) and not mark.is_won
  )?.choice
}

// Returns none if what was saved isn't a layout of this puzzle's tiles.
pub fn Bookmark.game(self) -> Game? {
  Game.resume(@choice.puzzle(), try Layout.of(@pieces), @moves)
}
