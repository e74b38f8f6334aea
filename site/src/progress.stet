// What's remembered between visits.
//
// A saved board is "unfinished" until it's won, even if it hasn't been touched. The page calls that
// "under way". It has "work" on it if it's unfinished and also has moves or the player's pins.
import json { Json }
import ./choices { Choice, Request, Strength }
import ./levels { Level }
import ./rules/animals { Creature }
import ./rules/game { Game }
import ./rules/layout { Layout, Piece }
import ./rules/pins { spots_with }

// Where a puzzle was left. Its tiles aren't saved, since they can be dealt again.
pub data Bookmark {
  choice: Choice,
  pieces: List<Piece>,
  moves: Size,
  hints: Size,
  is_won: Bool,
  // The goal of its hints, under the name that saves have for it, and the spots that they pinned.
  // The oldest saves have neither.
  guide: List<Piece> = [],
  hinted: List<Int> = [],
  // The spots that the player has pinned.
  pinned: List<Int> = [],
}

pub data Score { level: Level, moves: Size, hints: Size }

pub data Progress {
  current: Choice = :stop(:gate),
  // There's at most one in each Place.
  bookmarks: List<Bookmark> = [],
  // The best for each level that's been won.
  scores: List<Score> = [],
  // The kinds of creature that have been in a parade.
  sightings: List<Creature> = [],
}

pub Progress is Json

// Each stop has a place for one board. All the fresh puzzles of a strength share one, whatever
// their seeds.
type Place = stop(Level) | fresh(Strength)

fn place_of(choice: Choice) -> Place {
  match choice {
    :stop(level) => :stop(level)
    :fresh(strength, _) => :fresh(strength)
  }
}

// `counted` is the caller's count of hints, which may be behind the one that's saved.
pub fn Progress.record(edit self, choice: Choice, game: Game, counted: Size) {
  spec hints = max(counted, old @hints_so_far(choice))

  // This game is saved just as it stands.
  claim @current == choice
  claim @bookmark(choice) is some(mark)
    and mark.pieces == game.layout.pieces
    and mark.moves == game.moves
    and mark.hints == hints
    and mark.is_won == game.is_won()
    and mark.guide == game.goal.pieces
    and mark.hinted == spots_with(game.pins, :by_hint)
    and mark.pinned == spots_with(game.pins, :by_hand)

  // Whatever count it's given, a game that's unfinished loses no hint.
  claim if old @bookmark(choice) is some(was) and not was.is_won {
    @bookmark(choice) is some(mark) and mark.hints >= was.hints
  }

  // It costs the player no other board, except the last fresh one of the same strength.
  claim every other: Choice {
    if not share_a_place(other, choice) { @bookmark(other) == old @bookmark(other) }
  }

  // A score comes only from a win at its own stop, and has that game's hints on it.
  claim every level: Level {
    @score(level) == old @score(level)
      or (choice == :stop(level)
        and game.is_won()
        and @score(level) is some(best)
        and best.moves == game.moves
        and best.hints == hints)
  }

  // The score that's kept is no worse than the old one, so a star is never lost, or than this win.
  claim every level: Level {
    if old @score(level) is some(was) { @has_scored(level, was.hints, was.moves) }
  }

  claim if choice is :stop(level) and game.is_won() { @has_scored(level, hints, game.moves) }

  // The field guide gains the creatures of a board that's won, and no others, and loses nobody.
  claim every kind: Creature {
    @sightings.has(kind)
      == (old @sightings.has(kind) or (game.is_won() and game.creatures().has(kind)))
  }

  (moves, is_won) = (Size(game.moves), game.is_won())
  taken = max(counted, @hints_so_far(choice))
  @current = choice
  @bookmarks.retain(bookmark => place_of(bookmark.choice) != place_of(choice))
  @bookmarks.push(Bookmark {
    choice,
    pieces: game.layout.pieces,
    moves,
    hints: taken,
    is_won,
    guide: game.goal.pieces,
    hinted: spots_with(game.pins, :by_hint),
    pinned: spots_with(game.pins, :by_hand),
  })

  if not is_won { return }

  if choice is :stop(level) { @keep_if_best(Score { level, moves, hints: taken }) }
  for creature in game.creatures() {
    if not @sightings.has(creature) { @sightings.push(creature) }
  }
}

spec fn Progress.has_scored(self, level: Level, hints: Int, moves: Int) -> Bool {
  @score(level) is some(best)
    and (best.hints < hints or (best.hints == hints and best.moves <= moves))
}

spec fn share_a_place(one: Choice, other: Choice) -> Bool {
  claim if one is :stop(_) or other is :stop(_) { result == (one == other) }
  claim if one is :fresh(first, _) and other is :fresh(second, _) { result == (first == second) }

  match (one, other) {
    (:fresh(strength, _), :fresh(other_strength, _)) => strength == other_strength
    else => one == other
  }
}

// Fewer hints are better, and then fewer moves.
fn Progress.keep_if_best(edit self, score: Score) {
  if @score(score.level) is some(best) and (best.hints, best.moves) <= (score.hints, score.moves) {
    return
  }

  @scores.retain(other => other.level != score.level)
  @scores.push(score)
}

pub fn Progress.score(self, level: Level) -> Score? {
  claim (result is none) == every score in @scores { score.level != level }
  claim if result is some(score) { @scores.has(score) and score.level == level }

  @scores.first_where(score => score.level == level)
}

pub fn Progress.bookmark(self, choice: Choice) -> Bookmark? {
  claim (result is none) == every mark in @bookmarks { mark.choice != choice }
  claim if result is some(mark) { @bookmarks.has(mark) and mark.choice == choice }

  @bookmarks.first_where(bookmark => bookmark.choice == choice)
}

// A game that's been won is over, so its hints don't count against the next.
pub fn Progress.hints_so_far(self, choice: Choice) -> Size {
  claim result == if @bookmark(choice) is some(mark) and not mark.is_won { mark.hints } else { 0 }

  mark = @bookmark(choice) else return 0
  if mark.is_won { 0 } else { mark.hints }
}

// The board that saving this puzzle would replace.
pub fn Progress.in_place_of(self, choice: Choice) -> Bookmark? {
  claim (result is none) == every mark in @bookmarks { not share_a_place(mark.choice, choice) }
  claim if result is some(mark) { @bookmarks.has(mark) and share_a_place(mark.choice, choice) }

  @board_in(place_of(choice), _ => true)
}

// The fresh puzzle of this strength that's unfinished, if there is one.
pub fn Progress.unfinished(self, strength: Strength) -> Choice? {
  claim (result is none) == every mark in @bookmarks { mark.is_won or not mark.is_fresh(strength) }
  claim if result is some(choice) {
    any mark in @bookmarks {
      mark.choice == choice and mark.is_fresh(strength) and not mark.is_won
    }
  }

  @board_in(:fresh(strength), mark => not mark.is_won)?.choice
}

// The puzzle whose work would be lost if this request were granted.
pub fn Progress.work_lost_to(self, request: Request) -> Choice? {
  claim (result is not none) == any mark in @bookmarks { mark.loses_work_to(request) }
  claim if result is some(choice) {
    any mark in @bookmarks { mark.choice == choice and mark.loses_work_to(request) }
  }

  at_stake = match request {
    :stop(_) | :size(_) => none
    :new_deal(strength) => @board_in(:fresh(strength), mark => mark.has_work())
    :code(choice) => @board_in(place_of(choice), mark => mark.has_work() and mark.choice != choice)
  }

  at_stake?.choice
}

// The board that's saved in this place, if it passes the test.
fn Progress.board_in(self, place: Place, test: fn(Bookmark) -> Bool) -> Bookmark? {
  @bookmarks.first_where(mark => place_of(mark.choice) == place and test(mark))
}

fn Bookmark.has_work(self) -> Bool { not @is_won and (@moves > 0 or not @pinned.is_empty()) }

spec fn Bookmark.is_fresh(self, strength: Strength) -> Bool {
  @choice is :fresh(its_strength, _) and its_strength == strength
}

// This spells out what work is, so that the claims don't lean on `has_work` as the code does.
spec fn Bookmark.is_fresh_with_work(self, strength: Strength) -> Bool {
  @is_fresh(strength) and not @is_won and (@moves > 0 or not @pinned.is_empty())
}

spec fn Bookmark.loses_work_to(self, request: Request) -> Bool {
  match request {
    :new_deal(strength) => @is_fresh_with_work(strength)
    :code(choice) =>
      choice is :fresh(strength, _) and @is_fresh_with_work(strength) and @choice != choice
    else => false
  }
}

// Returns none if what was saved isn't a layout of this puzzle's tiles.
pub fn Bookmark.game(self) -> Game? {
  spec puzzle = @choice.puzzle()
  claim (result is not none)
    == (Layout.of(@pieces) is not none and @pieces.size == puzzle.set.shape.size())
  claim if result is some(game) {
    game.puzzle == puzzle and game.layout.pieces == @pieces and game.moves == @moves
  }

  claim if result is some(game)
      and Layout.of(@guide) is some(goal)
      and game.puzzle.is_solved_by(goal) {
    game.goal == goal and every at in 0..game.pins.size {
      (game.pins[at] == :by_hint)
        == (@hinted.has(at) and @pieces[at] == @guide[at] and not game.is_won())
    }
  }

  claim if result is some(game) {
    every at in 0..game.pins.size {
      game.pins[at] == :by_hint
        or (game.pins[at] == :by_hand) == (@pinned.has(at) and not game.is_won())
    }
  }

  var game = try Game.resume(@choice.puzzle(), try Layout.of(@pieces), @moves)
  game.resume_pins(@pinned)
  if Layout.of(@guide) is some(goal) { game.resume_hints(goal, @hinted) }
  game
}
