// A puzzle that's being played.
import ./animals { Creature }
import ./census { count_of }
import ./hints { distance, first_wrong_spot, step_toward }
import ./layout { Layout, Move }
import ./pins { Pin, no_pins }
import ./puzzle { Puzzle }
import ./search
import ./shape { Edge, Side }
import ./slide { has_room, slid_layout, slid_pins, stride }

// `guide` is the solution that hints lead to, and `hinted` has the spots that they've been about.
pub type Game {
  pub readonly puzzle: Puzzle,
  pub readonly layout: Layout,
  pub readonly moves: Int,
  pub readonly pins: List<Pin>,
  pub readonly guide: Layout,
  pub readonly hinted: List<Int> = [],
}
  claim @puzzle.set.fits(@layout)
  claim @puzzle.is_solved_by(@guide)
  claim @pins.size == @layout.size()
  // A board that's won has no pins.
  claim if @puzzle.is_solved_by(@layout) {
    every pin in @pins { pin == :loose }
  }

pub fn Game.new(puzzle: Puzzle) -> Game {
  claim not result.is_won()
  claim result.puzzle == puzzle and result.layout == puzzle.start and result.moves == 0
  claim not result.has_pins()

  pins = no_pins(puzzle.start.size())
  Game { puzzle, layout: puzzle.start, moves: 0, pins, guide: puzzle.solution }
}

// Takes up a saved game. Returns none if the layout is for a board of another size.
pub fn Game.resume(puzzle: Puzzle, layout: Layout, moves: Int) -> Game? {
  claim (result is not none) == (layout.size() == puzzle.set.shape.size())
  claim if result is some(game) {
    game.puzzle == puzzle and game.layout == layout and game.moves == moves
  }

  if puzzle.set.fits(layout) {
    Game { puzzle, layout, moves, pins: no_pins(layout.size()), guide: puzzle.solution }
  } else {
    none
  }
}

// Takes up the pins that the player had put in.
pub fn Game.resume_pins(edit self, pinned: [Int]) {
  claim identical(self, Game { ..old self, pins: @pins })
  claim every at in 0..@pins.size {
    @pins[at] == if pinned.has(at) and not @is_won() { :by_hand } else { :loose }
  }

  if @is_won() { return }
  @pins = List.filled_by(@pins.size, at => if pinned.has(at) { Pin.by_hand } else { Pin.loose })
}

// Takes up a saved game's hints. They're ignored unless `guide` is a solution.
pub fn Game.resume_hints(edit self, guide: Layout, hinted: [Int]) {
  claim identical(self, Game { ..old self, guide: @guide, hinted: @hinted })
  claim if @puzzle.is_solved_by(guide) { @guide == guide and @hinted == hinted }

  if not @puzzle.is_solved_by(guide) { return }
  @guide = guide
  @hinted = hinted
}

pub fn Game.creatures(self) -> List<Creature> { @puzzle.set.creatures(@layout) }

// A creature that there's more of than there was, and that the census has room for.
pub fn Game.newcomer_since(self, before: Game) -> Creature? {
  (now, then) = (@creatures(), before.creatures())
  now.first_where(kind => count_of(kind, then) < count_of(kind, now) <= @puzzle.census.wanted(kind))
}

pub fn Game.is_won(self) -> Bool {
  claim result
    == every kind: Creature { count_of(kind, @creatures()) == @puzzle.census.wanted(kind) }

  // This counts the seams themselves, so it doesn't lean on `count_of` as the code does.
  spec set = @puzzle.set
  claim result == every kind: Creature {
    set.shape.seams().count(seam => set.creature_at(@layout, seam) == kind)
      == @puzzle.census.wanted(kind)
  }

  @puzzle.is_solved_by(@layout)
}

pub fn Game.is_pinned(self, spot: Int) -> Bool {
  claim result == (0 <= spot < @pins.size and @pins[spot] != :loose)

  @pins.get(spot) is some(pin) and pin != :loose
}

pub fn Game.has_pins(self) -> Bool {
  claim result == any pin in @pins { pin != :loose }

  @pins.any(pin => pin != :loose)
}

// Pins a loose tile, or unpins a pinned one. Returns false if the game is won.
pub fn Game.toggle_pin(edit self, spot: Int) -> Bool {
  require @puzzle.set.shape.has(spot)
  claim result == not old @is_won()
  claim identical(self, Game { ..old self, pins: @pins })
  claim if result {
    @pins[spot] == if old @is_pinned(spot) { :loose } else { :by_hand }
  }

  claim every at in 0..@pins.size { @pins[at] == old @pins[at] or (result and at == spot) }

  if @is_won() { return false }
  @pins[spot] = if @is_pinned(spot) { :loose } else { :by_hand }
  true
}

// The spot of a pinned tile that this move would turn or swap.
pub fn Game.pin_against(self, move: Move) -> Int? {
  match move {
    :swap(one, _) if @is_pinned(one) => one
    :swap(_, other) if @is_pinned(other) => other
    :turn(spot, _) if @is_pinned(spot) => spot
    else => none
  }
}

// Returns false if the move is refused. Once the game is won, they all are.
pub fn Game.play(edit self, move: Move) -> Bool {
  claim result
    == (old @layout.allows(move) and old @pin_against(move) is none and not old @is_won())
  claim if result {
    @layout == old @layout.after(move) and @moves == old @moves + 1
  }

  // Until they've won, a player can always turn any loose tile, and swap any two.
  spec spots = old (@puzzle.set.shape.columns * @puzzle.set.shape.rows)
  claim result
    == (not old @is_won() and match move {
      :swap(one, other) => 0 <= one < spots
        and 0 <= other < spots
        and one != other
        and old @pins[one] == :loose
        and old @pins[other] == :loose
      :turn(spot, turns) => 0 <= spot < spots and turns > 0 and old @pins[spot] == :loose
    })

  // A pinned tile stays just as it lies, and keeps its pin unless the game is won.
  claim every at in 0..@pins.size {
    if old @pins[at] != :loose { @layout.pieces[at] == old @layout.pieces[at] }
  }

  claim @is_won() or @pins == old @pins

  claim if not result { identical(self, old self) }
  claim @puzzle == old @puzzle and @guide == old @guide and @hinted == old @hinted

  if not @layout.allows(move) or @pin_against(move) is not none or @is_won() { return false }
  @layout = @layout.after(move)
  @moves += 1
  if @puzzle.is_solved_by(@layout) { @pins = no_pins(@pins.size) }
  true
}

// Slides every pinned tile one spot towards this side. Returns false if that's refused.
pub fn Game.slide(edit self, side: Side) -> Bool {
  spec shape = old @puzzle.set.shape
  claim result == (old @has_pins() and every spot in 0..shape.size() {
    old @pins[spot] == :loose or shape.facing(Edge { spot, side }) is not none
  })

  claim if result { @moves == old @moves + 1 } else { identical(self, old self) }
  claim @puzzle == old @puzzle and @guide == old @guide

  // Each pinned tile goes to the next spot with its pin, and there are no other pins.
  claim every spot in 0..shape.size() {
    if result and old @pins[spot] != :loose and shape.facing(Edge { spot, side }) is some(next) {
      @layout.pieces[next.spot] == old @layout.pieces[spot]
        and (@is_won() or @pins[next.spot] == :by_hand)
    }
  }

  claim every spot in 0..shape.size() {
    if result and @pins[spot] != :loose {
      shape.facing(Edge { spot, side: side.opposite() }) is some(last) and old @pins[last.spot] != :loose
    }
  }

  // No tile turns. That none is lost or doubled is true of every Layout.
  claim every piece in @layout.pieces { old @layout.pieces.has(piece) }

  if not @has_pins() or not has_room(@puzzle.set.shape, @pins, side) { return false }
  step = stride(@puzzle.set.shape, side)
  @layout = slid_layout(@layout, @pins, step)
  @moves += 1
  @pins = if @puzzle.is_solved_by(@layout) { no_pins(@pins.size) } else { slid_pins(@pins, step) }
  true
}

// Chooses a spot to give a hint about. It first looks for a solution that's nearer than the guide,
// and never takes one that's further, so hints can't go round in circles.
pub fn Game.choose_hint(edit self) -> Int? {
  claim identical(self, Game { ..old self, guide: @guide, hinted: @hinted })
  claim distance(@layout, @guide) <= distance(@layout, old @guide)
  claim (result is none) == @is_won()
  claim if result is some(spot) { @puzzle.set.shape.has(spot) and @hint_for(spot) is not none }

  // A tile that a hint has put in place stays in place, unless the player moves it.
  claim if result is some(spot) { @hinted.has(spot) }
  claim every spot in old @hinted {
    if @layout.pieces.get(spot) == old @guide.pieces.get(spot) {
      @hinted.has(spot) and @layout.pieces.get(spot) == @guide.pieces.get(spot)
    }
  }

  if @is_won() { return none }

  // A hinted tile that the player has moved is free to go anywhere again.
  @hinted = @hinted.filter(spot => @layout.pieces.get(spot) == @guide.pieces.get(spot))
  limit = distance(@layout, @guide)
  if search.nearer_solution(@puzzle, @layout, limit, kept: @hinted) is some(found)
      and @puzzle.is_solved_by(found)
      and distance(@layout, found) < limit
      and @hinted.all(spot => found.pieces.get(spot) == @layout.pieces.get(spot)) {
    @guide = found
  }

  wrong = try first_wrong_spot(@layout, @guide)
  @hinted.push(wrong)
  wrong
}

// The next move for this spot, or none once it matches the guide.
pub fn Game.hint_for(self, spot: Int) -> Move? {
  require @puzzle.set.shape.has(spot)
  claim (result is none) == (@layout.pieces[spot] == @guide.pieces[spot])
  claim if result is some(move) {
    @layout.allows(move) and distance(@layout.after(move), @guide) < distance(@layout, @guide)
  }

  // It never disturbs a tile that already matches the guide.
  claim if result is some(move) {
    every at in 0..@layout.size() {
      @layout.pieces[at] != @guide.pieces[at]
        or @layout.after(move).pieces[at] == @layout.pieces[at]
    }
  }

  // A swap fetches this spot's tile, and a turn finishes it, so a hint is two moves at most.
  claim if result is some(move) {
    match move {
      :swap(_, _) => @layout.pieces[spot].tile != @guide.pieces[spot].tile
        and @layout.after(move).pieces[spot].tile == @guide.pieces[spot].tile
      :turn(_, _) => @layout.after(move).pieces[spot] == @guide.pieces[spot]
    }
  }

  step_toward(@layout, @guide, spot)
}

// The page doesn't call this. It's here for its claim, which says that from wherever a game stands,
// following the hints wins it in at most two moves for each tile.
fn after_following_hints(start: Game) -> Game {
  claim result.is_won() and result.moves <= start.moves + 2 * start.layout.size()

  var game = start
  spec limit = start.moves + 2 * start.layout.size()
  while game.choose_hint() is some(spot) {
    invariant game.moves + distance(game.layout, game.guide) <= limit

    while game.hint_for(spot) is some(move) and game.play(move) {
      invariant game.moves + distance(game.layout, game.guide) <= limit
    }
  }

  game
}
