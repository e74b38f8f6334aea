// A puzzle that's being played.
import ./animals { Creature }
import ./census { count_of }
import ./distances { distance, first_wrong_spot, step_toward }
import ./goals { choose_goal }
import ./layout { Layout, Move }
import ./pins { Pin, keeps_hinted, keeps_pins, no_pins, pins_against }
import ./puzzle { Puzzle }
import ./shape { Edge, Side }
import ./slide { has_room, slid_layout, slid_pins, stride }

// A hint sees one spot's tile into place, or marks pins to take out. `is_certain` says that no
// solution keeps them all, and otherwise none was found.
pub type Hint = place(spot: Int) | unpin(spots: List<Int>, is_certain: Bool)

// `goal` is the solution that hints lead to.
pub type Game {
  pub readonly puzzle: Puzzle,
  pub readonly layout: Layout,
  pub readonly moves: Int,
  pub readonly pins: List<Pin>,
  pub readonly goal: Layout,
}
  claim @puzzle.set.fits(@layout)
  claim @puzzle.is_solved_by(@goal)
  claim @pins.size == @layout.size()
  claim keeps_hinted(@goal, @layout, @pins)
  // A board that's won has no pins.
  claim if @puzzle.is_solved_by(@layout) {
    every pin in @pins { pin == :loose }
  }

pub fn Game.new(puzzle: Puzzle) -> Game {
  claim not result.is_won()
  claim result.puzzle == puzzle and result.layout == puzzle.start and result.moves == 0
  claim not result.has_pins()

  pins = no_pins(puzzle.start.size())
  Game { puzzle, layout: puzzle.start, moves: 0, pins, goal: puzzle.solution }
}

// Takes up a saved game. Returns none if the layout is for a board of another size.
pub fn Game.resume(puzzle: Puzzle, layout: Layout, moves: Int) -> Game? {
  claim (result is not none) == (layout.size() == puzzle.set.shape.size())
  claim if result is some(game) {
    game.puzzle == puzzle and game.layout == layout and game.moves == moves
  }

  if puzzle.set.fits(layout) {
    Game { puzzle, layout, moves, pins: no_pins(layout.size()), goal: puzzle.solution }
  } else {
    none
  }
}

// Takes up the pins that the player had put in.
pub fn Game.resume_pins(edit self, pinned: [Int]) {
  claim identical(self, Game { ..old self, pins: @pins })
  claim every at in 0..@pins.size {
    @pins[at] == if pinned.has(at) and not @is_won() { :by_hand } else { :loose }
  }

  if @is_won() { return }
  @pins = List.filled_by(@pins.size, at => if pinned.has(at) { Pin.by_hand } else { Pin.loose })
}

// Takes up a saved game's hints. They're ignored unless `goal` is a solution. A save from before
// there were pins also lists spots whose tiles never got there, or have left, and those get no pin.
pub fn Game.resume_hints(edit self, goal: Layout, hinted: [Int]) {
  proved require every pin in @pins { pin != :by_hint }
  claim identical(self, Game { ..old self, goal: @goal, pins: @pins })
  claim if @puzzle.is_solved_by(goal) { @goal == goal } else { identical(self, old self) }
  claim every at in 0..@pins.size {
    @pins[at]
      == if @puzzle.is_solved_by(goal)
          and not @is_won()
          and hinted.has(at)
          and @layout.pieces[at] == goal.pieces[at] {
            :by_hint
          } else {
            old @pins[at]
          }
  }

  if not @puzzle.is_solved_by(goal) { return }
  @goal = goal
  for spot in 0..@pins.size {
    if hinted.has(spot) { _ = @pin_if_placed(spot) }
  }
}

pub fn Game.creatures(self) -> List<Creature> { @puzzle.set.creatures(@layout) }

// A creature that there's more of than there was, and that the census has room for.
pub fn Game.newcomer_since(self, before: Game) -> Creature? {
  (now, then) = (@creatures(), before.creatures())
  now.first_where(kind => count_of(kind, then) < count_of(kind, now) <= @puzzle.census.wanted(kind))
}

pub fn Game.is_won(self) -> Bool {
  claim result
    == every kind: Creature { count_of(kind, @creatures()) == @puzzle.census.wanted(kind) }

  // This counts the seams themselves, so it doesn't lean on `count_of` as the code does.
  spec set = @puzzle.set
  claim result == every kind: Creature {
    set.shape.seams().count(seam => set.creature_at(@layout, seam) == kind)
      == @puzzle.census.wanted(kind)
  }

  @puzzle.is_solved_by(@layout)
}

pub fn Game.is_pinned(self, spot: Int) -> Bool {
  claim result == (0 <= spot < @pins.size and @pins[spot] != :loose)

  @pins.get(spot) is some(pin) and pin != :loose
}

pub fn Game.has_pins(self) -> Bool {
  claim result == any pin in @pins { pin != :loose }

  @pins.any(pin => pin != :loose)
}

// Pins a loose tile, or unpins a pinned one. Returns false if the game is won.
pub fn Game.toggle_pin(edit self, spot: Int) -> Bool {
  require @puzzle.set.shape.has(spot)
  claim result == not old @is_won()
  claim identical(self, Game { ..old self, pins: @pins })
  claim if result {
    @pins[spot] == if old @is_pinned(spot) { :loose } else { :by_hand }
  }

  claim every at in 0..@pins.size { @pins[at] == old @pins[at] or (result and at == spot) }

  if @is_won() { return false }
  @pins[spot] = if @is_pinned(spot) { :loose } else { :by_hand }
  true
}

// The spot of a pinned tile that this move would turn or swap.
pub fn Game.pin_against(self, move: Move) -> Int? {
  match move {
    :swap(one, _) if @is_pinned(one) => one
    :swap(_, other) if @is_pinned(other) => other
    :turn(spot, _) if @is_pinned(spot) => spot
    else => none
  }
}

// Returns false if the move is refused. Once the game is won, they all are.
pub fn Game.play(edit self, move: Move) -> Bool {
  claim result
    == (old @layout.allows(move) and old @pin_against(move) is none and not old @is_won())
  claim if result {
    @layout == old @layout.after(move) and @moves == old @moves + 1
  }

  // Until they've won, a player can always turn any loose tile, and swap any two.
  spec spots = old (@puzzle.set.shape.columns * @puzzle.set.shape.rows)
  claim result
    == (not old @is_won() and match move {
      :swap(one, other) => 0 <= one < spots
        and 0 <= other < spots
        and one != other
        and old @pins[one] == :loose
        and old @pins[other] == :loose
      :turn(spot, turns) => 0 <= spot < spots and turns > 0 and old @pins[spot] == :loose
    })

  // A pinned tile stays just as it lies, and keeps its pin unless the game is won.
  claim every at in 0..@pins.size {
    if old @pins[at] != :loose { @layout.pieces[at] == old @layout.pieces[at] }
  }

  claim @is_won() or @pins == old @pins

  claim if not result { identical(self, old self) }
  claim @puzzle == old @puzzle and @goal == old @goal

  if not @layout.allows(move) or @pin_against(move) is not none or @is_won() { return false }
  @layout = @layout.after(move)
  @moves += 1
  if @puzzle.is_solved_by(@layout) { @pins = no_pins(@pins.size) }
  true
}

// Slides every pinned tile one spot towards this side. Returns false if that's refused.
pub fn Game.slide(edit self, side: Side) -> Bool {
  spec shape = old @puzzle.set.shape
  claim result
    == (old @has_pins() and every spot in 0..shape.size() {
      old @pins[spot] == :loose or shape.facing(Edge { spot, side }) is not none
    })

  claim if result { @moves == old @moves + 1 } else { identical(self, old self) }
  claim @puzzle == old @puzzle and @goal == old @goal

  // Each pinned tile goes to the next spot with its pin, and there are no other pins.
  claim every spot in 0..shape.size() {
    if result and old @pins[spot] != :loose and shape.facing(Edge { spot, side }) is some(next) {
      @layout.pieces[next.spot] == old @layout.pieces[spot]
        and (@is_won() or @pins[next.spot] == :by_hand)
    }
  }

  claim every spot in 0..shape.size() {
    if result and @pins[spot] != :loose {
      shape.facing(Edge { spot, side: side.opposite() }) is some(last)
        and old @pins[last.spot] != :loose
    }
  }

  // Two pinned neighbors make what they did.
  claim every edge: Edge {
    if result
        and shape.has(edge.spot)
        and old @pins[edge.spot] != :loose
        and shape.facing(edge) is some(other)
        and old @pins[other.spot] != :loose
        and shape.facing(Edge { spot: edge.spot, side }) is some(next) {
      @puzzle.set.creature_at(@layout, Edge { spot: next.spot, side: edge.side })
        == @puzzle.set.creature_at(old @layout, edge)
    }
  }

  // No tile turns. That none is lost or doubled is true of every Layout.
  claim every piece in @layout.pieces { old @layout.pieces.has(piece) }

  if not @has_pins() or not has_room(@puzzle.set.shape, @pins, side) { return false }
  step = stride(@puzzle.set.shape, side)
  @layout = slid_layout(@layout, @pins, step)
  @moves += 1
  @pins = if @puzzle.is_solved_by(@layout) { no_pins(@pins.size) } else { slid_pins(@pins, step) }
  true
}

spec fn Game.is_won_by(self, move: Move) -> Bool { goals.is_won_by(@puzzle, @layout, @pins, move) }

// Whether the next move for this spot wins the game.
spec fn Game.hint_wins(self, spot: Int) -> Bool {
  @puzzle.set.shape.has(spot) and @hint_for(spot) is some(move) and @is_won_by(move)
}

// goals.stet chooses the goal. The hint marks the pins that are in its way, if there are any, and
// otherwise the first spot that doesn't match it.
pub fn Game.choose_hint(edit self) -> Hint? {
  claim identical(self, Game { ..old self, goal: @goal })
  claim (result is none) == @is_won()

  // Hints can't go round in circles. If the last goal still keeps the pins, then so does the new
  // one, and either it's no further away or the hint wins at once.
  claim if keeps_pins(old @goal, @layout, @pins) {
    result is not some(:unpin(_, _))
      and (distance(@layout, @goal) <= distance(@layout, old @goal)
        or (result is some(:place(spot)) and @hint_wins(spot)))
  }

  // If one move would win, the hint is such a move.
  claim if not @is_won() and (any move: Move { @is_won_by(move) }) {
    result is some(:place(spot)) and @hint_wins(spot)
  }

  claim if result is some(:place(spot)) {
    keeps_pins(@goal, @layout, @pins)
      and @puzzle.set.shape.has(spot)
      and @hint_for(spot) is not none
  }

  // It marks just the pins that the goal needs out, and never one that a hint put in.
  claim if result is some(:unpin(spots, _)) {
    not spots.is_empty()
      and (every spot in spots { @pins.get(spot) == :by_hand })
      and every at in 0..@pins.size {
        spots.has(at) == (@pins[at] != :loose and @goal.pieces[at] != @layout.pieces[at])
      }
  }

  // It never says that pins can't win when they can.
  claim if result is some(:unpin(_, true)) {
    every other: Layout {
      not (@puzzle.is_solved_by(other) and keeps_pins(other, @layout, @pins))
    }
  }

  claim if result is some(:unpin(_, false)) { @pins.count(pin => pin == :loose) > 6 }

  if @is_won() { return none }
  chosen = choose_goal(@puzzle, @layout, @pins, @goal)
  @goal = chosen.solution
  spots = pins_against(@goal, @layout, @pins)
  if not spots.is_empty() { return :unpin(spots, chosen.is_hopeless) }
  :place(try first_wrong_spot(@layout, @goal))
}

// Takes out the pins that a hint has marked.
pub fn Game.unpin(edit self, spots: [Int]) {
  claim identical(self, Game { ..old self, pins: @pins })
  claim every at in 0..@pins.size {
    @pins[at] == if spots.has(at) { :loose } else { old @pins[at] }
  }

  for spot, edit pin in @pins {
    if spots.has(spot) { pin = :loose }
  }
}

// Pins the tile that a hint was about, if it has reached its place. Returns whether it has.
pub fn Game.pin_if_placed(edit self, spot: Int) -> Bool {
  require @puzzle.set.shape.has(spot)
  claim result == (@layout.pieces[spot] == @goal.pieces[spot])
  claim identical(self, Game { ..old self, pins: @pins })
  claim every at in 0..@pins.size {
    @pins[at] == if at == spot and result and not @is_won() { :by_hint } else { old @pins[at] }
  }

  if @layout.pieces[spot] != @goal.pieces[spot] { return false }
  if not @is_won() { @pins[spot] = :by_hint }
  true
}

// The next move for this spot, or none once it matches the goal.
pub fn Game.hint_for(self, spot: Int) -> Move? {
  require @puzzle.set.shape.has(spot)
  claim (result is none) == (@layout.pieces[spot] == @goal.pieces[spot])
  claim if result is some(move) {
    @layout.allows(move) and distance(@layout.after(move), @goal) < distance(@layout, @goal)
  }

  // It never disturbs a tile that already matches the goal.
  claim if result is some(move) {
    every at in 0..@layout.size() {
      @layout.pieces[at] != @goal.pieces[at] or @layout.after(move).pieces[at] == @layout.pieces[at]
    }
  }

  // While the goal keeps the pins, none is in its way.
  claim if result is some(move) and keeps_pins(@goal, @layout, @pins) { @pin_against(move) is none }

  // A swap fetches this spot's tile, and a turn finishes it, so a hint is two moves at most.
  claim if result is some(move) {
    match move {
      :swap(_, _) => @layout.pieces[spot].tile != @goal.pieces[spot].tile
        and @layout.after(move).pieces[spot].tile == @goal.pieces[spot].tile
      :turn(_, _) => @layout.after(move).pieces[spot] == @goal.pieces[spot]
    }
  }

  step_toward(@layout, @goal, spot)
}

// The page doesn't call this. It's here for its claim, which says that from wherever a game stands,
// and whatever is pinned, following the hints wins it in at most two moves for each tile. It also
// returns how many of those hints took pins out.
fn after_following_hints(start: Game) -> (Game, Int) {
  claim result.0.is_won() and result.0.moves <= start.moves + 2 * start.layout.size()
  claim result.1 <= 1

  var game = start, unpinnings = 0
  spec limit = start.moves + 2 * start.layout.size()
  while game.choose_hint() is some(hint) {
    invariant game.layout.size() == start.layout.size()
    invariant game.moves == start.moves
      or (game.is_won() and game.moves <= limit)
      or (keeps_pins(game.goal, game.layout, game.pins)
        and game.moves + distance(game.layout, game.goal) <= limit)
    invariant unpinnings == 0 or (unpinnings == 1 and keeps_pins(game.goal, game.layout, game.pins))

    match hint {
      :unpin(spots, _) => {
        game.unpin(spots)
        unpinnings += 1
      }
      :place(spot) => while game.hint_for(spot) is some(move) and game.play(move) {
        invariant game.layout.size() == start.layout.size()
          and keeps_pins(game.goal, game.layout, game.pins)
        invariant game.moves + distance(game.layout, game.goal) <= limit
          or (game.hint_wins(spot) and not game.is_won() and game.moves < limit)
          or (game.is_won() and game.moves <= limit)

        _ = game.pin_if_placed(spot)
      }
    }
  }

  (game, unpinnings)
}
