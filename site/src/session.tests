// Plays generated sessions on the page, beside a plain model of README.md's rules. The model uses
// none of the game's code, and knows only the tiles that the page shows when they're dealt.
import test_tabs { BrowserTab, css, open_tab }
import ./levels { Level }
import ./player { advice, choose, is_won, pin, saved_progress, spot }
import ./rules/layout { Piece }

with test_tabs

// Sessions use the first two stops, which have one row each and are small enough to win by chance.
type Spot = Int where 0 <= it <= 2

type Step =
  | turn(Spot)
  | turn_back(Spot)
  | swap(Spot, Spot)
  | pin(Spot)
  | slide(is_rightwards: Bool)
  | press_hint
  | undo
  | redo
  | start_over
  | reload
  | change_stop
  | choose_again

type Steps = List<Step> where it.size <= 16

// Each tile is its halves, such as "owl head", clockwise from the top.
data Board { tiles: List<List<Text>>, holds: List<Hold>, moves: Int = 0 }

// Whose pin a spot has.
type Hold = nobody | player | hint

// What the hint that's showing is about.
type Aim = tile(at: Int, halves: List<Text>) | pins(List<Int>)

data Model {
  level: Level,
  dealt: Board,
  board: Board,
  past: List<Board> = [],
  future: List<Board> = [],
  hints: Int = 0,
  aim: Aim? = none,
  // The hints and the moves of the best win.
  best: (Int, Int)? = none,
}

fn Model.new(level: Level, tab: BrowserTab) -> Model {
  tiles = tiles_on(tab.screen())
  dealt = Board { tiles, holds: tiles.map(_ => Hold.nobody) }
  Model { level, dealt, board: dealt }
}

fn Model.is_won(self) -> Bool { wins(@level, @board.tiles) }

fn wins(level: Level, tiles: [List<Text>]) -> Bool {
  var made = List<Text>()
  for at in 1..tiles.size {
    (left, right) = (tiles[at - 1][1], tiles[at][3])
    if left.ends_with("head") and right.ends_with("body") { made.push("{left}, {right}") }
    if left.ends_with("body") and right.ends_with("head") { made.push("{right}, {left}") }
  }

  if level == :gate { return made == ["owl head, pig body"] }
  made.sorted() == ["cat head, frog body", "frog head, owl body"]
}

fn turned(halves: [Text], times: Int) -> List<Text> { halves[4 - times..] + halves[..4 - times] }

fn Model.halves_of(self, piece: Piece) -> List<Text> {
  turned(@dealt.tiles[piece.tile], piece.turns)
}

fn Board.pinned(self) -> List<Int> {
  List.filled_by(@holds.size, at => at).filter(at => @holds[at] != :nobody)
}

fn Model.go_to(edit self, take board: Board) {
  @past.push(replace(edit @board, board))
  @future.clear()
  if @aim is some(:tile(at, halves)) and @board.tiles[at] == halves {
    @board.holds[at] = :hint
    @aim = none
  }

  if not @is_won() { return }
  @board.holds.fill(:nobody)
  @aim = none
  score = (@hints, @board.moves)
  if score <= (@best else score) { @best = score }
}

fn Model.turn(edit self, at: Int, times: Int) {
  if @is_won() or @board.holds[at] != :nobody { return }
  var tiles = copy @board.tiles
  tiles[at] = turned(tiles[at], times)
  @go_to(Board { tiles, holds: @board.holds, moves: @board.moves + 1 })
}

fn Model.swap(edit self, one: Int, other: Int) {
  if @is_won() or one == other or [one, other].any(at => @board.holds[at] != :nobody) { return }
  var tiles = copy @board.tiles
  tiles.swap(one, other)
  @go_to(Board { tiles, holds: @board.holds, moves: @board.moves + 1 })
}

fn Model.toggle_pins(edit self, spots: [Int]) {
  if @is_won() { return }
  var board = copy @board
  for at in spots {
    board.holds[at] = if board.holds[at] == :nobody { :player } else { :nobody }
  }

  @aim = none
  @go_to(board)
}

fn Model.slide(edit self, shift: Int) {
  (size, pinned) = (@board.tiles.size, @board.pinned())
  if pinned.is_empty() or pinned.any(at => not (0 <= at + shift < size)) { return }
  var loose = List.filled_by(size, at => at).filter(at => not pinned.has(at))
  var board = Board { tiles: [], holds: [], moves: @board.moves + 1 }
  for at in 0..size {
    is_pinned = pinned.has(at - shift)
    board.tiles.push(@board.tiles[if is_pinned { at - shift } else { loose.remove(0) }])
    board.holds.push(if is_pinned { :player } else { :nobody })
  }

  @aim = none
  @go_to(board)
}

// Every way to lay these tiles in a row.
fn rows_of(tiles: [List<Text>]) -> List<List<List<Text>>> {
  if tiles.is_empty() { return [[]] }
  var rows = List<List<List<Text>>>()
  for at, tile in tiles {
    for rest in rows_of(tiles[..at] + tiles[at + 1..]) {
      for times in 0..4 { rows.push([turned(tile, times)] + rest) }
    }
  }

  rows
}

// Which solution a hint leads to is the page's choice, so this reads that from the save. It has to
// be one that needs the fewest pins out, and none of a hint's.
fn Model.take_hint(edit self, tab: BrowserTab) {
  @hints += 1
  mark = saved_progress(tab).bookmark(:stop(@level)) else panic("the board isn't saved")
  goal = mark.guide.map(piece => @halves_of(piece))
  allowed = rows_of(@dealt.tiles).filter(row => {
    wins(@level, row) and @clashes(row).all(at => @board.holds[at] == :player)
  })

  out = @clashes(goal)
  expect allowed.has(goal) and allowed.all(row => @clashes(row).size >= out.size)
  expect advice(tab).starts_with("No winning board keeps all these pins") == not out.is_empty()

  // A hint's words end with the column of the spot that it's about.
  at = Int(advice(tab).bytes.last_where(byte => byte.is_digit()) else '0') - '1'
  @aim = if out.is_empty() { :tile(at, goal[at]) } else { :pins(out) }
}

fn Model.clashes(self, row: [List<Text>]) -> List<Int> {
  @board.pinned().filter(at => row[at] != @board.tiles[at])
}

// Does what a hint's words say.
fn Model.obey(edit self, words: Str) {
  if @aim is some(:pins(spots)) { return @toggle_pins(copy spots) }
  for one in 0..@board.tiles.size {
    for index, times in ["once", "twice", "three times"] {
      if words == "Turn the tile at row 1, column {one + 1} {times}." { @turn(one, index + 1) }
    }

    for other in 0..@board.tiles.size {
      if words == "Swap row 1, column {one + 1} with row 1, column {other + 1}." {
        @swap(one, other)
      }
    }
  }
}

fn Model.forget_history(edit self) {
  @aim = none
  @past.clear()
  @future.clear()
}

fn Model.begin_again(edit self) {
  @board = @dealt
  @hints = 0
  @forget_history()
}

// A tile shows as "[Row 1, column 1: top pig body, right pig body (fish-headed pig), …]". They
// come in the order that they were dealt, and sorting puts them in their columns.
fn tiles_on(screen: Str) -> List<List<Text>> {
  screen.split_text("[Row 1, ").list()[1..].sorted().map(label => {
    halves = label.cut(']').0.cut_text(": ").1 else panic("a label lists its halves")
    halves.split_text(", ").list().map(half => half.words().list()[1..3].join(" "))
  })
}

fn take_step(tab: BrowserTab, edit model: Model, step: Step) {
  size = model.board.tiles.size
  match step {
    :turn(at) => {
      tab.press_in(spot(at % size), "r")
      model.turn(at % size, 1)
    }
    :turn_back(at) => {
      tab.press_in(spot(at % size), "shift+r")
      model.turn(at % size, 3)
    }
    :swap(one, other) => {
      for at in [one, other] { tab.press_in(spot(at % size), "s") }
      model.swap(one % size, other % size)

      // If either tile is pinned, the other is left picked up.
      tab.press("escape")
    }
    :pin(at) => {
      tab.press_in(spot(at % size), "p")
      model.toggle_pins([at % size])
    }
    :slide(is_rightwards) => {
      tab.press(if is_rightwards { "shift+right" } else { "shift+left" })
      model.slide(if is_rightwards { 1 } else { -1 })
    }
    :press_hint => {
      // This clears any refusal from the advice.
      tab.press("escape")
      words = advice(tab)
      tab.press("h")
      if model.aim is not none {
        model.obey(words)
      } else if not model.is_won() {
        model.take_hint(tab)
      }
    }
    :undo => {
      tab.press("ctrl+z")
      if not model.is_won() and model.past.pop() is some(earlier) {
        model.future.push(replace(edit model.board, earlier))
        model.aim = none
      }
    }
    :redo => {
      tab.press("ctrl+shift+z")
      if model.future.pop() is some(later) {
        model.past.push(replace(edit model.board, later))
        model.aim = none
      }
    }
    :start_over => if model.board != model.dealt {
      tab.click("Start over")
      model.aim = none
      if model.is_won() { model.begin_again() } else { model.go_to(model.dealt) }
    }
    :reload => {
      tab.reload()
      model.forget_history()
    }
    :change_stop => {
      choose(tab, model.level.title)
      if model.is_won() { model.begin_again() } else { model.forget_history() }
    }
    :choose_again => {
      choose(tab, model.level.title)
      if model.is_won() { model.begin_again() }
    }
  }
}

// A hint stays on the board through any step that leaves the game as it was, short of leaving it.
fn take_checked_step(tab: BrowserTab, edit model: Model, step: Step) {
  (before, was_hinted) = (copy model, tab.is_visible("Do it"))
  take_step(tab, edit model, step)
  if was_hinted and model == before and step is not :reload | :change_stop {
    expect tab.is_visible("Do it")
  }
}

fn compare(tab: BrowserTab, model: Model) {
  screen = tab.screen()
  expect tiles_on(screen) == model.board.tiles
  expect screen.contains("The census is complete.") == model.is_won()
  expect screen.contains("[Undo]") == (not model.past.is_empty() and not model.is_won())
  expect screen.contains("[Start over]") == (model.board != model.dealt)
  expect screen.contains("[Do it]") == (model.aim is not none)
  for at, hold in model.board.holds {
    expect screen.contains("[Row 1, column {at + 1}, pinned: ") == (hold != :nobody)
  }

  // What's saved has to be right after every step, since the tab may be closed at any of them.
  saved = saved_progress(tab)
  mark = saved.bookmark(:stop(model.level)) else panic("the board isn't saved")
  expect saved.current == :stop(model.level)
  expect (mark.moves, mark.hints, mark.is_won) == (model.board.moves, model.hints, model.is_won())
  expect model.board.tiles == mark.pieces.map(piece => model.halves_of(piece))
  expect mark.pinned == model.board.pinned().filter(at => model.board.holds[at] == :player)
  expect mark.hinted == model.board.pinned().filter(at => model.board.holds[at] == :hint)
  expect saved.score(model.level).map(best => (best.hints, best.moves)) == model.best
}

fn play_session(steps: [Step]) {
  tab = open_tab("/")

  // The simulated browser, which is much the quicker, has no sound.
  tab.click("Sound")
  gate = Model.new(:gate, tab)
  choose(tab, Level.lane.title)
  var models = [gate, Model.new(:lane, tab)], current = 1
  for step in steps {
    if step == :change_stop { current = 1 - current }
    take_checked_step(tab, edit models[current], step)
    compare(tab, models[current])
  }

  // Each session ends in a win, so that any hint that it took or lost shows on a score.
  while not models[current].is_won() {
    take_step(tab, edit models[current], :press_hint)
    compare(tab, models[current])
  }
}

test "the page, and what it saves, agree with a plain model after every step" (steps: Steps) {
  play_session(steps)
}

test "they agree through a session that takes every kind of step with a hint on the score" {
  play_session([
    :turn(0), :press_hint, :swap(0, 2), :undo, :undo, :redo, :start_over, :undo, :change_stop,
    :press_hint, :press_hint, :undo, :reload, :start_over, :turn_back(1), :change_stop, :press_hint,
    :reload, :turn(1), :undo, :turn(2), :press_hint, :redo, :choose_again, :change_stop, :turn(1),
    :turn(1),
  ])
}

test "they agree through pins, slides, and hints that put pins in and take them out" {
  play_session([
    :slide(true), :pin(0), :turn(0), :swap(0, 1), :swap(2, 0), :slide(false), :slide(true), :pin(2),
    :slide(true), :slide(false), :undo, :pin(0), :press_hint, :turn(1), :press_hint, :undo, :redo,
    :start_over, :press_hint, :press_hint, :undo, :redo, :pin(0), :pin(2), :reload, :press_hint,
    :pin(0), :pin(2), :slide(false), :change_stop, :pin(0), :pin(1), :change_stop, :change_stop,
  ])
}

// Each step is taken in the first tab or in the second.
type SharedSteps = List<(Bool, Step)> where it.size <= 8

// There's one game, whichever tab it's played in. A tab can't undo past the other's change.
fn Model.hear_of(edit self, other: Model) {
  if (@board, @hints) != (other.board, other.hints) { @forget_history() }
  @board = other.board
  @hints = other.hints
  @best = other.best
}

fn play_shared_session(steps: [(Bool, Step)]) {
  first = open_tab("/")
  first.click("Sound")
  choose(first, Level.lane.title)
  tabs = [first, open_tab("/")]
  var models = tabs.map(tab => Model.new(:lane, tab))
  for (is_second, step) in steps {
    at = if is_second { 1 } else { 0 }
    take_checked_step(
      tabs[at],
      edit models[at],
      if step == :change_stop { :choose_again } else { step },
    )
    models[1 - at].hear_of(copy models[at])
    for index, tab in tabs { compare(tab, models[index]) }
  }
}

test "two tabs on one puzzle play one game between them" (steps: SharedSteps) {
  play_shared_session(steps)
}

test "they do so through Undo, a reload, a win and the game after it" {
  play_shared_session([
    (false, :turn(0)), (true, :swap(0, 2)), (false, :undo), (true, :undo), (false, :press_hint),
    (true, :redo), (true, :start_over), (false, :reload), (false, :press_hint),
    (false, :press_hint), (true, :press_hint), (true, :press_hint), (true, :press_hint),
    (true, :press_hint), (true, :press_hint), (true, :press_hint), (false, :start_over),
    (true, :turn(1)),
  ])
}

test "they do so through pins, a slide and a hint that takes pins out" {
  play_shared_session([
    (false, :press_hint), (true, :pin(0)), (false, :turn(0)), (false, :slide(true)), (true, :undo),
    (true, :pin(0)), (true, :pin(2)), (false, :press_hint), (true, :press_hint),
    (true, :press_hint), (false, :press_hint), (false, :press_hint), (true, :start_over),
  ])
}
