// Plays generated sessions on the page, beside a plain model of README.md's rules. The model uses
// none of the game's code, and knows only the tiles that the page shows when they're dealt.
import test_tabs { BrowserTab, css, open_tab }
import ./levels { Level }
import ./player { choose, saved_progress, spot }

with test_tabs

// Sessions use the first two stops, which have one row each and are small enough to win by chance.
type Spot = Int where 0 <= it <= 2

type Step =
  | turn(Spot)
  | turn_back(Spot)
  | swap(Spot, Spot)
  | help
  | undo
  | redo
  | start_over
  | reload
  | change_stop
  | choose_again

type Steps = List<Step> where it.size <= 16

// Each tile is its halves, such as "owl head", clockwise from the top.
data Board { tiles: List<List<Text>>, moves: Int = 0 }

data Model {
  level: Level,
  dealt: Board,
  board: Board,
  past: List<Board> = [],
  future: List<Board> = [],
  hints: Int = 0,
  // The hints and the moves of the best win.
  best: (Int, Int)? = none,
}

fn Model.new(level: Level, tab: BrowserTab) -> Model {
  dealt = Board { tiles: tiles_on(tab.screen()) }
  Model { level, dealt, board: dealt }
}

fn Model.is_won(self) -> Bool {
  var made = List<Text>()
  for at in 1..@board.tiles.size {
    (left, right) = (@board.tiles[at - 1][1], @board.tiles[at][3])
    if left.ends_with("head") and right.ends_with("body") { made.push("{left}, {right}") }
    if left.ends_with("body") and right.ends_with("head") { made.push("{right}, {left}") }
  }

  if @level == :gate { return made == ["owl head, pig body"] }
  made.sorted() == ["cat head, frog body", "frog head, owl body"]
}

fn Model.go_to(edit self, take board: Board) {
  @past.push(replace(edit @board, board))
  @future.clear()
  score = (@hints, @board.moves)
  if @is_won() and score <= (@best else score) { @best = score }
}

fn Model.turn(edit self, at: Int, times: Int) {
  if @is_won() { return }
  var tiles = copy @board.tiles
  tiles[at] = tiles[at][4 - times..] + tiles[at][..4 - times]
  @go_to(Board { tiles, moves: @board.moves + 1 })
}

fn Model.swap(edit self, one: Int, other: Int) {
  if @is_won() or one == other { return }
  var tiles = copy @board.tiles
  tiles.swap(one, other)
  @go_to(Board { tiles, moves: @board.moves + 1 })
}

// Does what a hint's words say.
fn Model.obey(edit self, advice: Str) {
  for one in 0..@board.tiles.size {
    for index, times in ["once", "twice", "three times"] {
      if advice == "Turn the tile at row 1, column {one + 1} {times}." { @turn(one, index + 1) }
    }

    for other in 0..@board.tiles.size {
      if advice == "Swap row 1, column {one + 1} with row 1, column {other + 1}." {
        @swap(one, other)
      }
    }
  }
}

fn Model.forget_history(edit self) {
  @past.clear()
  @future.clear()
}

fn Model.begin_again(edit self) {
  @board = @dealt
  @hints = 0
  @forget_history()
}

// A tile shows as "[Row 1, column 1: top pig body, right pig body (fish-headed pig), …]". They
// come in the order that they were dealt, and sorting puts them in their columns.
fn tiles_on(screen: Str) -> List<List<Text>> {
  screen.split_text("[Row 1, ").list()[1..].sorted().map(label => {
    halves = label.cut(']').0.cut_text(": ").1 else panic("a label lists its halves")
    halves.split_text(", ").list().map(half => half.words().list()[1..3].join(" "))
  })
}

fn take_step(tab: BrowserTab, edit model: Model, step: Step) {
  size = model.board.tiles.size
  match step {
    :turn(at) => {
      tab.press_in(spot(at % size), "r")
      model.turn(at % size, 1)
    }
    :turn_back(at) => {
      tab.press_in(spot(at % size), "shift+r")
      model.turn(at % size, 3)
    }
    :swap(one, other) => {
      for at in [one, other] { tab.press_in(spot(at % size), "s") }
      model.swap(one % size, other % size)
    }
    :help => {
      if tab.is_visible("Do it") {
        model.obey(tab.texts(css(".advice"))[0])
      } else if not model.is_won() {
        model.hints += 1
      }

      tab.press("h")
    }
    :undo => {
      tab.press("ctrl+z")
      if not model.is_won() and model.past.pop() is some(earlier) {
        model.future.push(replace(edit model.board, earlier))
      }
    }
    :redo => {
      tab.press("ctrl+shift+z")
      if model.future.pop() is some(later) { model.past.push(replace(edit model.board, later)) }
    }
    :start_over => if model.board.moves > 0 {
      tab.click("Start over")
      if model.is_won() { model.begin_again() } else { model.go_to(model.dealt) }
    }
    :reload => {
      tab.reload()
      model.forget_history()
    }
    :change_stop => {
      choose(tab, model.level.title)
      if model.is_won() { model.begin_again() } else { model.forget_history() }
    }
    :choose_again => {
      choose(tab, model.level.title)
      if model.is_won() { model.begin_again() }
    }
  }
}

// A hint stays on the board through any step that leaves the game as it was, short of leaving it.
fn take_checked_step(tab: BrowserTab, edit model: Model, step: Step) {
  (before, was_hinted) = (copy model, tab.is_visible("Do it"))
  take_step(tab, edit model, step)
  if was_hinted and model == before and step is not :reload | :change_stop {
    expect tab.is_visible("Do it")
  }
}

fn compare(tab: BrowserTab, model: Model) {
  screen = tab.screen()
  expect tiles_on(screen) == model.board.tiles
  expect screen.contains("The census is complete.") == model.is_won()
  expect screen.contains("[Undo]") == (not model.past.is_empty() and not model.is_won())
  expect screen.contains("[Start over]") == (model.board.moves > 0)

  // What's saved has to be right after every step, since the tab may be closed at any of them.
  saved = saved_progress(tab)
  mark = saved.bookmark(:stop(model.level)) else panic("the board isn't saved")
  expect saved.current == :stop(model.level)
  expect (mark.moves, mark.hints, mark.is_won) == (model.board.moves, model.hints, model.is_won())
  expect model.board.tiles == mark.pieces.map(piece => {
    halves = model.dealt.tiles[piece.tile]
    halves[4 - piece.turns..] + halves[..4 - piece.turns]
  })

  expect saved.score(model.level).map(best => (best.hints, best.moves)) == model.best
}

fn play_session(steps: [Step]) {
  tab = open_tab("/")

  // The simulated browser, which is much the quicker, has no sound.
  tab.click("Sound")
  gate = Model.new(:gate, tab)
  choose(tab, Level.lane.title)
  var models = [gate, Model.new(:lane, tab)], current = 1
  for step in steps {
    if step == :change_stop { current = 1 - current }
    take_checked_step(tab, edit models[current], step)
    compare(tab, models[current])
  }

  // Each session ends in a win, so that any hint that it took or lost shows on a score.
  while not models[current].is_won() {
    take_step(tab, edit models[current], :help)
    compare(tab, models[current])
  }
}

test "the page, and what it saves, agree with a plain model after every step" (steps: Steps) {
  play_session(steps)
}

test "they agree through a session that takes every kind of step with a hint on the score" {
  play_session([
    :turn(0), :help, :swap(0, 2), :undo, :undo, :redo, :start_over, :undo, :change_stop, :help,
    :help, :undo, :reload, :start_over, :turn_back(1), :change_stop, :help, :reload, :turn(1),
    :undo, :turn(2), :help, :redo, :choose_again, :change_stop, :turn(1), :turn(1),
  ])
}

// Each step is taken in the first tab or in the second.
type SharedSteps = List<(Bool, Step)> where it.size <= 8

// There's one game, whichever tab it's played in. A tab can't undo past the other's change.
fn Model.hear_of(edit self, other: Model) {
  if (@board, @hints) != (other.board, other.hints) { @forget_history() }
  @board = other.board
  @hints = other.hints
  @best = other.best
}

fn play_shared_session(steps: [(Bool, Step)]) {
  first = open_tab("/")
  first.click("Sound")
  choose(first, Level.lane.title)
  tabs = [first, open_tab("/")]
  var models = tabs.map(tab => Model.new(:lane, tab))
  for (is_second, step) in steps {
    at = if is_second { 1 } else { 0 }
    take_checked_step(
      tabs[at],
      edit models[at],
      if step == :change_stop { :choose_again } else { step },
    )
    models[1 - at].hear_of(copy models[at])
    for index, tab in tabs { compare(tab, models[index]) }
  }
}

test "two tabs on one puzzle play one game between them" (steps: SharedSteps) {
  play_shared_session(steps)
}

test "they do so through Undo, a reload, a win and the game after it" {
  play_shared_session([
    (false, :turn(0)), (true, :swap(0, 2)), (false, :undo), (true, :undo), (false, :help),
    (true, :redo), (true, :start_over), (false, :reload), (false, :help), (false, :help),
    (true, :help), (true, :help), (true, :help), (true, :help), (true, :help), (true, :help),
    (false, :start_over), (true, :turn(1)),
  ])
}
