// A tab that has missed another's save, as a frozen one can.
import json
import test_tabs { BrowserTab, css, open_tab, wait }
import ./choices { Choice }
import ./player {
  choose, is_swapped, open_at, open_code, open_with, saved_progress, score_so_far, shown_code, spot,
  tile_labels,
}
import ./progress { Bookmark, Progress }
import ./rules/game { Game }
import ./rules/layout { Piece }

with test_tabs

fn save_elsewhere(tab: BrowserTab, theirs: Progress, is_heard: Bool = false) {
  tab.store(:local, "progress", json.encode(theirs), is_heard: is_heard)
}

test "a tab that missed the other's save takes it up at its next move, and goes on from there" {
  tab = open_tab("/")
  pieces = [Piece { tile: 1 }, Piece { tile: 0 }]
  bookmark = Bookmark { choice: :stop(:gate), pieces, moves: 1, hints: 0, is_won: false }
  save_elsewhere(tab, Progress { bookmarks: [bookmark] })
  tab.press_in(spot(0), "r")
  expect is_swapped(tab) and saved_progress(tab).bookmarks == [bookmark]
  tab.press_in(spot(0), "r")
  expect score_so_far(tab) == (2, 0) and saved_progress(tab).bookmarks.size == 1
}

// What another browser saves once it has opened sneeze-5, and turned its first tile this often.
fn save_of_sneeze_5(turns: Int) -> Progress {
  other = open_tab("/", browser: "other")
  open_code(other, "sneeze-5")
  for _ in 0..turns { other.press_in(spot(0), "r") }
  saved_progress(other)
}

test "a code in a tab that missed another's save asks about that work, and then opens" {
  theirs = save_of_sneeze_5(1)
  tab = open_tab("/")
  save_elsewhere(tab, theirs)
  open_code(tab, "sneeze-6")
  expect tab.is_visible("Give up the puzzle that's under way?")
  tab.click("Keep playing")
  expect tab.value("Puzzle code") == "sneeze-6" and saved_progress(tab) == theirs

  tab.click("Open")
  tab.click("Give it up")
  start = tile_labels(open_at(:fresh(:sneeze, 6), browser: "third"))
  for _ in 0..2 {
    expect tab.count(css("dialog")) == 0 and shown_code(tab) == "sneeze-6"
    expect tile_labels(tab) == start and score_so_far(tab) == (0, 0)
    tab.reload()
  }
}

test "it opens with no question if the save that it missed has no work on it" {
  tab = open_tab("/")
  save_elsewhere(tab, save_of_sneeze_5(0))
  open_code(tab, "sneeze-6")
  expect tab.count(css("dialog")) == 0 and shown_code(tab) == "sneeze-6"
}

// The rest compare a tab that missed a save with one that heard it.

type Stage = dealt | turned | pinned | won

// Every way to put another puzzle on the table.
type Way = code(seed: Int) | size | stop | deal_another | next_puzzle

fn Progress.with_game(self, choice: Choice, stage: Stage) -> Progress {
  puzzle = choice.puzzle()
  var game = Game(puzzle), progress = copy self
  match stage {
    :dealt => {}
    :turned => expect game.play(:turn(0, 1))
    :pinned => expect game.toggle_pin(0)
    :won => game = Game.resume(puzzle, puzzle.solution, 9) else panic("it fits")
  }

  progress.record(choice, game, 0)
  progress
}

fn sneeze(seed: u32) -> Choice { :fresh(:sneeze, seed) }

fn begin(tab: BrowserTab, way: Way) {
  match way {
    :code(seed) => open_code(tab, "sneeze-{seed}")
    :size => choose(tab, "A Sneeze")
    :stop => choose(tab, "The Bakery")
    :deal_another => tab.click("Deal another")
    :next_puzzle => tab.click("Next puzzle")
  }
}

// All that the player is asked, and what they're left with. A new deal's seed is left out, since
// it's random.
data Outcome { questions: List<Text>, screen: Text?, saved: List<Bookmark> }

fn is_new(choice: Choice) -> Bool { choice is :fresh(_, seed) and seed > 7 }

// The other tab's save comes before the player begins, or else while their first question is up.
fn outcome(ours: Progress, theirs: Progress, way: Way, is_late: Bool, is_heard: Bool) -> Outcome {
  tab = open_with(ours, browser: if is_heard { "heard" } else { "missed" })
  if way == :next_puzzle {
    wait(2s)
    tab.click("See the board")
  }

  if not is_late { save_elsewhere(tab, theirs, is_heard: is_heard) }
  begin(tab, way)
  if is_late { save_elsewhere(tab, theirs, is_heard: is_heard) }

  var questions = List<Text>()
  while tab.is_visible("Give it up") {
    questions.push(tab.texts(css("dialog:not(.panel)"))[0])
    tab.click("Give it up")
  }

  saved = saved_progress(tab)
  expect tab.count(css("dialog")) == 0
  if way is :code(seed) {
    expect shown_code(tab) == "sneeze-{seed}" and saved.current == sneeze(u32(seed))
  }

  // Each puzzle whose work has gone had a question of its own, in which Deal another names it.
  boards = if is_late { ours.bookmarks + theirs.bookmarks } else { theirs.bookmarks }
  work = boards.filter(mark => not mark.is_won and (mark.moves > 0 or not mark.pinned.is_empty()))
  lost = Set.of(work.map(mark => mark.choice).filter(choice => saved.bookmark(choice) is none))
  expect lost.size <= questions.size
  for choice in lost {
    if way == :deal_another and choice is :fresh(_, seed) {
      expect questions.any(words => words.contains(" sneeze-{seed} "))
    }
  }

  Outcome {
    questions,
    screen: if is_new(saved.current) { none } else { tab.screen() },
    saved: saved.bookmarks.filter(mark => not is_new(mark.choice)),
  }
}

fn compare(ours: Progress, theirs: Progress, way: Way, is_late: Bool = false) {
  expect outcome(ours, theirs, way, is_late, false) == outcome(ours, theirs, way, is_late, true)
}

test "however a puzzle is chosen, a tab that missed a save does what it would if it had heard" {
  (on_table, way): (Choice, Way) = each(
    (:stop(:gate), :code(5)),
    (:stop(:gate), :code(6)),
    (:stop(:gate), :size),
    (sneeze(5), :code(5)),
    (sneeze(5), :code(6)),
    (sneeze(5), :size),
    (sneeze(5), :deal_another),
  )

  ours = Progress {}.with_game(on_table, each(Stage.dealt, Stage.turned))
  compare(ours, ours.with_game(sneeze(each(5, 7)), each(Stage.all)), way)
}

test "so does one that chooses a stop, or goes on to it" {
  ours = Progress {}.with_game(:stop(:hayloft), :won)
  compare(ours, ours.with_game(:stop(:bakery), each(Stage.all)), each(Way.stop, Way.next_puzzle))
}

test "so does one that misses a save while it's asking, and its yes gives up no other puzzle" {
  ours = Progress {}.with_game(sneeze(5), :turned)
  theirs = ours.with_game(sneeze(each(5, 6, 7)), each(Stage.all))
  compare(ours, theirs, each(Way.code(6), Way.deal_another), is_late: true)
}
