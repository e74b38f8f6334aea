// Choosing a puzzle in a tab that has missed another's save, as a frozen one can.
import json
import test_tabs { BrowserTab, css, wait }
import ./choices { Choice }
import ./player { choose, open_code, open_with, saved_progress, shown_code }
import ./progress { Bookmark, Progress }
import ./rules/game { Game }

with test_tabs

type Stage = dealt | turned | pinned | won

// Every way to put another puzzle on the table.
type Way = code(seed: Int) | size | stop | deal_another | next_puzzle

fn Progress.with_game(self, choice: Choice, stage: Stage) -> Progress {
  puzzle = choice.puzzle()
  var game = Game(puzzle), progress = copy self
  match stage {
    :dealt => {}
    :turned => expect game.play(:turn(0, 1))
    :pinned => expect game.toggle_pin(0)
    :won => game = Game.resume(puzzle, puzzle.solution, 9) else panic("it fits")
  }

  progress.record(choice, game, 0)
  progress
}

fn sneeze(seed: u32) -> Choice { :fresh(:sneeze, seed) }

fn begin(tab: BrowserTab, way: Way) {
  match way {
    :code(seed) => open_code(tab, "sneeze-{seed}")
    :size => choose(tab, "A Sneeze")
    :stop => choose(tab, "The Bakery")
    :deal_another => tab.click("Deal another")
    :next_puzzle => tab.click("Next puzzle")
  }
}

// All that the player is asked, and what they're left with. A new deal's seed is left out, since
// it's random.
data Outcome { questions: List<Text>, screen: Text?, saved: List<Bookmark> }

fn is_new(choice: Choice) -> Bool { choice is :fresh(_, seed) and seed > 7 }

// The other tab's save comes before the player begins, or else while their first question is up.
fn outcome(ours: Progress, theirs: Progress, way: Way, is_late: Bool, is_heard: Bool) -> Outcome {
  tab = open_with(ours, browser: if is_heard { "heard" } else { "missed" })
  if way == :next_puzzle {
    wait(2s)
    tab.click("See the board")
  }

  if not is_late {
    tab.store(:local, "progress", json.encode(theirs), is_heard: is_heard)
  }

  begin(tab, way)
  if is_late {
    tab.store(:local, "progress", json.encode(theirs), is_heard: is_heard)
  }

  var questions = List<Text>()
  while tab.is_visible("Give it up") {
    questions.push(tab.texts(css("dialog:not(.panel)"))[0])
    tab.click("Give it up")
  }

  saved = saved_progress(tab)
  expect tab.count(css("dialog")) == 0
  if way is :code(seed) {
    expect shown_code(tab) == "sneeze-{seed}" and saved.current == sneeze(u32(seed))
  }

  // Each puzzle whose work has gone had a question of its own, in which Deal another names it.
  boards = if is_late { ours.bookmarks + theirs.bookmarks } else { theirs.bookmarks }
  begun = boards.filter(mark => not mark.is_won and (mark.moves > 0 or not mark.pinned.is_empty()))
  lost = Set.of(begun.map(mark => mark.choice).filter(choice => saved.bookmark(choice) is none))
  expect lost.size <= questions.size
  for choice in lost {
    if way == :deal_another and choice is :fresh(_, seed) {
      expect questions.any(words => words.contains(" sneeze-{seed} "))
    }
  }

  Outcome {
    questions,
    screen: if is_new(saved.current) { none } else { tab.screen() },
    saved: saved.bookmarks.filter(mark => not is_new(mark.choice)),
  }
}

fn compare(ours: Progress, theirs: Progress, way: Way, is_late: Bool = false) {
  expect outcome(ours, theirs, way, is_late, false) == outcome(ours, theirs, way, is_late, true)
}

test "however a puzzle is chosen, a tab that missed a save does what it would if it had heard" {
  (on_table, way): (Choice, Way) = each(
    (:stop(:gate), :code(5)),
    (:stop(:gate), :code(6)),
    (:stop(:gate), :size),
    (sneeze(5), :code(5)),
    (sneeze(5), :code(6)),
    (sneeze(5), :size),
    (sneeze(5), :deal_another),
  )

  ours = Progress {}.with_game(on_table, each(Stage.dealt, Stage.turned))
  compare(ours, ours.with_game(sneeze(each(5, 7)), each(Stage.all)), way)
}

test "so does one that chooses a stop, or goes on to it" {
  ours = Progress {}.with_game(:stop(:hayloft), :won)
  compare(ours, ours.with_game(:stop(:bakery), each(Stage.all)), each(Way.stop, Way.next_puzzle))
}

test "so does one that misses a save while it's asking, and its yes gives up no other puzzle" {
  ours = Progress {}.with_game(sneeze(5), :turned)
  theirs = ours.with_game(sneeze(each(5, 6, 7)), each(Stage.all))
  compare(ours, theirs, each(Way.code(6), Way.deal_another), is_late: true)
}
