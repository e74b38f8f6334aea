import test_tabs { css, open_tab, role, wait }
import /site/src/player {
  choose, follow_hints, is_at_start, listed_scores, open_with, spot, tile_label,
}
import /site/src/progress { Progress, Score }

with test_tabs

test "each puzzle is taken up where it was left, without the last one's Undo or marks" {
  tab = open_tab("/")
  tab.click(spot(1))
  tab.click("Hint")
  tab.click(css(".entry", showing: "1 owl-headed pig"))
  tab.press_in(spot(0), "s")
  expect tab.count(css(".dimmed")) > 0
  choose(tab, "The Bakery")
  expect tab.texts(css("h2")) == ["The Bakery"] and tab.count(css(".tile")) == 6
  expect tab.is_disabled("Undo") and tab.count(css(".picked, .hint, .dimmed")) == 0
  choose(tab, "The Garden Gate")
  expect tile_label(tab, 1).contains("top fish head")
}

test "choosing the puzzle that's on the table keeps its Undo, which can take back Start over" {
  tab = open_tab("/")
  tab.press_in(spot(1), "r")
  tab.click("Start over")
  choose(tab, "The Garden Gate")
  tab.press("ctrl+z")
  expect tile_label(tab, 1).contains("top fish head")
}

test "a fresh puzzle is kept while the player visits a stop" {
  tab = open_tab("/")
  choose(tab, "A Hurricane")
  tab.click(spot(4))
  left = tile_label(tab, 4)
  choose(tab, "The Bakery")
  tab.click("Puzzles")
  expect tab.texts(css(".fresh small")) == ["2 × 2 tiles", "3 × 2 tiles", "3 × 3 tiles, under way"]
  tab.click(css(".stop", showing: "A Hurricane"))
  expect tile_label(tab, 4) == left
}

test "a win is listed with its score, and has a star only if no hint was used" {
  tab = open_tab("/")
  used_hint = each(true, false)
  if used_hint { tab.click("Hint") }
  tab.right_click(spot(1))
  tab.click("Puzzles")
  expect tab.has_text(css(".panel hgroup"), "1 of 12 stops counted.")
  expect listed_scores(tab) == [if used_hint { "1 move, 1 hint" } else { "1 move, no hints" }]
  expect tab.count(css(".star")) == if used_hint { 0 } else { 1 }
}

test "each stop shows its own score, and only those with no hints have stars" {
  tab = open_with(Progress {
    scores: [
      Score { level: :pond, moves: 3, hints: 2 },
      Score { level: :lane, moves: 40, hints: 0 },
      Score { level: :green, moves: 20, hints: 12 },
    ],
  })

  tab.click("Puzzles")
  expect listed_scores(tab) == ["40 moves, no hints", "3 moves, 2 hints", "20 moves, 12 hints"]
  expect tab.texts(css(".stop:has(.star) b")) == ["2. Pepper Lane"]
}

test "a hint stays on the score through Undo and Redo, so the win has no star" {
  tab = open_tab("/")
  tab.click(spot(0))
  tab.click("Hint")
  tab.click("Undo")
  is_redone = each(false, true)
  if is_redone { tab.press("ctrl+shift+z") }
  tab.right_click(spot(1))
  tab.click("Puzzles")
  expect listed_scores(tab) == [if is_redone { "2 moves, 1 hint" } else { "1 move, 1 hint" }]
  expect tab.count(css(".star")) == 0
}

test "a stop that's been won starts afresh when it's chosen again" {
  tab = open_tab("/")
  follow_hints(tab)
  choose(tab, "The Garden Gate")
  expect is_at_start(tab)
}

test "the parade waits for the list to close, and comes only once" {
  tab = open_tab("/")
  follow_hints(tab)
  for is_due in [true, false] {
    tab.click("Puzzles")
    wait(5s)
    expect tab.count(css(".parade")) == 0
    tab.click("Close")
    wait(2s)
    expect tab.is_visible(role(:dialog, "Parade")) == is_due
    tab.press("escape")
  }
}

test "the game's keys do nothing behind a dialog" {
  tab = open_tab("/")
  tab.click("Puzzles")
  tab.press("h")
  expect tab.count(css(".hint")) == 0
}

test "a hint still counts after a visit to another puzzle" {
  tab = open_tab("/")
  tab.click("Hint")
  choose(tab, "The Bakery")
  choose(tab, "The Garden Gate")
  tab.right_click(spot(1))
  tab.click("Puzzles")
  expect listed_scores(tab) == ["1 move, 1 hint"]
}
