// Two tabs that hear each other's saves. missed_saves.tests has those that don't.
import test_tabs { css, open_tab }
import ./player {
  choose, follow_hints, listed_scores, open_at, saved_progress, score_so_far, spot, tile_label,
}

with test_tabs

test "a move in a tab that was left open doesn't erase the moves made in another" {
  first = open_at(:stop(:bakery))
  second = open_tab("/")
  for number in 0..3 { first.press_in(spot(number), "r") }
  turned = tile_label(first, 0)
  second.press_in(spot(5), "r")
  first.reload()
  expect tile_label(first, 0) == turned
  expect score_so_far(first) == (4, 0) and saved_progress(first).bookmarks.size == 1
}

test "a hint that's taken in one tab costs the star in another" {
  first = open_tab("/")
  second = open_tab("/")
  first.click("Hint")
  second.press_in(spot(1), "shift+r")
  second.click("Puzzles")
  expect listed_scores(second) == ["1 move, 1 hint"]
  expect second.count(css(".star")) == 0
}

test "a tab that was left on an old fresh puzzle doesn't erase the one that's been dealt since" {
  first = open_at(:fresh(:sneeze, 5))
  second = open_tab("/")
  first.click("Deal another")
  first.press_in(spot(0), "r")
  turned = tile_label(first, 0)
  second.press_in(spot(5), "r")
  first.reload()
  expect tile_label(first, 0) == turned
}

test "a save of some other puzzle leaves this tab's hint and its Undo alone" {
  first = open_at(:stop(:bakery))
  first.press_in(spot(5), "r")
  first.click("Hint")
  second = open_tab("/")
  choose(second, "The Garden Gate")
  second.press_in(spot(0), "r")
  expect first.texts(css("h2")) == ["The Bakery"]
  expect first.is_enabled("Undo") and first.is_enabled("Do it")
}

test "two tabs that play at once both keep their wins" {
  first = open_at(:stop(:lane))
  second = open_tab("/")
  choose(second, "The Garden Gate")
  first.press("h")
  second.press("h")
  follow_hints(first)
  follow_hints(second)
  first.click("Puzzles")
  expect first.texts(css(".counted b")) == ["1. The Garden Gate", "2. Pepper Lane"]
}
