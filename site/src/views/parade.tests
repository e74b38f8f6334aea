import test_tabs { css, open_tab, role, wait }
import /site/src/choices { Strength }
import /site/src/levels { Level }
import /site/src/player {
  choose, follow_hints, is_at_start, open_at, parade_score, spot, tile_label,
}

with test_tabs

test "a solved board sends exactly its creatures off in a parade" {
  tab = open_at(:stop(:farmyard))
  follow_hints(tab)
  expect not tab.is_visible(role(:dialog, "Parade"))
  wait(2s)
  expect tab.is_visible(role(:dialog, "Parade"))
  expect tab.texts(css(".street small")).sorted()
    == ["ordinary goat", "owl-headed pig", "owl-headed pig"]
  expect tab.texts(css(".street b")).sorted() == ["Goat", "Hootlet", "Hootlet"]
  expect tab.count(css(".street .head.owl")) == 2 and tab.count(css(".street .body.goat")) == 1
}

test "the parade gives the moves and hints, and leads to the next stop" {
  tab = open_tab("/")
  tab.click("Hint")
  for _ in 0..3 { tab.click(spot(1)) }
  wait(2s)
  expect parade_score(tab) == "3 moves, 1 hint"
  tab.press("enter")
  expect tab.texts(css("h2")) == ["Pepper Lane"] and tab.is_disabled("Undo")
  expect tab.is_focused(spot(0))
}

test "a different layout with the same census wins too" {
  tab = open_tab("/")
  tab.click(spot(0))
  tab.right_click(spot(1))
  wait(2s)
  expect parade_score(tab) == "2 moves, no hints"
}

test "a solved board can be looked at, but not changed" {
  tab = open_tab("/")
  tab.right_click(spot(1))
  solved = tile_label(tab, 1)
  wait(2s)
  tab.click("See the board")
  tab.click(spot(1))
  for key in ["ctrl+z", "h", "s"] { tab.press(key) }
  expect tile_label(tab, 1) == solved and tab.count(css(".picked, .hint, .parade")) == 0
}

test "leaving before the parade calls it off, and a new game has no hints against it" {
  tab = open_tab("/")
  follow_hints(tab)
  tab.click("Start over")
  wait(5s)
  expect is_at_start(tab) and tab.count(css(".parade")) == 0
  tab.right_click(spot(1))
  wait(2s)
  expect parade_score(tab) == "1 move, no hints"
}

test "hints still count after starting over, or after a reload" {
  tab = open_tab("/")
  tab.click("Hint")
  tab.click(spot(1))
  tab.click("Start over")
  tab.reload()
  tab.right_click(spot(1))
  wait(2s)
  expect parade_score(tab) == "1 move, 1 hint"
}

test "only the last stop's parade says that that's the lot" {
  set_time_limit(120s)
  (level, words) =
    each((Level.hall, "Everyone's accounted for!"), (Level.green, "That's the lot. Bless you!"))
  tab = open_at(:stop(level))
  follow_hints(tab)
  wait(2s)
  expect tab.texts(css(".parade h2")) == [words]
}

test "a fresh puzzle follows the last stop" {
  tab = open_at(:stop(:green))
  follow_hints(tab)
  wait(2s)
  tab.click("See the board")
  tab.click("Next puzzle")
  expect tab.texts(css("h2")) == ["A Sneeze"]
}

test "the last stop leads to the fresh puzzle that's under way, and doesn't deal over it" {
  tab = open_at(:fresh(:sneeze, 5))
  tab.click(spot(0))
  left = tile_label(tab, 0)
  choose(tab, "The Village Green")
  follow_hints(tab)
  wait(2s)
  tab.press("enter")
  expect tile_label(tab, 0) == left
}

test "a fresh puzzle is followed by another of the same size" {
  strength = each(Strength.all)
  tab = open_at(:fresh(strength, 5))
  first = tile_label(tab, 0)
  follow_hints(tab)
  wait(2s)
  tab.press("enter")
  expect tab.texts(css("h2")) == [strength.title]
  expect tab.is_enabled("Hint") and tile_label(tab, 0) != first
}

test "one click too many on the last hint doesn't skip the parade" {
  tab = open_tab("/")
  tab.click("Hint")
  tab.double_click("Do it")
  expect tab.is_disabled("Next puzzle")
  wait(2s)
  expect tab.is_visible(role(:dialog, "Parade"))
}
