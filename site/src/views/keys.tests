import test_tabs { css, open_tab }
import /site/src/player {
  choose, is_at_start, is_swapped, open_at, saved_progress, score_so_far, spot, tile_label,
}
import /site/src/progress { Progress }

with test_tabs

test "the arrows move between tiles and stop at the rim" {
  tab = open_tab("/")
  tab.press_in(spot(0), "left")
  expect tab.is_focused(spot(0))
  tab.press("right")
  tab.press("right")
  tab.press("down")
  expect tab.is_focused(spot(1))
  expect tab.count(css(".tile[tabindex='0']")) == 1 and tab.attribute(spot(1), "tabindex") == "0"
}

test "on a larger board, each arrow goes its own way" {
  tab = open_at(:stop(:school))
  (key, reached) = each(("up", 1), ("down", 7), ("left", 3), ("right", 5))
  tab.press_in(spot(4), key)
  expect tab.is_focused(spot(reached))
}

test "R or Enter turns a tile, and Shift+R turns it back" {
  tab = open_tab("/")
  tab.press_in(spot(1), each("r", "enter"))
  expect tile_label(tab, 1).contains("top fish head")
  tab.press("shift+r")
  expect is_at_start(tab)
}

test "S picks a tile up to swap, and the focus stays where it was" {
  tab = open_tab("/")
  tab.press_in(spot(0), "s")
  tab.press("right")
  tab.press(each("s", "enter"))
  expect is_swapped(tab) and tab.is_focused(spot(1))
}

test "Escape puts a picked tile down" {
  tab = open_tab("/")
  tab.press_in(spot(0), "s")
  expect tab.count(css(".picked")) == 1
  tab.press("escape")
  expect tab.count(css(".picked")) == 0 and is_at_start(tab)
}

test "the keys undo and redo" {
  tab = open_tab("/")
  tab.click(spot(1))
  tab.press("ctrl+z")
  expect is_at_start(tab)
  tab.press("ctrl+shift+z")
  expect tile_label(tab, 1).contains("top fish head")
}

test "holding H down takes one hint, and doesn't give the puzzle away" {
  tab = open_at(:stop(:bakery))
  tab.key_down("h")
  for _ in 0..10 { tab.key_repeat("h") }
  tab.key_up("h")
  expect score_so_far(tab) == (0, 1) and saved_progress(tab).bookmarks.size == 1
}

// The board, the advice, the focus and the score, after these keys have been held in mid-game.
fn after_holding(chord: Str, repeats: Int) -> (Text, Text?, Progress) {
  tab = open_tab("/", browser: "{chord} {repeats}")
  tab.click("Sound")
  choose(tab, "The Schoolhouse")
  for _ in 0..2 { tab.press_in(spot(4), "r") }
  held = chord.split('+').list()
  for key in held { tab.key_down(key) }
  for _ in 0..repeats { tab.key_repeat(held[held.size - 1]) }
  for key in held { tab.key_up(key) }
  (tab.screen(), tab.attribute(css(".tile[tabindex='0']"), "id"), saved_progress(tab))
}

// Keys that are added later are tried too. From the middle tile, an arrow has only one way to go.
test "a key that's held acts once, unless it's Undo or Redo" {
  others = game_keys().filter(command => command.id is not :undo | :redo)
  chord = each(tile_keys().map(command => command.keys) + others.map(command => command.keys))
  expect after_holding(chord, 1) == after_holding(chord, 0)
}

test "an arrow or Undo goes on for as long as it's held" {
  tab = open_at(:stop(:green))
  for _ in 0..3 { tab.press_in(spot(0), "r") }
  for key in ["right", "z"] {
    if key == "z" { tab.key_down("ctrl") }
    tab.key_down(key)
    for _ in 0..2 { tab.key_repeat(key) }
    tab.key_up(key)
  }

  expect tab.is_focused(spot(3)) and tab.is_disabled("Undo")
}
