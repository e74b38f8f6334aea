import test_tabs { css, open_tab, role }
import /site/src/player { is_at_start, is_swapped, spot }

with test_tabs

test "with the Swap tool, two taps swap two tiles" {
  tab = open_tab("/")
  tab.click("Swap")
  expect player.advice(tab) == "Tap two tiles to swap them."
  tab.click(spot(0))
  expect is_at_start(tab) and tab.count(css("#spot-0.picked")) == 1
  expect player.advice(tab) == "Now choose the tile to swap it with."
  tab.click(spot(1))
  expect is_swapped(tab) and tab.count(css(".picked")) == 0
}

test "a tile that's picked is put down by a second tap, or by a change of tool" {
  tab = open_tab("/")
  tab.click("Swap")
  tab.click(spot(0))
  if each(true, false) { tab.click(spot(0)) } else { tab.click("Turn") }
  expect is_at_start(tab) and tab.count(css(".picked")) == 0
}

test "Undo takes back one move at a time, and a pick that's put down isn't one" {
  tab = open_tab("/")
  expect tab.is_disabled("Undo") and tab.is_disabled("Start over")
  tab.click("Swap")
  for number in [0, 1, 0, 0] { tab.click(spot(number)) }
  tab.click("Undo")
  expect is_at_start(tab) and tab.is_disabled("Undo")
}

test "Start over goes back to the beginning, and can be undone" {
  tab = open_tab("/")
  tab.click("Swap")
  for number in [0, 1] { tab.click(spot(number)) }
  tab.click("Start over")
  expect is_at_start(tab)
  tab.click("Undo")
  expect is_swapped(tab)
}
