import test_tabs { css, open_tab, role }
import /site/src/player { is_at_start, is_swapped, spot }

with test_tabs

test "with the Swap tool, two taps swap two tiles" {
  tab = open_tab("/")
  tab.click("Swap")
  expect tab.texts(css(".advice")) == ["Tap two tiles to swap them."]
  tab.click(spot(0))
  expect is_at_start(tab) and tab.count(css("#spot-0.picked")) == 1
  expect tab.texts(css(".advice")) == ["Now choose the tile to swap it with."]
  tab.click(spot(1))
  expect is_swapped(tab) and tab.count(css(".picked")) == 0
}

test "a tile that's picked is put down by a second tap, or by a change of tool" {
  tab = open_tab("/")
  tab.click("Swap")
  tab.click(spot(0))
  if each(true, false) { tab.click(spot(0)) } else { tab.click("Turn") }
  expect is_at_start(tab) and tab.count(css(".picked")) == 0
}
