import test_tabs { css, open_tab, role }
import /site/src/player { choose, is_at_start, is_swapped, open_at, pin, spot }

with test_tabs

test "with the Swap tool, two taps swap two tiles" {
  tab = open_tab("/")
  tab.click("Swap")
  expect player.advice(tab) == "Tap two tiles to swap them."
  tab.click(spot(0))
  expect is_at_start(tab) and tab.count(css("#spot-0.picked")) == 1
  expect player.advice(tab) == "Now choose the tile to swap it with."
  tab.click(spot(1))
  expect is_swapped(tab) and tab.count(css(".picked")) == 0
}

test "a tile that's picked is put down by a second tap, or by a change of tool" {
  tab = open_tab("/")
  tab.click("Swap")
  tab.click(spot(0))
  if each(true, false) { tab.click(spot(0)) } else { tab.click("Turn") }
  expect is_at_start(tab) and tab.count(css(".picked")) == 0
}

test "Undo takes back one move at a time, and a pick that's put down isn't one" {
  tab = open_tab("/")
  expect tab.is_disabled("Undo") and tab.is_disabled("Start over")
  tab.click("Swap")
  for number in [0, 1, 0, 0] { tab.click(spot(number)) }
  tab.click("Undo")
  expect is_at_start(tab) and tab.is_disabled("Undo")
}

test "Start over goes back to the beginning, and can be undone" {
  tab = open_tab("/")
  tab.click("Swap")
  for number in [0, 1] { tab.click(spot(number)) }
  tab.click("Start over")
  expect is_at_start(tab)
  tab.click("Undo")
  expect is_swapped(tab)
}

test "the advice is about a refusal, or else a pick, a hint, a census line or the tool" {
  hint = "Swap row 1, column 2 with row 1, column 1."
  line = "Showing pig heads and frog bodies."
  tab = open_at(:stop(:bakery))
  pin(tab, [5])
  tab.click("Swap")
  tab.click(css(".entry", showing: "3 pig-headed frogs"))
  expect player.advice(tab) == line
  tab.click("Hint")
  expect player.advice(tab) == hint
  tab.click(spot(0))
  expect player.advice(tab) == "Now choose the tile to swap it with."
  tab.click(spot(5))
  expect player.advice(tab) == "The tile at row 2, column 3 is pinned. Unpin it to turn or swap it."
  tab.press("escape")
  expect player.advice(tab) == hint
  tab.click("Undo")
  expect player.advice(tab) == line
  choose(tab, "Pepper Lane")
  expect player.advice(tab) == "Tap two tiles to swap them."
  tab.reload()
  expect player.advice(tab) == "Tap a tile to turn it. Drag it onto another to swap."
}
