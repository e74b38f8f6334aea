import test_tabs { css, open_tab }
import /site/src/player { spot, tile_label }

with test_tabs

test "the first board draws its halves, and only the joined ones are awake" {
  tab = open_tab("/")
  expect tile_label(tab, 0)
    == "Row 1, column 1: top pig body, right pig body (fish-headed pig), bottom owl head, left pig head"
  expect tile_label(tab, 1)
    == "Row 1, column 2: top owl head, right fish body, bottom cat body, left fish head (fish-headed pig)"
  expect tab.count(css(".board .half")) == 8 and tab.count(css(".board .awake")) == 2
  expect tab.count(css("#spot-0 .awake.unwanted .body.pig")) == 1
  expect tab.count(css("#spot-1 .awake.unwanted .head.fish")) == 1
}

test "a click turns a tile clockwise, and two bodies go back to sleep" {
  tab = open_tab("/")
  tab.click(spot(1))
  expect tile_label(tab, 1)
    == "Row 1, column 2: top fish head, right owl head, bottom fish body, left cat body"
  expect tab.count(css(".board .awake")) == 0
}

test "a right click turns a tile back, and a creature that's wanted isn't marked" {
  tab = open_tab("/")
  tab.right_click(spot(1))
  expect tab.count(css("#spot-1 .awake .head.owl")) == 1
  expect tab.count(css(".board .unwanted")) == 0
}

test "a tile spins on past a whole turn, and doesn't unwind" {
  tab = open_tab("/")
  for _ in 0..5 { tab.click(spot(0)) }
  expect (tab.attribute(css("#spot-0 > svg"), "style") else "").contains("450deg")
  tab.right_click(spot(0))
  expect (tab.attribute(css("#spot-0 > svg"), "style") else "").contains("360deg")
}
