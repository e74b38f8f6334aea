import test_tabs { css, open_tab, wait }
import /site/src/player { is_at_start, is_swapped, open_at, spot, tile_label }

with test_tabs

test "the first board draws its halves, and only the joined ones are awake" {
  tab = open_tab("/")
  expect tile_label(tab, 0)
    == "Row 1, column 1: top pig body, right pig body (fish-headed pig), bottom owl head, left pig head"
  expect tile_label(tab, 1)
    == "Row 1, column 2: top owl head, right fish body, bottom cat body, left fish head (fish-headed pig)"
  expect tab.count(css(".board .half")) == 8 and tab.count(css(".board .awake")) == 2
  expect tab.count(css("#spot-0 .awake.unwanted .body.pig")) == 1
  expect tab.count(css("#spot-1 .awake.unwanted .head.fish")) == 1
}

test "a creature's eyes are open, and a loose head's are shut" {
  tab = open_tab("/")
  expect tab.is_visible(css(".board .awake .eye-open"))
  expect not tab.is_visible(css(".board .awake .eye-shut"))
  expect tab.is_visible(css(".rim:not(.awake) .eye-shut"))
  expect not tab.is_visible(css(".rim:not(.awake) .eye-open"))
}

test "a click turns a tile clockwise, and two bodies go back to sleep" {
  tab = open_tab("/")
  tab.click(spot(1))
  expect tile_label(tab, 1)
    == "Row 1, column 2: top fish head, right owl head, bottom fish body, left cat body"
  expect tab.count(css(".board .awake")) == 0
}

test "a right click turns a tile back, and a creature that's wanted isn't marked" {
  tab = open_tab("/")
  tab.right_click(spot(1))
  expect tab.count(css("#spot-1 .awake .head.owl")) == 1
  expect tab.count(css(".board .unwanted")) == 0
}

test "a tile spins on past a whole turn, and doesn't unwind" {
  tab = open_tab("/")
  for _ in 0..5 { tab.click(spot(0)) }
  expect (tab.attribute(css("#spot-0 > svg"), "style") else "").contains("450deg")
  tab.right_click(spot(0))
  expect (tab.attribute(css("#spot-0 > svg"), "style") else "").contains("360deg")
}

test "dragging a tile onto another swaps them, and turns neither" {
  tab = open_tab("/")
  tab.point_at(css("#board"), 100.0, 100.0)
  tab.pointer_down()
  tab.point_at(css("#board"), 500.0, 120.0)
  expect tab.count(css("#spot-0.lifted")) == 1 and tab.count(css("#spot-1.target")) == 1
  tab.pointer_up()
  expect is_swapped(tab) and tab.count(css(".lifted, .target")) == 0
}

test "a tile that's dropped where it began, or off the board, goes back unturned" {
  tab = open_tab("/")
  tab.point_at(css("#board"), 100.0, 100.0)
  tab.pointer_down()
  (x, y) = each((160.0, 130.0), (500.0, -60.0), (-30.0, 100.0))
  tab.point_at(css("#board"), x, y)
  tab.pointer_up()
  expect is_at_start(tab) and tab.count(css(".lifted")) == 0
}

test "Escape abandons a drag" {
  tab = open_tab("/")
  tab.point_at(css("#board"), 100.0, 100.0)
  tab.pointer_down()
  tab.point_at(css("#board"), 500.0, 100.0)
  tab.press("escape")
  tab.pointer_up()
  expect is_at_start(tab) and tab.count(css(".lifted")) == 0
}

test "a finger drags at once, and a touch that's interrupted changes nothing" {
  tab = open_tab("/")
  tab.finger_down(css("#board"), 100.0, 100.0)
  tab.finger_move(css("#board"), 500.0, 100.0)
  tab.cancel_touch()
  expect is_at_start(tab) and tab.count(css(".lifted")) == 0

  wait(1s)
  tab.finger_down(css("#board"), 100.0, 100.0)
  tab.finger_move(css("#board"), 500.0, 100.0)
  tab.finger_up()
  expect is_swapped(tab)
}

test "a finger's tap turns a tile" {
  tab = open_tab("/")
  tab.tap(spot(1))
  expect tile_label(tab, 1).contains("top fish head")
}

test "a click that slips a little still turns the tile" {
  tab = open_tab("/")
  tab.point_at(css("#board"), 500.0, 100.0)
  tab.pointer_down()
  tab.point_at(css("#board"), 508.0, 103.0)
  tab.pointer_up()
  expect tile_label(tab, 1).contains("top fish head")
}

test "on a larger board, a drag reaches the row and column that it's dropped on" {
  tab = open_at(:stop(:bakery))
  (from, to) = each((0, 5), (4, 2))
  tab.drag(spot(from), spot(to))

  // The tiles stay in the document in the order that they were dealt.
  expect tab.attribute(css(".tile:nth-of-type({from + 1})"), "id") == "spot-{to}"
  expect tab.attribute(css(".tile:nth-of-type({to + 1})"), "id") == "spot-{from}"
}

test "a finger that rests on a tile doesn't turn it back" {
  tab = open_tab("/")
  tab.finger_down(css("#board"), 100.0, 100.0)
  tab.fire_event(spot(0), "contextmenu")
  expect is_at_start(tab)
}
