import test_tabs { css, open_tab }
import /site/src/player { advice, census_lines, is_at_start, is_won, open_at, saved_progress, score_so_far, spot }

test "a hint names its tiles by row and column" {
  shape = Shape { columns: 3, rows: 2 }
  expect describe_hint(:swap(5, 1), shape) == "Swap row 2, column 3 with row 1, column 2."
  expect describe_hint(:turn(3, 2), shape) == "Turn the tile at row 2, column 1 twice."
}

test "a hint marks a tile, and counts down as the player follows it" with test_tabs {
  tab = open_tab("/")
  tab.click("Hint")
  expect is_at_start(tab)
  expect advice(tab) == "Turn the tile at row 1, column 2 three times."
  expect tab.attribute(css(".hint-marker"), "transform") == "translate(300 100)"
  tab.click(spot(1))
  expect advice(tab) == "Turn the tile at row 1, column 2 twice."
  for _ in 0..2 { tab.click(spot(1)) }
  expect census_lines(tab)[0] == "1 owl-headed pig: All present" and tab.count(css(".hint")) == 0
}

test "Do it makes the hint's move" with test_tabs {
  tab = open_tab("/")
  tab.press("h")
  tab.click("Do it")
  expect census_lines(tab)[0] == "1 owl-headed pig: All present"
}

test "Undo takes a hint away" with test_tabs {
  tab = open_tab("/")
  tab.click(spot(1))
  tab.click("Hint")
  expect tab.count(css(".hint")) == 1
  tab.click("Undo")
  expect tab.count(css(".hint")) == 0 and tab.is_enabled("Hint")
}

test "Redo and Start over take a hint away too, and put down a picked tile" with test_tabs {
  tab = open_tab("/")
  for _ in 0..2 { tab.click(spot(0)) }
  tab.click("Undo")
  tab.click("Hint")
  tab.press_in(spot(0), "s")
  expect tab.count(css(".hint, .picked")) == 2
  if each(true, false) { tab.press("ctrl+shift+z") } else { tab.click("Start over") }
  expect tab.count(css(".hint, .picked")) == 0
}

test "a win by another way takes the hint off the board" with test_tabs {
  tab = open_tab("/")
  tab.click("Hint")
  for number in [0, 1] { tab.press_in(spot(number), "s") }
  tab.click(spot(0))
  expect tab.count(css(".hint")) == 1
  tab.right_click(spot(1))
  expect is_won(tab) and tab.count(css(".hint")) == 0
}

test "a hint that's been followed doesn't come back when its tile is moved again" with test_tabs {
  tab = open_at(:stop(:green))
  tab.click("Hint")
  expect advice(tab) == "Swap row 3, column 4 with row 1, column 1."
  while tab.is_visible("Do it") { tab.click("Do it") }
  tab.press_in(spot(0), "p")
  tab.click(spot(0))
  expect tab.count(css(".hint")) == 0 and score_so_far(tab) == (3, 1)
}

test "one hint pays for both the swap and the turn that see its tile into place" with test_tabs {
  tab = open_at(:stop(:green))
  tab.click("Hint")
  expect advice(tab) == "Swap row 3, column 4 with row 1, column 1."
  tab.click("Do it")
  expect advice(tab) == "Turn the tile at row 1, column 1 once."
  tab.click("Do it")
  expect score_so_far(tab) == (2, 1)
  tab.click("Hint")
  expect score_so_far(tab) == (2, 2) and saved_progress(tab).bookmarks.size == 1
}

test "an Undo or a Redo with nothing to take back leaves the hint showing" with test_tabs {
  tab = open_tab("/")
  tab.click("Hint")
  tab.press(each("ctrl+z", "ctrl+shift+z"))
  expect advice(tab) == "Turn the tile at row 1, column 2 three times."
}

test "a hint to take pins out says that they can't win only if that's certain" {
  expect describe_unpinning(1, true)
    == "No winning board keeps all these pins. Take out the marked one."
  expect describe_unpinning(3, false)
    == "The hint couldn't find a winning board with these pins. Take out the 3 marked."
}
