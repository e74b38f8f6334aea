// Two tabs with the same puzzle on the table.
import test_tabs { css, open_tab }
import ./player { open_at, saved_progress, spot, tile_label }

with test_tabs

test "a move in a tab that was left open doesn't erase the moves made in another" {
  first = open_at(:stop(:bakery))
  second = open_tab("/")
  for number in 0..3 { first.press_in(spot(number), "r") }
  turned = tile_label(first, 0)
  second.press_in(spot(5), "r")
  first.reload()
  expect tile_label(first, 0) == turned
  expect saved_progress(first).bookmarks.map(mark => mark.moves) == [4]
}

test "a hint that's taken in one tab costs the star in another" {
  first = open_tab("/")
  second = open_tab("/")
  first.click("Hint")
  second.press_in(spot(1), "shift+r")
  second.click("Puzzles")
  expect second.texts(css(".counted small")) == ["1 move, 1 hint"]
  expect second.count(css(".star")) == 0
}

test "a tab that was left on an old fresh puzzle doesn't erase the one that's been dealt since" {
  first = open_at(:fresh(:sneeze, 5))
  second = open_tab("/")
  first.click("Deal another")
  first.press_in(spot(0), "r")
  turned = tile_label(first, 0)
  second.press_in(spot(5), "r")
  first.reload()
  expect tile_label(first, 0) == turned
}
