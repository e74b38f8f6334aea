import test_tabs { css, open_blank_tab, open_tab }
import ./player { choose, is_at_start, open_at, open_with, spot, tile_label }
import ./progress { Bookmark }
import ./rules/layout { Piece }

with test_tabs

test "a reload keeps the board as it was left, even after an Undo" {
  tab = open_tab("/")
  for _ in 0..2 { tab.click(spot(1)) }
  tab.click("Undo")
  tab.reload()
  expect tile_label(tab, 1).contains("top fish head")
  tab.click("Start over")
  tab.reload()
  expect is_at_start(tab)
}

test "a reload keeps a move that Redo has put back" {
  tab = open_tab("/")
  tab.click(spot(1))
  tab.click("Undo")
  tab.press("ctrl+shift+z")
  tab.reload()
  expect tile_label(tab, 1).contains("top fish head")
}

test "a reload keeps a fresh puzzle, and Deal another replaces it" {
  tab = open_at(:fresh(:sneeze, 5))
  first = tile_label(tab, 0)
  tab.click("Deal another")
  second = tile_label(tab, 0)
  tab.reload()
  expect tile_label(tab, 0) == second and second != first and tab.count(css(".tile")) == 6
}

test "a saved board that doubles a tile, or is the wrong size, is started again" {
  tiles: List<Int> = each([1, 1], [1, 0, 2], [])
  pieces = tiles.map(tile => Piece { tile, turns: 1 })
  bookmark = Bookmark { choice: :stop(:gate), pieces, moves: 3, hints: 0, is_won: false }
  expect is_at_start(open_with(Progress { bookmarks: [bookmark] }))
}

test "saved text that can't be read is ignored, and is kept aside at the next save" {
  tab = open_blank_tab()
  tab.store(:local, "progress", `{"current": 7`)
  tab.visit("/")
  expect tab.texts(css("h2")) == ["The Garden Gate"] and is_at_start(tab)
  tab.press_in(spot(0), "r")
  expect tab.stored(:local, "progress.unread") == `{"current": 7`
}

test "the game goes on when nothing can be saved" {
  tab = open_tab("/")
  tab.set_storage_full(true)
  tab.click(spot(1))
  expect tile_label(tab, 1).contains("top fish head")
}

test "a board that there was no room to save is still there after a visit to another" {
  tab = open_tab("/")
  tab.set_storage_full(true)
  tab.press_in(spot(1), "r")
  for title in ["The Bakery", "A Sneeze", "The Garden Gate"] { choose(tab, title) }
  expect tile_label(tab, 1).contains("top fish head")
}
