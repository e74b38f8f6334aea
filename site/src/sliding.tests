// Sliding on the page.
import test_tabs { css, open_tab, wait }
import ./player {
  advice, is_won, open_at, parade_score, pieces_on, pin, pins_on, score_so_far, spot, tile_label,
  unturned,
}

with test_tabs

test "a slide can win, and leaves no pin" {
  tab = open_tab("/")
  for number in [1, 0, 0] { tab.press_in(spot(number), "r") }
  pin(tab, [0])
  tab.press("shift+right")
  expect pieces_on(tab) == [(1, 1), (0, 2)] and tile_label(tab, 0).contains("(owl-headed pig)")
  expect pins_on(tab).is_empty()
  tab.press("shift+left")
  expect is_won(tab)
  wait(2s)
  expect parade_score(tab) == "4 moves, no hints"
}

test "a patch slides as one move, stops at the rim, and comes back with Undo" {
  tab = open_at(:stop(:bakery))
  pin(tab, [0, 1, 3])
  tab.press("shift+right")
  for way in ["right", "up", "down"] {
    tab.press("shift+{way}")
    expect advice(tab) == "Sliding {way} would take a pinned tile off the board."
    expect pieces_on(tab) == unturned([2, 0, 1, 4, 3, 5])
    expect pins_on(tab) == [1, 2, 4] and score_so_far(tab) == (1, 0)
  }

  tab.click("Undo")
  expect pieces_on(tab) == unturned([0, 1, 2, 3, 4, 5])
  expect pins_on(tab) == [0, 1, 3] and score_so_far(tab) == (0, 0)
  tab.click("Start over")
  expect pins_on(tab).is_empty()
  tab.click("Undo")
  expect pins_on(tab) == [0, 1, 3]
  tab.reload()
  expect pins_on(tab) == [0, 1, 3]
}

test "each arrow slides its own way, as a key from anywhere or as a button of the Pin tool" {
  tab = open_at(:stop(:school))
  pin(tab, [4])
  (way, reached) = each(("up", 1), ("down", 7), ("left", 3), ("right", 5))
  expect tab.count(css(".slides")) == 0
  tab.click("Pin")
  if each(true, false) { tab.click("Slide {way}") } else { tab.press("shift+{way}") }
  expect pins_on(tab) == [reached] and pieces_on(tab)[reached] == (4, 0)
  tab.click("Swap")
  expect tab.count(css(".slides")) == 0
}

test "a slide ends a hint, unless it's refused" {
  tab = open_at(:stop(:lane))
  tab.click("Hint")
  tab.press("shift+right")
  expect advice(tab) == "Nothing is pinned, so there's nothing to slide."
  expect tab.count(css(".hint")) == 1 and tab.is_disabled("Undo")
  pin(tab, [0])
  tab.click("Hint")
  tab.press("shift+left")
  expect tab.count(css(".hint")) == 1
  tab.press("shift+right")
  expect tab.count(css(".hint")) == 0 and tab.is_enabled("Hint")
}

test "holding Shift and an arrow slides once" {
  tab = open_at(:stop(:green))
  pin(tab, [0])
  for key in ["shift", "right"] { tab.key_down(key) }
  for _ in 0..2 { tab.key_repeat("right") }
  expect pins_on(tab) == [1]
}
