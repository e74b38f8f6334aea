// Pinning tiles on the page.
import test_tabs { css, open_tab, wait }
import ./player {
  advice, choose, every_spot, is_at_start, is_swapped, is_won, listed_scores, open_at, open_with,
  pieces_on, pin, pins_on, score_so_far, spot,
}
import ./progress { Bookmark, Progress }
import ./rules/layout { Piece, Turns }

with test_tabs

const first_is_pinned = "The tile at row 1, column 1 is pinned. Unpin it to turn or swap it."

test "a pinned tile refuses R, a right click and a drag either way, and costs no star" {
  tab = open_tab("/")
  pin(tab, [0])
  for way in 0..4 {
    tab.press("escape")
    expect advice(tab) != first_is_pinned
    match way {
      0 => tab.press_in(spot(0), "r")
      1 => tab.right_click(spot(0))
      2 => tab.drag(spot(0), spot(1))
      else => tab.drag(spot(1), spot(0))
    }

    expect advice(tab) == first_is_pinned
    expect is_at_start(tab) and pins_on(tab) == [0] and score_so_far(tab) == (0, 0)
  }

  tab.press_in(spot(1), "shift+r")
  expect is_won(tab)
  tab.click("Puzzles")
  expect listed_scores(tab) == ["1 move, no hints"] and tab.count(css(".star")) == 1
}

test "a tap, Enter, Shift+R and S are refused too, and leave the hint and Undo as they were" {
  tab = open_tab("/")
  pin(tab, [0])
  tab.click("Hint")
  way = each("tap", "swap tap", "enter", "shift+r", "s")
  if way == "swap tap" { tab.click("Swap") }
  if way.ends_with("tap") { tab.click(spot(0)) } else { tab.press_in(spot(0), way) }
  expect advice(tab) == first_is_pinned and is_at_start(tab)
  expect tab.count(css(".picked")) == 0 and tab.count(css(".hint")) == 1
  tab.click("Undo")
  expect pins_on(tab).is_empty() and tab.is_disabled("Undo") and advice(tab) != first_is_pinned
}

test "a picked tile that's offered to a pinned one stays picked, for another" {
  tab = open_at(:stop(:lane))
  pin(tab, [0])
  for number in [1, 0] { tab.press_in(spot(number), "s") }
  expect advice(tab) == first_is_pinned and tab.count(css("#spot-1.picked")) == 1
  tab.press_in(spot(2), "s")
  expect score_so_far(tab) == (1, 0) and advice(tab) != first_is_pinned
}

test "with the Pin tool, a tap pins or unpins, and a drag does neither" {
  tab = open_tab("/")
  tab.click("Pin")
  tab.click(spot(0))
  expect pins_on(tab) == [0] and is_at_start(tab)
  tab.point_at(css("#board"), 100.0, 100.0)
  tab.pointer_down()
  tab.point_at(css("#board"), 160.0, 100.0)
  expect tab.count(css(".lifted")) == 0
  tab.pointer_up()
  expect pins_on(tab) == [0] and advice(tab) == first_is_pinned
  tab.click(spot(0))
  tab.drag(spot(0), spot(1))
  expect pins_on(tab).is_empty() and is_swapped(tab)
}

test "each change of a pin is a step for Undo and Redo, and Start over takes them all out" {
  tab = open_at(:stop(:lane))
  pin(tab, [0, 2, 0])
  tab.click("Undo")
  expect pins_on(tab) == [0, 2]
  tab.press("ctrl+shift+z")
  expect pins_on(tab) == [2] and score_so_far(tab) == (0, 0)
  tab.click("Start over")
  expect pins_on(tab).is_empty() and tab.is_disabled("Start over")
  tab.click("Undo")
  expect pins_on(tab) == [2]
}

test "a pin that's put in or taken out ends a hint, and puts a picked tile down" {
  tab = open_tab("/")
  for _ in 0..2 {
    tab.click("Hint")
    tab.press_in(spot(0), "s")
    pin(tab, [0])
    expect tab.count(css(".hint, .picked")) == 0 and tab.is_enabled("Hint")
  }
}

test "a won board shows no pins and takes none" {
  tab = open_tab("/")
  pin(tab, [0])
  tab.press_in(spot(1), "shift+r")
  pin(tab, [1])
  tab.click("Pin")
  tab.click(spot(0))
  expect pins_on(tab).is_empty() and is_won(tab)
}

test "a pin is large enough to see on a phone, and covers no animal" {
  set_time_limit(120s)
  tab = open_at(:stop(:green))
  tab.set_reduced_motion(true)
  tab.resize(390, 800)
  pin(tab, every_spot(tab))
  halves = tab.bounding_boxes(css(".board .half"))
  pins = tab.bounding_boxes(css(".board .pin"))
  expect pins.size == 12 and halves.size == 48
  for box in pins {
    expect box.width >= 16.0 and not halves.any(half => half.overlaps(box))
  }
}

test "pins are saved with their own board" {
  tab = open_at(:stop(:lane))
  pin(tab, [0, 2])
  tab.reload()
  expect pins_on(tab) == [0, 2] and tab.is_enabled("Start over")
  choose(tab, "The Bakery")
  expect pins_on(tab).is_empty()
  choose(tab, "Pepper Lane")
  expect pins_on(tab) == [0, 2]
}

test "a saved pin that's off the board, or on a board that's won, is left out" {
  turns = Turns(each(0, 3))
  pieces = [Piece { tile: 0 }, Piece { tile: 1, turns }]
  mark = Bookmark {
    choice: :stop(:gate),
    pieces,
    moves: 1,
    hints: 0,
    is_won: turns == 3,
    pinned: [-1, 0, 0, 2],
  }

  shown: List<Int> = if mark.is_won { [] } else { [0] }
  expect pins_on(open_with(Progress { bookmarks: [mark] })) == shown
}

test "a second tab follows the pins, and can't undo past them" {
  first = open_at(:stop(:lane))
  second = open_tab("/")
  pin(second, [1])
  pin(first, [2])
  expect pins_on(first) == [1, 2] and pins_on(second) == [1, 2] and second.is_disabled("Undo")
  first.click("Undo")
  expect pins_on(second) == [1] and first.is_disabled("Undo")
}

test "dragging a loose tile ends a pick, even if the drop is refused" {
  tab = open_at(:stop(:bakery))
  pin(tab, [3])
  before = pieces_on(tab)
  tab.press_in(spot(0), "s")
  expect tab.count(css(".picked")) == 1
  tab.drag(spot(each(0, 1)), spot(3))
  expect advice(tab).contains("row 2, column 1 is pinned") and pieces_on(tab) == before
  expect tab.count(css(".picked")) == 0
}
