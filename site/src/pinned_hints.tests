// Hints on a board that has pins.
import test_tabs { BrowserTab, css, open_tab }
import ./levels { Level }
import ./player { advice, is_at_start, is_won, open_at, pieces_on, pin, pins_on, saved_progress, score_so_far, spot }

with test_tabs

const hopeless = "No winning board keeps all these pins."

// The spots that a hint's marks are drawn on, which have to be the ones that are read out.
fn marked(tab: BrowserTab, level: Level) -> List<Int> {
  spots = List.filled_by(level.columns * level.rows, at => at).filter(at => {
    (x, y) = (at % level.columns * 200 + 100, at / level.columns * 200 + 100)
    tab.count(css(".hint-marker[transform='translate({x} {y})']")) == 1
  })

  places = spots.map(at => "row {at / level.columns + 1}, column {at % level.columns + 1}")
  expect tab.texts(css(".marked")) == ["Marked: {places.join("; ")}."]
  spots
}

// Follows the hints to a win. No pin comes out on the way, and no pinned tile moves.
fn win_around_pins(tab: BrowserTab) {
  (pinned, began, moves) = (pins_on(tab), pieces_on(tab), score_so_far(tab).0)
  while not is_won(tab) {
    expect not advice(tab).contains("Take out")
    tab.press("h")
    now = pieces_on(tab)
    for at in pinned { expect now[at] == began[at] }
  }

  expect score_so_far(tab).0 - moves <= 2 * began.size
}

fn follow_one_hint(tab: BrowserTab) {
  tab.click("Hint")
  while tab.is_visible("Do it") { tab.press("h") }
}

test "a hint marks a pin that can't win, and taking it out is a hint but no move" {
  tab = open_tab("/")
  pin(tab, [0, 1])
  tab.click("Hint")
  expect advice(tab) == "{hopeless} Take out the marked one." and marked(tab, :gate) == [1]
  tab.click("Do it")
  expect pins_on(tab) == [0] and is_at_start(tab) and score_so_far(tab) == (0, 1)
  tab.click("Hint")
  expect advice(tab) == "Turn the tile at row 1, column 2 three times."
  tab.click("Do it")
  expect is_won(tab) and score_so_far(tab) == (1, 2)
}

test "hints keep a pinned tile that the nearest solution would move" {
  tab = open_at(:stop(:farmyard))
  pin(tab, [0])
  win_around_pins(tab)
}

test "of the Bakery's six pins, three come out, in one step" {
  tab = open_at(:stop(:bakery))
  pin(tab, [0, 1, 2, 3, 4, 5])
  tab.click("Hint")
  out = marked(tab, :bakery)
  expect out == [0, 1, 2] or out == [0, 1, 4]
  tab.click("Do it")
  tab.click("Undo")
  expect pins_on(tab).size == 6
  tab.press("ctrl+shift+z")
  expect pins_on(tab) == [0, 1, 2, 3, 4, 5].filter(at => not out.has(at))
  win_around_pins(tab)
}

test "of six pins on the Village Green, four come out, and no more even after a reload" {
  set_time_limit(120s)
  tab = open_at(:stop(:green))
  pin(tab, [0, 1, 2, 3, 4, 5])
  tab.click("Hint")
  expect advice(tab) == "{hopeless} Take out the 4 marked." and marked(tab, :green).size == 4
  tab.click("Do it")
  tab.reload()
  expect pins_on(tab).size == 2
  win_around_pins(tab)
}

test "a hint pins its tile in the step that places it, and no later hint marks that pin" {
  tab = open_at(:stop(:mill))
  follow_one_hint(tab)
  (placed, moves) = (pieces_on(tab), score_so_far(tab).0)
  [own] = pins_on(tab) else panic("there should be one pin")
  tab.click("Undo")
  expect pins_on(tab).is_empty() and score_so_far(tab) == (moves - 1, 1)
  tab.press("ctrl+shift+z")
  expect pins_on(tab) == [own] and pieces_on(tab) == placed
  pin(tab, [0, 1, 2, 3, 4, 5].filter(at => at != own))
  tab.reload()
  tab.click("Hint")
  expect not marked(tab, :mill).is_empty() and not marked(tab, :mill).has(own)
}

test "a hint that the player carries out by hand pins its tile too, and only at the end" {
  tab = open_at(:stop(:green))
  tab.click("Hint")
  expect advice(tab) == "Swap row 3, column 4 with row 1, column 1."
  for number in [0, 11] { tab.press_in(spot(number), "s") }
  expect pins_on(tab).is_empty()
  tab.press_in(spot(0), "r")
  expect pins_on(tab) == [0] and tab.is_enabled("Hint")
}

test "a hint's pin is an ordinary one once it has slid, or been taken out and put back" {
  tab = open_at(:stop(:mill))
  follow_one_hint(tab)
  expect pins_on(tab) == [0]
  if each(true, false) {
    pin(tab, [0, 0])
  } else {
    for key in ["shift+right", "shift+left"] { tab.press(key) }
  }

  expect saved_progress(tab).bookmarks.map(mark => (mark.pinned.size, mark.hinted.size)) == [(1, 0)]
}

test "a hint to take pins out outlasts a loose tile's turn, but not a pin that's changed by hand" {
  tab = open_at(:stop(:green))
  pin(tab, [0, 1, 2, 3, 4, 5])
  tab.click("Hint")
  out = marked(tab, :green)
  tab.press_in(spot(11), "r")
  expect marked(tab, :green) == out
  pin(tab, [out[0]])
  expect tab.count(css(".hint")) == 0 and tab.is_enabled("Hint")
}
