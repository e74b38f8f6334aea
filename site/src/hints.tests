// Hints on the page. rules/ tests how their solution is chosen.
import test_tabs { BrowserTab, css, open_tab }
import ./choices { Choice }
import ./levels { Level }
import ./player {
  advice, census_lines, every_spot, follow_hints, is_at_start, is_won, open_at, open_code,
  pieces_on, pin, pins_on, saved_progress, score_so_far, spot, tile_label,
}
import ./rules/shape { Shape }
import ./views/hint { describe_hint, describe_unpinning }

with test_tabs

const hopeless = "No winning board keeps all these pins."

// The spots that a hint's marks are drawn on, which have to be the ones that are read out.
fn marked(tab: BrowserTab, level: Level) -> List<Int> {
  spots = List.filled_by(level.columns * level.rows, at => at).filter(at => {
    (x, y) = (at % level.columns * 200 + 100, at / level.columns * 200 + 100)
    tab.count(css(".hint-marker[transform='translate({x} {y})']")) == 1
  })

  places = spots.map(at => "row {at / level.columns + 1}, column {at % level.columns + 1}")
  expect tab.texts(css(".marked")) == ["Marked: {places.join("; ")}."]
  spots
}

// Follows the hints to a win. No pin comes out on the way, and no pinned tile moves.
fn win_around_pins(tab: BrowserTab) {
  (pinned, began, moves) = (pins_on(tab), pieces_on(tab), score_so_far(tab).0)
  while not is_won(tab) {
    expect not advice(tab).contains("Take out")
    tab.press("h")
    now = pieces_on(tab)
    for at in pinned { expect now[at] == began[at] }
  }

  expect score_so_far(tab).0 - moves <= 2 * began.size
}

fn follow_one_hint(tab: BrowserTab) {
  tab.click("Hint")
  while tab.is_visible("Do it") { tab.press("h") }
}

// What a hint says.

test "a hint names its tiles by row and column" {
  shape = Shape { columns: 3, rows: 2 }
  expect describe_hint(:swap(5, 1), shape) == "Swap row 2, column 3 with row 1, column 2."
  expect describe_hint(:turn(3, 2), shape) == "Turn the tile at row 2, column 1 twice."
}

test "a hint to take pins out says that they can't win only if that's certain" {
  expect describe_unpinning(1, true)
    == "No winning board keeps all these pins. Take out the marked one."
  expect describe_unpinning(3, false)
    == "The hint couldn't find a winning board with these pins. Take out the 3 marked."
}

// Showing a hint, following it and ending it.

test "a hint marks a tile, and counts down as the player follows it" {
  tab = open_tab("/")
  tab.click("Hint")
  expect is_at_start(tab)
  expect advice(tab) == "Turn the tile at row 1, column 2 three times."
  expect tab.attribute(css(".hint-marker"), "transform") == "translate(300 100)"
  tab.click(spot(1))
  expect advice(tab) == "Turn the tile at row 1, column 2 twice."
  for _ in 0..2 { tab.click(spot(1)) }
  expect census_lines(tab)[0] == "1 owl-headed pig: All present" and tab.count(css(".hint")) == 0
}

test "Do it makes the hint's move" {
  tab = open_tab("/")
  tab.press("h")
  tab.click("Do it")
  expect census_lines(tab)[0] == "1 owl-headed pig: All present"
}

test "Undo takes a hint away" {
  tab = open_tab("/")
  tab.click(spot(1))
  tab.click("Hint")
  expect tab.count(css(".hint")) == 1
  tab.click("Undo")
  expect tab.count(css(".hint")) == 0 and tab.is_enabled("Hint")
}

test "Redo and Start over take a hint away too, and put down a picked tile" {
  tab = open_tab("/")
  for _ in 0..2 { tab.click(spot(0)) }
  tab.click("Undo")
  tab.click("Hint")
  tab.press_in(spot(0), "s")
  expect tab.count(css(".hint, .picked")) == 2
  if each(true, false) { tab.press("ctrl+shift+z") } else { tab.click("Start over") }
  expect tab.count(css(".hint, .picked")) == 0
}

test "a win by another way takes the hint off the board" {
  tab = open_tab("/")
  tab.click("Hint")
  for number in [0, 1] { tab.press_in(spot(number), "s") }
  tab.click(spot(0))
  expect tab.count(css(".hint")) == 1
  tab.right_click(spot(1))
  expect is_won(tab) and tab.count(css(".hint")) == 0
}

test "a hint that's been followed doesn't come back when its tile is moved again" {
  tab = open_at(:stop(:green))
  tab.click("Hint")
  expect advice(tab) == "Swap row 3, column 4 with row 1, column 1."
  while tab.is_visible("Do it") { tab.click("Do it") }
  tab.press_in(spot(0), "p")
  tab.click(spot(0))
  expect tab.count(css(".hint")) == 0 and score_so_far(tab) == (3, 1)
}

test "one hint pays for both the swap and the turn that see its tile into place" {
  tab = open_at(:stop(:green))
  tab.click("Hint")
  expect advice(tab) == "Swap row 3, column 4 with row 1, column 1."
  tab.click("Do it")
  expect advice(tab) == "Turn the tile at row 1, column 1 once."
  tab.click("Do it")
  expect score_so_far(tab) == (2, 1)
  tab.click("Hint")
  expect score_so_far(tab) == (2, 2) and saved_progress(tab).bookmarks.size == 1
}

test "an Undo or a Redo with nothing to take back leaves the hint showing" {
  tab = open_tab("/")
  tab.click("Hint")
  tab.press(each("ctrl+z", "ctrl+shift+z"))
  expect advice(tab) == "Turn the tile at row 1, column 2 three times."
}

// A board that one move would win.

test "a puzzle that begins one move from a win takes one hint and one move" {
  (code, words) = each(
    ("sniffle-0", "Swap row 1, column 2 with row 1, column 1."),
    ("sniffle-7", "Swap row 1, column 2 with row 1, column 1."),
    ("sniffle-4", "Swap row 2, column 2 with row 2, column 1."),
    ("sniffle-60", "Swap row 2, column 2 with row 1, column 1."),
    ("sniffle-77", "Swap row 2, column 1 with row 1, column 2."),
    ("sniffle-9", "Turn the tile at row 1, column 2 three times."),
  )

  tab = open_tab("/")
  open_code(tab, code)
  tab.click("Hint")
  expect advice(tab) == words
  tab.click("Do it")
  expect is_won(tab) and score_so_far(tab) == (1, 1)
}

test "a pin on some other tile doesn't hide the winning swap" {
  tab = open_tab("/")
  open_code(tab, "sniffle-7")
  pin(tab, [2])
  tab.click("Hint")
  expect advice(tab) == "Swap row 1, column 2 with row 1, column 1."
  tab.click("Do it")
  expect is_won(tab) and score_so_far(tab) == (1, 1)
}

test "hints go round a pinned tile that the winning swap would move" {
  tab = open_tab("/")
  open_code(tab, "sniffle-7")
  pin(tab, [0])
  while not is_won(tab) {
    expect not advice(tab).contains("Take out") and not advice(tab).contains("row 1, column 1")
    expect tile_label(tab, 0).contains("pinned")
    tab.press("h")
  }

  expect score_so_far(tab).0 <= 8
}

// A board that has pins.

test "a hint marks a pin that can't win, and taking it out is a hint but no move" {
  tab = open_tab("/")
  pin(tab, [0, 1])
  tab.click("Hint")
  expect advice(tab) == "{hopeless} Take out the marked one." and marked(tab, :gate) == [1]
  tab.click("Do it")
  expect pins_on(tab) == [0] and is_at_start(tab) and score_so_far(tab) == (0, 1)
  tab.click("Hint")
  expect advice(tab) == "Turn the tile at row 1, column 2 three times."
  tab.click("Do it")
  expect is_won(tab) and score_so_far(tab) == (1, 2)
}

test "hints keep a pinned tile that the nearest solution would move" {
  tab = open_at(:stop(:farmyard))
  pin(tab, [0])
  win_around_pins(tab)
}

test "of the Bakery's six pins, three come out, in one step" {
  tab = open_at(:stop(:bakery))
  pin(tab, [0, 1, 2, 3, 4, 5])
  tab.click("Hint")
  out = marked(tab, :bakery)
  expect out == [0, 1, 2] or out == [0, 1, 4]
  tab.click("Do it")
  tab.click("Undo")
  expect pins_on(tab).size == 6
  tab.press("ctrl+shift+z")
  expect pins_on(tab) == [0, 1, 2, 3, 4, 5].filter(at => not out.has(at))
  win_around_pins(tab)
}

test "of six pins on the Village Green, four come out, and no more even after a reload" {
  set_time_limit(120s)
  tab = open_at(:stop(:green))
  pin(tab, [0, 1, 2, 3, 4, 5])
  tab.click("Hint")
  expect advice(tab) == "{hopeless} Take out the 4 marked." and marked(tab, :green).size == 4
  tab.click("Do it")
  tab.reload()
  expect pins_on(tab).size == 2
  win_around_pins(tab)
}

test "a hint pins its tile in the step that places it, and no later hint marks that pin" {
  tab = open_at(:stop(:mill))
  follow_one_hint(tab)
  (placed, moves) = (pieces_on(tab), score_so_far(tab).0)
  [own] = pins_on(tab) else panic("there should be one pin")
  tab.click("Undo")
  expect pins_on(tab).is_empty() and score_so_far(tab) == (moves - 1, 1)
  tab.press("ctrl+shift+z")
  expect pins_on(tab) == [own] and pieces_on(tab) == placed
  pin(tab, [0, 1, 2, 3, 4, 5].filter(at => at != own))
  tab.reload()
  tab.click("Hint")
  expect not marked(tab, :mill).is_empty() and not marked(tab, :mill).has(own)
}

test "a hint that the player carries out by hand pins its tile too, and only at the end" {
  tab = open_at(:stop(:green))
  tab.click("Hint")
  expect advice(tab) == "Swap row 3, column 4 with row 1, column 1."
  for number in [0, 11] { tab.press_in(spot(number), "s") }
  expect pins_on(tab).is_empty()
  tab.press_in(spot(0), "r")
  expect pins_on(tab) == [0] and tab.is_enabled("Hint")
}

test "a hint's pin is an ordinary one once it has slid, or been taken out and put back" {
  tab = open_at(:stop(:mill))
  follow_one_hint(tab)
  expect pins_on(tab) == [0]
  if each(true, false) {
    pin(tab, [0, 0])
  } else {
    for key in ["shift+right", "shift+left"] { tab.press(key) }
  }

  expect saved_progress(tab).bookmarks.map(mark => (mark.pinned.size, mark.hinted.size)) == [(1, 0)]
}

test "a hint to take pins out outlasts a loose tile's turn, but not a pin that's changed by hand" {
  tab = open_at(:stop(:green))
  pin(tab, [0, 1, 2, 3, 4, 5])
  tab.click("Hint")
  out = marked(tab, :green)
  tab.press_in(spot(11), "r")
  expect marked(tab, :green) == out
  pin(tab, [out[0]])
  expect tab.count(css(".hint")) == 0 and tab.is_enabled("Hint")
}

// Whole games. Any solution would be a fair one to lead to, so these notice if the choice changes.

test "hints alone win each puzzle in the moves and hints that they always have" {
  set_time_limit(120s)
  (choice, moves, hints): (Choice, Int, Int) = each(
    (:stop(:gate), 1, 1),
    (:stop(:lane), 2, 2),
    (:stop(:farmyard), 3, 3),
    (:stop(:pond), 5, 4),
    (:stop(:hayloft), 4, 2),
    (:stop(:bakery), 4, 3),
    (:stop(:library), 4, 4),
    (:stop(:mill), 6, 4),
    (:stop(:school), 7, 6),
    (:stop(:market), 7, 6),
    (:stop(:hall), 13, 8),
    (:stop(:green), 17, 12),
    (:fresh(:sneeze, 482_637_352), 8, 5),
    (:fresh(:hurricane, 999_999_999), 13, 9),
  )

  tab = open_at(choice)
  follow_hints(tab)
  expect score_so_far(tab) == (moves, hints)
}

test "on the Village Green, hints go round one pin" {
  set_time_limit(120s)
  tab = open_at(:stop(:green))
  pin(tab, [5])
  tab.click("Hint")
  expect advice(tab) == "Swap row 1, column 4 with row 1, column 1."
  follow_hints(tab)
  expect score_so_far(tab) == (14, 10)
}

test "on the Village Green, they take one of two pins out, or ten of twelve, and then win" {
  set_time_limit(120s)
  (pinned, out, score): (List<Int>, List<Int>, (Int, Int)) = each(
    ([0, 11], [0], (16, 12)),
    ([0, 1, 2, 3, 4, 5, 6, 7, 8, 9, 10, 11], [0, 1, 2, 3, 4, 6, 7, 8, 9, 10], (16, 11)),
  )

  tab = open_at(:stop(:green))
  pin(tab, pinned)
  tab.click("Hint")
  expect marked(tab, :green) == out
  follow_hints(tab)
  expect score_so_far(tab) == score
}

test "carried out by hand, the Duckless Pond's hints take a move for each quarter turn" {
  set_time_limit(120s)
  tab = open_at(:stop(:pond))
  tab.set_reduced_motion(true)
  while not is_won(tab) {
    if tab.is_visible("Hint") { tab.click("Hint") }
    words = advice(tab)
    named = every_spot(tab).filter(at => words.contains("row {at / 2 + 1}, column {at % 2 + 1}"))
    match named {
      [one, other] => tab.drag(spot(one), spot(other))
      [only] => tab.click(spot(only))
      else => panic("a hint names one tile or two")
    }
  }

  expect score_so_far(tab) == (10, 4)
}
