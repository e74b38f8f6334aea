import test_tabs { BrowserTab, css, open_tab, role }
import /site/src/player {
  choose, is_at_start, is_won, open_at, open_code, pin, pins_on, saved_progress, score_so_far,
  shown_code, spot, tile_labels,
}

with test_tabs

const refusal = "That isn't a puzzle code. They look like sneeze-482637352."

fn wishes(tab: BrowserTab) -> List<Text> { tab.texts(css(".entry b")) }

test "a code closes Puzzles and puts its puzzle on the table, where a reload leaves it" {
  tab = open_tab("/")
  open_code(tab, "sneeze-482637352")
  expect tab.count(role(:dialog)) == 0
  for _ in 0..2 {
    expect tab.texts(css("h2")) == ["A Sneeze"] and shown_code(tab) == "sneeze-482637352"
    expect wishes(tab) == [
      "3 owl-headed pigs",
      "1 pig-headed frog",
      "1 goat-headed fish",
      "No owl-headed frogs",
      "Nobody else",
    ]
    expect tab.is_visible("1 of 5 found") and tab.is_visible("6 strays")
    tab.reload()
  }
}

test "Enter opens an untidy code, whose win fills the field guide, and then it starts afresh" {
  tab = open_tab("/")
  tab.click("Puzzles")
  tab.type("Puzzle code", "  SNIFFLE-007 ")
  tab.press_in("Puzzle code", "enter")
  expect tab.count(role(:dialog)) == 0 and shown_code(tab) == "sniffle-7"
  expect wishes(tab)[..2] == ["2 fish-headed goats", "1 cat-headed fish"]
  start = tile_labels(tab)

  for number in [0, 1] { tab.press_in(spot(number), "s") }
  expect is_won(tab) and score_so_far(tab) == (1, 0)
  tab.click("Field guide")
  expect tab.texts(css(".guide li:not(.unseen) small")).sorted()
    == ["cat-headed fish", "fish-headed goat"]
  tab.click("Close")

  open_code(tab, "sniffle-7")
  expect tile_labels(tab) == start
    and tab.is_visible("1 of 3 found")
    and score_so_far(tab) == (0, 0)
}

test "the largest seed opens" {
  tab = open_tab("/")
  open_code(tab, "hurricane-999999999")
  expect shown_code(tab) == "hurricane-999999999"
  expect wishes(tab)[..3] == ["3 pig-headed owls", "3 ordinary frogs", "2 owl-headed goats"]
}

test "the code of a puzzle that's under way takes it up where it was left, with no question" {
  tab = open_tab("/")
  open_code(tab, "sniffle-0")
  start = tile_labels(tab)
  tab.press_in(spot(0), "r")
  pin(tab, [3])
  left = tile_labels(tab)
  if each(true, false) {
    choose(tab, "The Bakery")
    expect shown_code(tab) is none
  }

  open_code(tab, "sniffle-0")
  expect tab.count(css("dialog")) == 0
  expect tile_labels(tab) == left and left[0] != start[0]
  expect pins_on(tab) == [3] and score_so_far(tab) == (1, 0)
}

test "anything else is refused until it's edited, and changes nothing" {
  tab = open_tab("/")
  tab.click("Puzzles")
  for typed in [
    "", "sneeze", "sneeze-", "sneeze 12", "sneeze--12", "sneeze-+12", "sneeze-1.5", "sneeze-1_000",
    "sneeze-12x", "sneeze-1000000000", "cough-12", "12",
  ] {
    if not typed.is_empty() { tab.type("Puzzle code", typed) }
    expect tab.count(role(:alert)) == 0 and not tab.is_visible(refusal)
    tab.click("Open")
    expect tab.texts(role(:alert)) == [refusal] and tab.is_visible(refusal)
    expect tab.value("Puzzle code") == typed
    expect tab.attribute("Puzzle code", "aria-invalid") == "true"
  }

  tab.click("Close")
  expect tab.texts(css("h2")) == ["The Garden Gate"] and is_at_start(tab)
  expect tab.stored_keys(:local).is_empty()
}

test "neither a refusal nor the keys that are typed in the box touch a game that's under way" {
  tab = open_at(:fresh(:sneeze, 5))
  tab.press_in(spot(0), "r")
  tab.click("Hint")
  (left, saved) = (tile_labels(tab), saved_progress(tab))
  tab.click("Puzzles")
  for key in ["h", "r", "s", "p", "shift+left", "ctrl+z", "enter"] {
    tab.press_in("Puzzle code", key)
  }

  expect tab.is_visible(refusal)
  tab.click("Close")
  expect tile_labels(tab) == left and saved_progress(tab) == saved
  expect tab.is_enabled("Undo") and tab.is_enabled("Do it")
}

test "a code carries the puzzle to another browser, and none of the sender's play" {
  sender = open_tab("/")
  choose(sender, "A Hurricane")
  (code, census, start) = (shown_code(sender) else "", wishes(sender), tile_labels(sender))
  sender.press_in(spot(0), "r")
  expect shown_code(sender) == code and tile_labels(sender) != start

  friend = open_tab("/", browser: "friend")
  open_code(friend, code)
  expect wishes(friend) == census
    and tile_labels(friend) == start
    and score_so_far(friend) == (0, 0)
}

test "on a phone, either way up, the box and its refusal are in view together" {
  set_time_limit(120s)
  tab = open_tab("/")
  tab.set_reduced_motion(true)
  (width, height) = each((390, 800), (800, 370))
  tab.resize(width, height)
  open_code(tab, "cough-12")
  panel = tab.bounding_box(css(".panel"))
  expect not tab.overflows_horizontally(css(".panel"))
  for box in tab.bounding_boxes(css(".code-box > *")) {
    expect box.y >= panel.y and box.y + box.height <= panel.y + panel.height
  }
}
