// When the page asks before it gives up the player's work, and what it says.
import test_tabs { css, open_tab }
import ./choices { Strength }
import ./player {
  choose, follow_hints, open_at, open_code, pin, pins_on, saved_progress, score_so_far, shown_code,
  spot, tile_label, tile_labels,
}

with test_tabs

test "Deal another asks before it throws a board's moves away" {
  tab = open_at(:fresh(:sneeze, 5))
  tab.press_in(spot(0), "r")
  turned = tile_label(tab, 0)
  tab.click("Deal another")
  expect tile_label(tab, 0) == turned
  tab.click("Keep playing")
  expect tile_label(tab, 0) == turned and tab.is_enabled("Undo")
  tab.click("Deal another")
  tab.click("Give it up")
  expect tile_label(tab, 0) != turned and tab.is_disabled("Start over")
}

test "Deal another asks about a board that has only pins on it, until they're taken out" {
  tab = open_at(:fresh(:sneeze, 5))
  first = tile_label(tab, 0)
  pin(tab, [3])
  tab.click("Deal another")
  tab.click("Keep playing")
  expect pins_on(tab) == [3] and tile_label(tab, 0) == first
  pin(tab, [3])
  tab.click("Deal another")
  expect tile_label(tab, 0) != first
}

test "Deal another says what will be lost, and that the code brings the puzzle back" {
  tab = open_tab("/")
  open_code(tab, "sneeze-5")
  start = tile_label(tab, 0)
  tab.press_in(spot(0), "r")
  tab.click("Deal another")
  expect tab.is_visible("Give up this puzzle?")
  expect tab.is_visible(
    "Its moves and pins will be lost. The code sneeze-5 opens it again from the start."
  )
  tab.click("Give it up")
  open_code(tab, "sneeze-5")
  expect tile_label(tab, 0) == start and score_so_far(tab) == (0, 0)
}

type Seed = u32 where it <= 999_999_999

test "whatever puzzle is given up, the code in its warning brings it back as it was dealt" (
  strength: Strength,
  seed: Seed,
) {
  tab = open_at(:fresh(strength, seed))
  dealt = tab.screen()
  tab.press_in(spot(0), "p")
  tab.click("Deal another")
  codes = tab.texts(css("dialog p"))[0].words().list().filter(word => word.has('-'))
  expect codes.size == 1
  tab.click("Give it up")
  expect tab.screen() != dealt
  open_code(tab, codes[0])
  expect tab.screen() == dealt
}

test "a code asks before it replaces a puzzle of its size that has moves or pins on it" {
  tab = open_at(:fresh(:sneeze, 5))
  tab.press_in(spot(0), each("r", "p"))
  if each(true, false) { choose(tab, "The Bakery") }
  (left, saved) = (tile_labels(tab), saved_progress(tab))
  open_code(tab, "sneeze-6")
  expect tab.is_visible("Give up the puzzle that's under way?")
  tab.click("Keep playing")
  expect tab.value("Puzzle code") == "sneeze-6" and tab.count(css("#code-refusal")) == 0
  expect saved_progress(tab) == saved

  tab.click("Close")
  expect tile_labels(tab) == left
  open_code(tab, "sneeze-6")
  tab.click("Give it up")
  expect tab.count(css("dialog")) == 0 and shown_code(tab) == "sneeze-6"
  expect score_so_far(tab) == (0, 0) and saved_progress(tab).bookmark(:fresh(:sneeze, 5)) is none
}

test "neither Escape nor one Enter too many gives the puzzle up" {
  tab = open_at(:fresh(:sneeze, 5))
  tab.press_in(spot(0), "r")
  saved = saved_progress(tab)
  tab.click("Puzzles")
  tab.type("Puzzle code", "sneeze-6")
  tab.press_in("Puzzle code", "enter")
  expect tab.is_visible("Give it up")
  tab.press(each("escape", "enter"))
  expect not tab.is_visible("Give it up") and tab.is_focused("Puzzle code")
  expect saved_progress(tab) == saved
}

test "a code asks about work that there was no room to save" {
  tab = open_at(:fresh(:sneeze, 5))
  tab.set_storage_full(true)
  tab.press_in(spot(0), "r")
  open_code(tab, "sneeze-6")
  tab.click("Give it up")
  expect shown_code(tab) == "sneeze-6"
}

test "a code doesn't ask about a puzzle that's untouched, won or of another size" {
  tab = open_at(:fresh(:sneeze, 5))
  tab.press_in(spot(0), "r")
  with_work = saved_progress(tab).bookmarks[0]
  for code in ["sniffle-5", "sniffle-6", "sniffle-7"] {
    open_code(tab, code)
    expect tab.count(css("dialog")) == 0 and shown_code(tab) == code
    if code == "sniffle-6" { follow_hints(tab) }
  }

  expect saved_progress(tab).bookmarks.has(with_work)
}

test "a code asks about work that another tab did while it was being typed" {
  first = open_at(:fresh(:sneeze, 5))
  second = open_tab("/")
  second.click("Puzzles")
  second.type("Puzzle code", "sneeze-6")
  first.press_in(spot(0), "r")
  second.click("Open")
  expect shown_code(first) == "sneeze-5"
  second.click("Give it up")
  expect shown_code(first) == "sneeze-6" and tile_labels(first) == tile_labels(second)
}

type NoWork = hinted | undone | started_over | won

test "neither Deal another nor a code asks about a hint, moves that were taken back, or a win" {
  tab = open_tab("/")
  open_code(tab, "sneeze-5")
  match each(NoWork.all) {
    :hinted => tab.click("Hint")
    :undone => {
      tab.press_in(spot(0), "r")
      tab.click("Undo")
    }
    :started_over => {
      tab.press_in(spot(0), "r")
      tab.click("Start over")
    }
    :won => follow_hints(tab)
  }

  if each(true, false) {
    tab.click("Deal another")
    expect shown_code(tab) != "sneeze-5"
  } else {
    open_code(tab, "sneeze-6")
    expect shown_code(tab) == "sneeze-6"
  }

  expect tab.count(css("dialog")) == 0
}

test "both ask about four turns, though those leave the board as it began" {
  tab = open_tab("/")
  open_code(tab, "sneeze-5")
  start = tile_labels(tab)
  for _ in 0..4 { tab.press_in(spot(0), "r") }
  expect tile_labels(tab) == start
  tab.click("Deal another")
  expect tab.is_visible("Give up this puzzle?")
  tab.click("Keep playing")
  open_code(tab, "sneeze-6")
  expect tab.is_visible("Give up the puzzle that's under way?")
  expect tab.is_visible(
    "You've begun another of this size. This code replaces it, and its moves and pins will be lost."
  )
}
