// When the page asks before it gives up the player's work, and what it says.
import test_tabs { css, open_tab }
import ./player { follow_hints, open_code, shown_code, spot, tile_labels }

with test_tabs

type NoWork = hinted | undone | started_over | won

test "neither Deal another nor a code asks about a hint, moves that were taken back, or a win" {
  tab = open_tab("/")
  open_code(tab, "sneeze-5")
  match each(NoWork.all) {
    :hinted => tab.click("Hint")
    :undone => {
      tab.press_in(spot(0), "r")
      tab.click("Undo")
    }
    :started_over => {
      tab.press_in(spot(0), "r")
      tab.click("Start over")
    }
    :won => follow_hints(tab)
  }

  if each(true, false) {
    tab.click("Deal another")
    expect shown_code(tab) != "sneeze-5"
  } else {
    open_code(tab, "sneeze-6")
    expect shown_code(tab) == "sneeze-6"
  }

  expect tab.count(css("dialog")) == 0
}

test "both ask about four turns, though those leave the board as it began" {
  tab = open_tab("/")
  open_code(tab, "sneeze-5")
  start = tile_labels(tab)
  for _ in 0..4 { tab.press_in(spot(0), "r") }
  expect tile_labels(tab) == start
  tab.click("Deal another")
  expect tab.is_visible("Give up this puzzle?")
  tab.click("Keep playing")
  open_code(tab, "sneeze-6")
  expect tab.is_visible("Give up the puzzle that's under way?")
  expect tab.is_visible(
    "You've begun another of this size. This code replaces it, and its moves and pins will be lost."
  )
}
