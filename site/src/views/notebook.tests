import test_tabs { open_tab }
import /site/src/player {
  choose, open_at, open_code, saved_progress, score_so_far, shown_code, spot, tile_label,
}

with test_tabs

test "a fresh puzzle shows its code, and a stop has none" {
  tab = open_at(:fresh(:sneeze, 482_637_352))
  expect shown_code(tab) == "sneeze-482637352"
  choose(tab, "The Bakery")
  expect shown_code(tab) is none
}

test "each new deal shows the code of its own seed" {
  tab = open_tab("/")
  choose(tab, "A Sniffle")
  for _ in 0..5 {
    :fresh(_, seed) = saved_progress(tab).current else panic("no fresh puzzle was saved")
    expect shown_code(tab) == "sniffle-{seed}"
    tab.click("Deal another")
  }
}

test "Deal another says what will be lost, and that the code brings the puzzle back" {
  tab = open_tab("/")
  open_code(tab, "sneeze-5")
  start = tile_label(tab, 0)
  tab.press_in(spot(0), "r")
  tab.click("Deal another")
  expect tab.is_visible("Give up this puzzle?")
  expect tab.is_visible(
    "Its moves and pins will be lost. The code sneeze-5 opens it again from the start."
  )
  tab.click("Give it up")
  open_code(tab, "sneeze-5")
  expect tile_label(tab, 0) == start and score_so_far(tab) == (0, 0)
}
