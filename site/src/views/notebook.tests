import test_tabs { css, open_tab }
import /site/src/choices { Strength }
import /site/src/player {
  choose, open_at, open_code, saved_progress, score_so_far, shown_code, spot, tile_label,
}

with test_tabs

test "a fresh puzzle shows its code, and a stop has none" {
  tab = open_at(:fresh(:sneeze, 482_637_352))
  expect shown_code(tab) == "sneeze-482637352"
  choose(tab, "The Bakery")
  expect shown_code(tab) is none
}

test "each new deal shows the code of its own seed" {
  tab = open_tab("/")
  choose(tab, "A Sniffle")
  for _ in 0..5 {
    :fresh(_, seed) = saved_progress(tab).current else panic("no fresh puzzle was saved")
    expect shown_code(tab) == "sniffle-{seed}"
    tab.click("Deal another")
  }
}

test "Deal another says what will be lost, and that the code brings the puzzle back" {
  tab = open_tab("/")
  open_code(tab, "sneeze-5")
  start = tile_label(tab, 0)
  tab.press_in(spot(0), "r")
  tab.click("Deal another")
  expect tab.is_visible("Give up this puzzle?")
  expect tab.is_visible(
    "Its moves and pins will be lost. The code sneeze-5 opens it again from the start."
  )
  tab.click("Give it up")
  open_code(tab, "sneeze-5")
  expect tile_label(tab, 0) == start and score_so_far(tab) == (0, 0)
}

type Seed = u32 where it <= 999_999_999

test "whatever puzzle is given up, the code in its warning brings it back as it was dealt" (
  strength: Strength,
  seed: Seed,
) {
  tab = open_at(:fresh(strength, seed))
  dealt = tab.screen()
  tab.press_in(spot(0), "p")
  tab.click("Deal another")
  codes = tab.texts(css("dialog p"))[0].words().list().filter(word => word.has('-'))
  expect codes.size == 1
  tab.click("Give it up")
  expect tab.screen() != dealt
  open_code(tab, codes[0])
  expect tab.screen() == dealt
}
