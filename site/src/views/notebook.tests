import test_tabs { css, open_tab }
import /site/src/player { choose, open_at, saved_progress, shown_code }

with test_tabs

test "a fresh puzzle shows its code, and a stop has none" {
  tab = open_at(:fresh(:sneeze, 482_637_352))
  expect shown_code(tab) == "sneeze-482637352"
  choose(tab, "The Bakery")
  expect shown_code(tab) is none
}

test "each new deal shows the code of its own seed" {
  tab = open_tab("/")
  choose(tab, "A Sniffle")
  for _ in 0..5 {
    :fresh(_, seed) = saved_progress(tab).current else panic("no fresh puzzle was saved")
    expect shown_code(tab) == "sniffle-{seed}"
    tab.click("Deal another")
  }
}
