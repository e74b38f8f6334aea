import test_tabs { css, open_tab, role }

test "the help gives the rules and the keys, and Escape closes it" with test_tabs {
  tab = open_tab("/")
  tab.click("How to play")
  expect tab.texts(css(".lessons b"))
    == ["Any head joins any body", "Two heads sleep on", "The counts must be exact"]
  expect tab.has_text(role(:dialog), "Pick up, or swap") and tab.has_text(role(:dialog), "Redo")
  tab.press("escape")
  expect tab.count(role(:dialog)) == 0
}
