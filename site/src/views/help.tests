import test_tabs { css, open_tab, role }

test "the help gives the rules and the keys, and Escape closes it" with test_tabs {
  tab = open_tab("/")
  tab.click("How to play")
  expect tab.texts(css(".lessons b"))
    == ["Any head joins any body", "Two heads sleep on", "The counts must be exact"]
  expect tab.has_text(role(:dialog), "Pick up, or swap") and tab.has_text(role(:dialog), "Redo")
  expect tab.texts(css(".notes b"))
    == ["Pin what's settled", "Slide them together", "Hints keep your pins"]
  expect tab.has_text(role(:dialog), "Pin, or unpin")
    and tab.has_text(role(:dialog), "Slide the pins up")
  expect tab.has_text(role(:dialog), "Each fresh puzzle shows a code")
  tab.press("escape")
  expect tab.count(role(:dialog)) == 0
}
