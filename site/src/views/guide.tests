import test_tabs { css, open_tab }
import /site/src/player { follow_hints, open_at }

test "every creature has a name of its own" {
  expect Set.of(every_creature().map(creature => entry(creature).name)).size == 36
}

test "the guide starts empty, and a stray on the board doesn't count" with test_tabs {
  tab = open_tab("/")
  tab.click("Field guide")
  expect tab.texts(css(".panel hgroup p"))[0].starts_with("0 of 36 spotted.")
  expect tab.count(css(".guide .unseen")) == 36
}

test "a win writes up each kind of creature once, and a reload keeps them" with test_tabs {
  tab = open_at(:stop(:farmyard))
  follow_hints(tab)
  tab.reload()
  tab.click("Field guide")
  expect tab.texts(css(".panel hgroup p"))[0].starts_with("2 of 36 spotted.")
  expect tab.texts(css(".guide li:not(.unseen) b")) == ["Hootlet", "Goat"]
  expect tab.texts(css(".guide li:not(.unseen) small")) == ["owl-headed pig", "ordinary goat"]
}
