import test_tabs { css, open_tab }
import /site/src/player { follow_hints, open_at, open_with }
import /site/src/progress { Progress }

test "every creature has a name of its own" {
  expect Set.of(every_creature().map(creature => entry(creature).name)).size == 36
}

test "the guide starts empty, and a stray on the board doesn't count" with test_tabs {
  tab = open_tab("/")
  tab.click("Field guide")
  expect tab.texts(css(".panel hgroup p"))[0].starts_with("0 of 36 spotted.")
  expect tab.count(css(".guide .unseen")) == 36
}

test "a win writes up each kind of creature once, and a reload keeps them" with test_tabs {
  tab = open_at(:stop(:farmyard))
  follow_hints(tab)
  tab.reload()
  tab.click("Field guide")
  expect tab.texts(css(".panel hgroup p"))[0].starts_with("2 of 36 spotted.")
  expect tab.texts(css(".guide li:not(.unseen) b")) == ["Hootlet", "Goat"]
  expect tab.texts(css(".guide li:not(.unseen) small")) == ["owl-headed pig", "ordinary goat"]
}

test "every creature is drawn with two eyes to blink and two arms to stretch" with test_tabs {
  tab = open_with(Progress { sightings: every_creature() })
  tab.click("Field guide")
  expect tab.count(css(".guide .awake .head .eye-open")) == 2 * 36
  expect tab.count(css(".guide .awake .body .arm")) == 2 * 36
}
