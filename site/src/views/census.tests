import test_tabs { css, open_tab }
import /site/src/player { advice, census_lines, open_at, spot }

with test_tabs

test "the census names the stray that the first board opens with" {
  tab = open_tab("/")
  expect census_lines(tab) == [
    "1 owl-headed pig: 1 to find",
    "No fish-headed cats: None in sight",
    "Nobody else: 1 stray fish-headed pig",
  ]
  expect tab.texts(css(".mark")) == ["0/1", "", "+1"]
  expect tab.texts(css(".found")) == ["0 of 1 found"]
  expect tab.count(css(".census li:first-child .head.owl")) == 1
  expect tab.count(css(".census li:first-child .body.pig")) == 1
}

test "the census follows the board" {
  tab = open_tab("/")
  tab.click(spot(1))
  expect census_lines(tab)[2] == "Nobody else: None in sight"
  tab.right_click(spot(0))
  expect census_lines(tab)[2] == "Nobody else: 1 stray owl-headed cat"
}

test "progress is put in words" {
  expect [progress(1, 3), progress(3, 3), progress(5, 3), progress(0, 0), progress(1, 0)]
    == ["2 to find", "All present", "2 too many", "None in sight", "1 too many"]
}

test "a line picks out its own heads and bodies, until it's tapped again or the game is won" {
  tab = open_tab("/")
  line = css(".entry", showing: "1 owl-headed pig")
  tab.click(line)
  expect advice(tab) == "Showing owl heads and pig bodies."
  expect tab.count(css(".rim:not(.dimmed)")) == 4
  expect tab.count(css(".rim:not(.dimmed) .head.owl, .rim:not(.dimmed) .body.pig")) == 4
  if each(true, false) { tab.click(line) } else { tab.right_click(spot(1)) }
  expect tab.count(css(".dimmed")) == 0
}

test "the largest census, as it stands when the board is dealt" {
  tab = open_at(:stop(:green))
  expect census_lines(tab) == [
    "4 owl-headed goats: 3 to find",
    "4 frog-headed pigs: 4 to find",
    "3 cat-headed owls: 3 to find",
    "2 fish-headed frogs: 2 to find",
    "No ordinary frogs: None in sight",
    "Nobody else: 6 strays",
  ]
  expect tab.texts(css(".found")) == ["1 of 13 found"]
}

test "a line that has too many is marked with its surplus" {
  tab = open_at(:stop(:library))
  for number in [1, 2, 4, 4] { tab.click(spot(number)) }
  expect census_lines(tab)[2] == "1 goat-headed cat: 1 too many"
  expect tab.texts(css(".mark")) == ["0/2", "0/1", "+1", "+1", "+3"]
}
