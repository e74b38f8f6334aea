import test_tabs { css, open_tab, wait }
import ./player { advice, open_at, parade_score, spot }

with test_tabs

test "the first puzzle is won just as README.md shows" {
  tab = open_tab("/")
  expect tab.texts(css("h2")) == ["The Garden Gate"] and tab.is_visible("1 owl-headed pig")
  for _ in 0..3 { tab.click(spot(1)) }
  expect advice(tab) == "The census is complete."
  wait(2s)
  expect parade_score(tab) == "3 moves, no hints"
  tab.click(css(".parade button", showing: "Next puzzle"))
  expect tab.texts(css("h2")) == ["Pepper Lane"]
}

test "the sound can be switched off in the middle of a game, and stays off" {
  tab = open_tab("/")
  tab.click(spot(1))
  expect tab.attribute("Sound", "aria-pressed") == "true"
  tab.click("Sound")
  tab.click(spot(1))
  tab.reload()
  expect tab.attribute("Sound", "aria-pressed") == "false"
}

test "nothing goes wrong when the page is used at random" {
  set_time_limit(120s)
  open_at(:stop(:farmyard)).run_random_steps(80)
}
