import test_tabs { open_tab }
import ./player { open_at, spot }

with test_tabs

test "the sound can be switched off in the middle of a game, and stays off" {
  tab = open_tab("/")
  tab.click(spot(1))
  expect tab.attribute("Sound", "aria-pressed") == "true"
  tab.click("Sound")
  tab.click(spot(1))
  tab.reload()
  expect tab.attribute("Sound", "aria-pressed") == "false"
}

test "nothing goes wrong when the page is used at random" {
  set_time_limit(120s)
  open_at(:stop(:farmyard)).run_random_steps(80)
}
