import test_tabs { css, open_tab, wait }
import ./levels { Level }
import ./player { open_at, spot }

with test_tabs

test "the census, the board and the buttons all fit the window" {
  set_time_limit(120s)
  tab = open_at(:stop(each(Level.gate, Level.farmyard, Level.hall, Level.green)))
  (width, height) = each((360, 740), (820, 1180), (1280, 720))
  tab.resize(width, height)
  wait(2s)
  expect not tab.overflows_horizontally(css("html"))
  for part in [".notebook", ".board", ".controls"] {
    box = tab.bounding_box(css(part))
    expect box.x >= 0.0 and box.x + box.width <= F64(width) and box.y + box.height <= F64(height)
  }
}

test "on a narrow phone, the census's lines aren't printed over each other" {
  tab = open_at(:stop(:green))
  tab.resize(320, 568)
  lines = tab.bounding_boxes(css(".entry .words"))
  for at, line in lines { expect not lines[..at].any(other => other.overlaps(line)) }
}

test "the sound can be switched off in the middle of a game, and stays off" {
  tab = open_tab("/")
  tab.click(spot(1))
  expect tab.attribute("Sound", "aria-pressed") == "true"
  tab.click("Sound")
  tab.click(spot(1))
  tab.reload()
  expect tab.attribute("Sound", "aria-pressed") == "false"
}

test "nothing goes wrong when the page is used at random" {
  set_time_limit(120s)
  open_at(:stop(:farmyard)).run_random_steps(80)
}
