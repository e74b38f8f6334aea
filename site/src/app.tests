import test_tabs { BrowserTab, css, open_tab, wait }
import ./choices { Choice, Strength }
import ./levels { Level }
import ./player { every_spot, follow_hints, open_at, pin, spot }

with test_tabs

test "the census, the board and the buttons all fit the window" {
  set_time_limit(120s)
  tab = open_at(:stop(each(Level.gate, Level.farmyard, Level.hall, Level.green)))
  (width, height) = each((360, 740), (820, 1180), (1280, 720))
  tab.resize(width, height)
  wait(2s)
  expect not tab.overflows_horizontally(css("html"))
  for part in [".notebook", ".board", ".controls"] {
    box = tab.bounding_box(css(part))
    expect box.x >= 0.0 and box.x + box.width <= F64(width) and box.y + box.height <= F64(height)
  }
}

// The board is above the advice and the buttons, and they're all in the window and clear of each
// other.
fn check_play_area(tab: BrowserTab, width: Int, height: Int) {
  board = tab.bounding_box(css(".cloth-mat"))
  below = tab.bounding_boxes(css(".advice, .tools, .controls > button, .slides button"))
  boxes = below + [board] + tab.bounding_boxes(css(".masthead"))
  notebook = tab.bounding_box(css(".notebook"))
  for at, box in boxes {
    expect box.x >= 0.0 and box.x + box.width <= F64(width)
    expect box.y >= 0.0 and box.y + box.height <= F64(height)
    expect not box.overlaps(notebook) and not boxes[..at].any(other => other.overlaps(box))
  }

  for box in below { expect box.y >= board.y + board.height }
  expect tab.bounding_box(spot(0)).width >= 80.0
}

test "on a phone, either way up, the board, the advice and the buttons stay in view together" {
  set_time_limit(120s)
  stops = Level.all.map(level => Choice.stop(level))
  tab = open_at(each(stops + Strength.all.map(strength => Choice.fresh(strength, 0))))
  tab.set_reduced_motion(true)
  for stage in 0..5 {
    match stage {
      0 => {}
      1 => tab.click("Pin")
      2 => {
        pin(tab, every_spot(tab))
        tab.press("h")
      }
      3 => tab.press_in(spot(0), "r")
      else => follow_hints(tab)
    }

    for (width, height) in [(390, 800), (800, 370)] {
      tab.resize(width, height)
      check_play_area(tab, width, height)
    }
  }
}

test "on a phone, either way up, the longest code is all in view, and so is the play area" {
  set_time_limit(120s)
  tab = open_at(:fresh(:hurricane, 999_999_999))
  tab.set_reduced_motion(true)
  tab.click("Pin")
  for (width, height) in [(360, 800), (390, 800), (800, 370)] {
    tab.resize(width, height)
    expect tab.is_visible("hurricane-999999999")
    code = tab.bounding_box(css(".puzzle-code"))
    expect code.x >= 0.0 and code.x + code.width <= F64(width)
    expect code.y >= 0.0 and code.y + code.height <= F64(height)
    expect not tab.overflows_horizontally(css(".notebook hgroup"))
    expect not code.overlaps(tab.bounding_box(css(".notebook h2")))
    check_play_area(tab, width, height)
  }
}

test "on a small phone on its side, the whole game is in view, with the census beside the board" {
  set_time_limit(120s)
  fresh = [Choice.fresh(:hurricane, 999_999_999), Choice.fresh(:sneeze, 482_637_352)]
  tab = open_at(each(fresh + Level.all.map(level => Choice.stop(level))))
  tab.set_reduced_motion(true)
  for tool in ["Turn", "Pin"] {
    tab.click(tool)
    for (width, height) in [(640, 360), (667, 375), (800, 370)] {
      tab.resize(width, height)
      parts = ".cloth-mat, .census li, .advice, .puzzle-code, button:not(.tile)"
      for box in tab.bounding_boxes(css(parts)) {
        expect box.x >= 0.0 and box.x + box.width <= F64(width)
        expect box.y >= 0.0 and box.y + box.height <= F64(height)
      }

      board = tab.bounding_box(css(".cloth-mat"))
      expect tab.bounding_box(css(".census")).x >= board.x + board.width
    }
  }
}

test "choosing Pin moves neither the board nor the other buttons, and its own are in view" {
  set_time_limit(120s)
  tab = open_at(:stop(:hall))
  tab.set_reduced_motion(true)
  (width, height) = each((360, 740), (390, 800), (800, 370), (1024, 700), (1280, 720))
  tab.resize(width, height)
  before = tab.bounding_boxes(css(".cloth-mat, .controls"))
  tab.click("Pin")
  expect tab.bounding_boxes(css(".cloth-mat, .controls")) == before
  check_play_area(tab, width, height)
}

test "on a narrow phone, the census's lines aren't printed over each other" {
  tab = open_at(:stop(:green))
  tab.resize(320, 568)
  lines = tab.bounding_boxes(css(".entry .words"))
  for at, line in lines { expect not lines[..at].any(other => other.overlaps(line)) }
}

test "in any window, each line's words fit its row, and a move doesn't change the census's height" {
  set_time_limit(120s)
  tab = open_at(
    each(Choice.stop(:gate), Choice.stop(:mill), Choice.stop(:green), Choice.fresh(:hurricane, 0))
  )
  tab.set_reduced_motion(true)
  for width in [320, 344, 360, 375, 412, 568, 820] {
    tab.resize(width, 640)
    height = tab.bounding_box(css(".census")).height
    for _ in 0..2 {
      rows = tab.bounding_boxes(css(".census li"))
      for at, words in tab.bounding_boxes(css(".entry .words")) {
        expect words.y >= rows[at].y - 0.5
          and words.y + words.height <= rows[at].y + rows[at].height + 0.5
      }

      expect not tab.overflows_horizontally(css(".entry .words"))
      expect tab.bounding_box(css(".census")).height == height
      tab.press_in(spot(0), "r")
    }
  }
}

test "the sound can be switched off in the middle of a game, and stays off" {
  tab = open_tab("/")
  tab.click(spot(1))
  expect tab.attribute("Sound", "aria-pressed") == "true"
  tab.click("Sound")
  tab.click(spot(1))
  tab.reload()
  expect tab.attribute("Sound", "aria-pressed") == "false"
}

test "nothing goes wrong when the page is used at random" {
  set_time_limit(120s)
  open_at(:stop(:farmyard)).run_random_steps(80)
}
