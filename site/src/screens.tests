// How the game is laid out in windows of different sizes. test/sideways.py tries many more wide
// ones, and test/large_text.py tries larger text.
import test_tabs { BrowserTab, css, wait }
import ./choices { Choice, Strength }
import ./levels { Level, story }
import ./player { every_spot, follow_hints, open_at, pin, spot }

with test_tabs

// Each part is in the window and clear of the others, the advice and the buttons are below the
// board, and in a wide window the census is beside it.
fn check_whole_game(tab: BrowserTab, width: Int, height: Int) {
  tab.resize(width, height)
  expect not tab.overflows_horizontally(css("html"))

  board = tab.bounding_box(css(".cloth-mat"))
  below = tab.bounding_boxes(css(".advice, .tools, .controls > button, .slides button"))
  parts = below + [board] + tab.bounding_boxes(css(".masthead, .notebook"))
  details =
    tab.bounding_boxes(css(".board, .controls, .census li, .puzzle-code, button:not(.tile)"))
  for box in parts + details {
    expect box.x >= 0.0 and box.x + box.width <= F64(width)
    expect box.y >= 0.0 and box.y + box.height <= F64(height)
  }

  for at, box in parts { expect not parts[..at].any(other => other.overlaps(box)) }
  for box in below { expect box.y >= board.y + board.height }
  if width > height {
    expect tab.bounding_box(css(".census")).x >= board.x + board.width
  }

  // The shortest window has no room for three rows of 80 pixels.
  expect tab.bounding_box(spot(0)).width >= if height > 360 { 80.0 } else { 72.0 }
}

fn stops() -> List<Choice> { Level.all.map(level => Choice.stop(level)) }

test "the whole game is in view on a small phone on its side, a tablet and a laptop" {
  set_time_limit(120s)
  fresh = [Choice.fresh(:hurricane, 999_999_999), Choice.fresh(:sneeze, 482_637_352)]
  tab = open_at(each(fresh + stops()))
  wait(2s)
  for tool in ["Turn", "Pin"] {
    tab.click(tool)
    for (width, height) in [(640, 360), (667, 375), (800, 370), (820, 1180), (1280, 720)] {
      check_whole_game(tab, width, height)
    }
  }
}

test "on a phone, either way up, it stays in view through pins, a hint, a refusal and a win" {
  set_time_limit(120s)
  tab = open_at(each(stops() + Strength.all.map(strength => Choice.fresh(strength, 0))))
  tab.set_reduced_motion(true)
  for stage in 0..5 {
    match stage {
      0 => {}
      1 => tab.click("Pin")
      2 => {
        pin(tab, every_spot(tab))
        tab.press("h")
      }
      3 => tab.press_in(spot(0), "r")
      else => follow_hints(tab)
    }

    for (width, height) in [(390, 800), (800, 370)] { check_whole_game(tab, width, height) }
  }
}

test "on a phone, either way up, the longest code is all in view, and clear of its title" {
  set_time_limit(120s)
  tab = open_at(:fresh(:hurricane, 999_999_999))
  tab.set_reduced_motion(true)
  tab.click("Pin")
  for (width, height) in [(360, 800), (390, 800), (800, 370)] {
    check_whole_game(tab, width, height)
    expect tab.is_visible("hurricane-999999999")
    expect not tab.overflows_horizontally(css(".notebook hgroup"))
    expect not tab.bounding_box(css(".puzzle-code")).overlaps(tab.bounding_box(css(".notebook h2")))
  }
}

test "choosing Pin moves neither the board nor the other buttons, and its own are in view" {
  set_time_limit(120s)
  tab = open_at(:stop(each(Level.gate, Level.farmyard, Level.hall, Level.green)))
  tab.set_reduced_motion(true)
  for (width, height) in [(360, 740), (390, 800), (800, 370), (1024, 700), (1280, 720)] {
    tab.click("Turn")
    check_whole_game(tab, width, height)
    before = tab.bounding_boxes(css(".cloth-mat, .controls"))
    tab.click("Pin")
    expect tab.bounding_boxes(css(".cloth-mat, .controls")) == before
    check_whole_game(tab, width, height)
  }
}

type Arrangement = roomy | sideways | upright

// This goes by where the title and the census are.
fn arrangement(tab: BrowserTab) -> Arrangement? {
  title = tab.bounding_box(css("h1"))
  board = tab.bounding_box(css(".cloth-mat"))
  census = tab.bounding_box(css(".census"))
  if census.y + census.height <= board.y { return :upright }
  if census.x < board.x + board.width { return none }
  if title.x >= board.x + board.width { return :sideways }
  if title.y + title.height <= board.y { :roomy } else { none }
}

test "each window gets its own layout, right up to the edge of the next" {
  set_time_limit(120s)
  tab = open_at(:stop(:bakery))
  tab.set_reduced_motion(true)
  windows: List<(Int, Int, Arrangement)> = [
    (1280, 640, :sideways), (960, 700, :sideways), (640, 400, :sideways),
    (1280, 641, :roomy), (961, 700, :roomy), (897, 1000, :roomy),
    (896, 1000, :upright), (639, 400, :upright),
  ]

  for (width, height, expected) in windows {
    tab.resize(width, height)
    expect arrangement(tab) == expected
  }
}

test "a phone shows a stop's story only with a small enough board, and always a fresh puzzle's" {
  set_time_limit(120s)
  choice = each(stops() + [Choice.fresh(:hurricane, 0)])
  tab = open_at(choice)
  for (width, height, last_with_story) in [(390, 800, 8), (800, 370, 5)] {
    tab.resize(width, height)
    match choice {
      :stop(level) => expect tab.is_visible(story(level)) == (level.number() <= last_with_story)
      :fresh(_, _) => expect tab.is_visible(css(".story")) and tab.is_visible("Deal another")
    }
  }
}

test "on a narrow phone, the census's lines aren't printed over each other" {
  tab = open_at(:stop(:green))
  tab.resize(320, 568)
  lines = tab.bounding_boxes(css(".entry .words"))
  for at, line in lines { expect not lines[..at].any(other => other.overlaps(line)) }
}

test "in any window, each line's words fit its row, and a move doesn't change the census's height" {
  set_time_limit(120s)
  tab = open_at(
    each(Choice.stop(:gate), Choice.stop(:mill), Choice.stop(:green), Choice.fresh(:hurricane, 0))
  )
  tab.set_reduced_motion(true)
  for width in [320, 344, 360, 375, 412, 568, 820] {
    tab.resize(width, 640)
    height = tab.bounding_box(css(".census")).height
    for _ in 0..2 {
      rows = tab.bounding_boxes(css(".census li"))
      for at, words in tab.bounding_boxes(css(".entry .words")) {
        expect words.y >= rows[at].y - 0.5
          and words.y + words.height <= rows[at].y + rows[at].height + 0.5
      }

      expect not tab.overflows_horizontally(css(".entry .words"))
      expect tab.bounding_box(css(".census")).height == height
      tab.press_in(spot(0), "r")
    }
  }
}
