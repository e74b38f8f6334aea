// Hints on a board that one move would win. Spots are numbered from 0 here.
import test_tabs { open_tab }
import ./player { advice, is_won, open_code, pin, score_so_far, tile_label }

with test_tabs

test "a puzzle that begins one move from a win takes one hint and one move" {
  (code, words) = each(
    ("sniffle-0", "Swap row 1, column 2 with row 1, column 1."),
    ("sniffle-7", "Swap row 1, column 2 with row 1, column 1."),
    ("sniffle-4", "Swap row 2, column 2 with row 2, column 1."),
    ("sniffle-60", "Swap row 2, column 2 with row 1, column 1."),
    ("sniffle-77", "Swap row 2, column 1 with row 1, column 2."),
    ("sniffle-9", "Turn the tile at row 1, column 2 three times."),
  )

  tab = open_tab("/")
  open_code(tab, code)
  tab.click("Hint")
  expect advice(tab) == words
  tab.click("Do it")
  expect is_won(tab) and score_so_far(tab) == (1, 1)
}

test "a pin on some other tile doesn't hide the winning swap" {
  tab = open_tab("/")
  open_code(tab, "sniffle-7")
  pin(tab, [2])
  tab.click("Hint")
  expect advice(tab) == "Swap row 1, column 2 with row 1, column 1."
  tab.click("Do it")
  expect is_won(tab) and score_so_far(tab) == (1, 1)
}

test "hints go round a pinned tile that the winning swap would move" {
  tab = open_tab("/")
  open_code(tab, "sniffle-7")
  pin(tab, [0])
  while not is_won(tab) {
    expect not advice(tab).contains("Take out") and not advice(tab).contains("row 1, column 1")
    expect tile_label(tab, 0).contains("pinned")
    tab.press("h")
  }

  expect score_so_far(tab).0 <= 8
}
