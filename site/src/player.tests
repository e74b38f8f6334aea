// What the page tests share. They number the spots from 0, in reading order.
import json
import test_tabs { BrowserTab, css, open_blank_tab }
import ./choices { Choice }
import ./progress { Progress }

pub fn open_with(progress: Progress, browser: Str = "tab") -> BrowserTab {
  tab = open_blank_tab(browser: browser)
  tab.store(:local, "progress", json.encode(progress))
  tab.visit("/")
  tab
}

pub fn open_at(choice: Choice, browser: Str = "tab") -> BrowserTab {
  open_with(Progress { current: choice }, browser: browser)
}

pub fn spot(number: Int) -> Text { css("#spot-{number}") }

pub fn every_spot(tab: BrowserTab) -> List<Int> {
  List.filled_by(tab.count(css(".tile")), number => number)
}

pub fn tile_label(tab: BrowserTab, number: Int) -> Text { tab.name_of(spot(number)) }

pub fn tile_labels(tab: BrowserTab) -> List<Text> {
  every_spot(tab).map(number => tile_label(tab, number))
}

// Each line of the census, as in "2 owl-headed pigs: 1 to find".
pub fn census_lines(tab: BrowserTab) -> List<Text> {
  (wishes, counts) = (tab.texts(css(".entry b")), tab.texts(css(".entry small")))
  List.filled_by(wishes.size, at => "{wishes[at]}: {counts[at]}")
}

// These two are about the first level.
pub fn is_at_start(tab: BrowserTab) -> Bool {
  tile_label(tab, 0).ends_with("bottom owl head, left pig head")
    and tile_label(tab, 1).contains("top owl head, right fish body")
}

pub fn is_swapped(tab: BrowserTab) -> Bool {
  tile_label(tab, 1).contains("bottom owl head, left pig head")
    and tile_label(tab, 0).contains("top owl head, right fish body")
}

pub fn follow_hints(tab: BrowserTab) {
  while not is_won(tab) { tab.press("h") }
}

pub fn choose(tab: BrowserTab, title: Str) {
  tab.click("Puzzles")
  tab.click(css(".stop", showing: title))
}

pub fn open_code(tab: BrowserTab, code: Str) {
  tab.click("Puzzles")
  tab.type("Puzzle code", code)
  tab.click("Open")
}

pub fn saved_progress(tab: BrowserTab) -> Progress {
  json.try_decode<Progress>(tab.stored(:local, "progress") else "") else Progress {}
}

pub fn shown_code(tab: BrowserTab) -> Text? { tab.texts(css(".puzzle-code")).first() }

pub fn advice(tab: BrowserTab) -> Text { only_text(tab, ".advice") }

pub fn is_won(tab: BrowserTab) -> Bool { advice(tab) == "The census is complete." }

pub fn parade_score(tab: BrowserTab) -> Text { only_text(tab, ".parade hgroup p") }

// The best score of each stop that's been won. Puzzles has to be open.
pub fn listed_scores(tab: BrowserTab) -> List<Text> { tab.texts(css(".counted small")) }

fn only_text(tab: BrowserTab, selector: Str) -> Text {
  [text] = tab.texts(css(selector)) else panic("there should be one {selector}")
  text
}

pub fn pin(tab: BrowserTab, numbers: [Int]) {
  for number in numbers { tab.press_in(spot(number), "p") }
}

// The spots that show a pin, which have to be the ones whose labels say so.
pub fn pins_on(tab: BrowserTab) -> List<Int> {
  spots = every_spot(tab)
  drawn = spots.filter(number => tab.count(css("#spot-{number}.pinned .pin")) == 1)
  expect drawn == spots.filter(number => tile_label(tab, number).contains("pinned"))
  drawn
}

// The moves and the hints of the game on the table, as they're saved.
pub fn score_so_far(tab: BrowserTab) -> (Int, Int) {
  saved = saved_progress(tab)
  mark = saved.bookmark(saved.current) else panic("the board isn't saved")
  (mark.moves, mark.hints)
}

// Each spot's tile, by the spot that it began on, and its turns. They stay in the document in the
// order that they were dealt.
pub fn pieces_on(tab: BrowserTab) -> List<(Int, Int)> {
  var pieces = List.filled(tab.count(css(".tile")), (0, 0))
  for tile in 0..pieces.size {
    id = tab.attribute(css(".tile:nth-of-type({tile + 1})"), "id") else ""
    style = tab.attribute(css("#{id} > svg"), "style") else ""
    degrees =
      (style.cut(':').1 else "").cut_text("deg").0.trim().to_int() else panic("it has no angle")
    pieces[id[5..].to_int() else panic("it has no spot")] = (tile, (degrees / 90).floor_mod(4))
  }

  pieces
}

pub fn unturned(tiles: [Int]) -> List<(Int, Int)> { tiles.map(tile => (tile, 0)) }
