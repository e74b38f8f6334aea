// These work the census and the hints out again from nothing but where things are on the screen.
import test_tabs { BoundingBox, BrowserTab, css, open_tab }
import ./levels { Level }
import ./player { advice, census_lines, follow_hints, is_won, open_at, spot, tile_label }
import ./rules/animals { Animal }

with test_tabs

data Drawn { animal: Animal, x: F64, y: F64 }

fn middle(box: BoundingBox) -> (F64, F64) { (box.x + box.width / 2.0, box.y + box.height / 2.0) }

fn drawn(tab: BrowserTab, part: Str) -> List<Drawn> {
  Animal.all.flat_map(animal => {
    halves = css(".board .{part}.{animal.name}")
    boxes = if tab.count(halves) > 0 { tab.bounding_boxes(halves) } else { [] }
    boxes.map(box => Drawn { animal, x: middle(box).0, y: middle(box).1 })
  })
}

// Halves that share a seam are in line with each other, and less than half a tile apart.
fn creatures_on_screen(tab: BrowserTab) -> List<Text> {
  tile = tab.bounding_box(spot(0)).width
  bodies = drawn(tab, "body")
  var found = List<Text>()
  for head in drawn(tab, "head") {
    for body in bodies {
      (across, down) = ((head.x - body.x).abs(), (head.y - body.y).abs())
      if min(across, down) < 0.1 * tile and max(across, down) < 0.48 * tile {
        found.push("{head.animal.name}/{body.animal.name}")
      }
    }
  }

  found
}

fn expected_line(wish: Str, wanted: Int, count: Int) -> Text {
  if count > wanted { return "{wish}: {count - wanted} too many" }
  if count < wanted { return "{wish}: {wanted - count} to find" }
  "{wish}: {if wanted == 0 { "None in sight" } else { "All present" }}"
}

fn check_bakery(tab: BrowserTab) {
  made = creatures_on_screen(tab)
  pig_frogs = made.count(one => one == "pig/frog")
  frog_cats = made.count(one => one == "frog/cat")
  frogs = made.count(one => one == "frog/frog")
  strays = made.size - pig_frogs - frog_cats - frogs
  expect census_lines(tab)[..3] == [
    expected_line("3 pig-headed frogs", 3, pig_frogs),
    expected_line("2 frog-headed cats", 2, frog_cats),
    expected_line("No ordinary frogs", 0, frogs),
  ]
  expect tab.texts(css(".strays .mark")) == [if strays == 0 { "" } else { "+{strays}" }]
  expect tab.texts(css(".found")) == ["{min(pig_frogs, 3) + min(frog_cats, 2)} of 5 found"]
  expect tab.count(css(".board .awake")) == 2 * made.size

  surplus =
    (if pig_frogs > 3 { pig_frogs } else { 0 }) + (if frog_cats > 2 { frog_cats } else { 0 })
  expect tab.count(css(".board .unwanted")) == 2 * (strays + frogs + surplus)
}

test "the census agrees with the picture after every move" {
  set_time_limit(120s)
  tab = open_at(:stop(:bakery))
  tab.set_reduced_motion(true)
  check_bakery(tab)
  for step in 0..8 {
    tab.click(spot(step * 5 % 6))
    check_bakery(tab)
    tab.drag(spot(step % 6), spot((step + 1 + step % 4) % 6))
    check_bakery(tab)
  }

  follow_hints(tab)
  expect creatures_on_screen(tab).sorted()
    == ["frog/cat", "frog/cat", "pig/frog", "pig/frog", "pig/frog"]
  check_bakery(tab)
}

// The square that a box's middle is in, counted from the board's top left corner.
fn place_of(x: F64, y: F64, board: BoundingBox, level: Level) -> Text {
  tile = board.width / F64(level.columns)
  (column, row) = ((x - board.x) / tile + 0.5, (y - board.y) / tile + 0.5)
  expect (column - column.round()).abs() < 0.05 and (row - row.round()).abs() < 0.05
  "row {row.to_fixed(0)}, column {column.to_fixed(0)}"
}

fn places_of(tab: BrowserTab, target: Str, level: Level) -> List<Text> {
  board = tab.bounding_box(css("#board"))
  tab.bounding_boxes(target).map(box => place_of(middle(box).0, middle(box).1, board, level))
}

// Reads a hint from its marks alone.
fn hint_on_screen(tab: BrowserTab, level: Level) -> Text {
  places = places_of(tab, css(".hint-frame"), level)
  if places is [place] {
    turns = tab.texts(css(".hint text"))[0].to_int() else panic("the badge has no number")
    return "Turn the tile at {place} {["once", "twice", "three times"][turns - 1]}."
  }

  // The trail runs from the middle of one frame to the middle of the other.
  expect places.size == 2
  ends = tab.bounding_boxes(css(".hint-frame")).map(middle)
  for trail in tab.bounding_boxes(css(".hint-trail, .hint-dots")) {
    expect (middle(trail).0 - (ends[0].0 + ends[1].0) / 2.0).abs() < 2.0
    expect (middle(trail).1 - (ends[0].1 + ends[1].1) / 2.0).abs() < 2.0
  }

  "Swap {places[0]} with {places[1]}."
}

test "every hint is drawn on the tiles that its words name" {
  set_time_limit(120s)
  level = Level.green
  tab = open_at(:stop(level))
  tab.set_reduced_motion(true)
  for at in 0..level.columns * level.rows {
    expect tile_label(tab, at).lower_ascii().starts_with(places_of(tab, spot(at), level)[0])
  }

  var said = ""
  while not is_won(tab) {
    if tab.is_visible("Do it") {
      words = advice(tab)
      expect hint_on_screen(tab, level) == words
      said.add(words)
    }

    tab.press("h")
  }

  // The hints have to have gone beyond the first row and column for this to have shown anything.
  for words in ["Swap row {level.rows}", "at row {level.rows}", "column {level.columns}"] {
    expect said.contains(words)
  }
}

// A detail of the drawing that tells each animal from the others.
table likeness(animal: Animal) -> (Str, Str) {
  :owl  => (".gold", ".leg .gold")
  :pig  => ("ellipse.trim", ".curl")
  :goat => (".horn", ".line")
  :fish => ("ellipse.lips", ".scales")
  :cat  => (".inner-ear", "circle.pale")
  :frog => ("circle.pale ~ circle.ink:not(.eye-open *)", ".warts")
}

test "each animal is drawn with its own head and its own body" {
  tab = open_tab("/")
  tab.click("Field guide")
  for animal in Animal.all {
    (on_head, on_body) = likeness(animal)
    for (part, detail) in [("head", on_head), ("body", on_body)] {
      expect tab.count(css(".guide .{part}:has({detail})")) == 6
      expect tab.count(css(".guide .{part}.{animal.name}:has({detail})")) == 6
    }
  }
}
