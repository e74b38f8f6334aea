// A saved board and a best score name their puzzle only by its stop or its seed, so what those deal
// can never change. If one of these fails, players' saves would open on other tiles. Put the seed,
// the census or the dealer back, and give a new puzzle a new name, rather than edit what's here.
import crc { crc32 }
import test_tabs { css, open_blank_tab }
import ./choices { Choice, Strength }
import ./levels { Level }
import ./player { choose, listed_scores, pins_on, tile_label }
import ./rules/animals { Half, body, head }
import ./rules/layout { in_order }

// A head is a capital and a body is a small letter. A frog is R, since the fish has F.
fn letter(half: Half) -> Text {
  initial = if half.animal == :frog { "r" } else { half.animal.name.first_bytes(1) }
  if half.part == :head { initial.upper_ascii() } else { initial }
}

// The board's size, its census, and each tile's halves clockwise from the top.
fn dealt(choice: Choice) -> Text {
  puzzle = choice.puzzle()
  expect puzzle.start == in_order(puzzle.set.tiles.size)

  census = puzzle.census.lines.map(line => {
    "{line.wanted}{letter(head(line.creature.head))}{letter(body(line.creature.body))}"
  })

  tiles = puzzle.set.tiles.map(tile => tile.halves.map(letter).join(""))
  "{puzzle.set.shape.columns}x{puzzle.set.shape.rows} | {census.join(" ")} | {tiles.join(" ")}"
}

table first_dealt(level: Level) -> Str {
  :gate     => "2x1 | 1Op 0Fc | ppOP OfcF"
  :lane     => "3x1 | 1Cr 1Ro 0Rr | orOO ocrc rRRC"
  :farmyard => "2x2 | 2Op 1Gg 0Fc | GOgP CPcp cFgp OGPO"
  :pond     => "2x2 | 2Rf 2Fo 0Ff | OFRF RRFf Foff FofR"
  :hayloft  => "2x2 | 2Cg 1Go 1Pc 0Cc | cCPg COgo PggC oCcG"
  :bakery   => "3x2 | 3Pr 2Rc 0Rr | RPrc rPRC RprR rrCr PPcP cppP"
  :library  => "3x2 | 2Oo 1Cf 1Gc 0Of | Cgoc GOfO OGcF CcoC gGcO oOOf"
  :mill     => "3x2 | 3Fg 3Gf 1Pp 0Gg | gfFG PFfp gggf GfPG PgFF pGpP"
  :school   => "3x3 | 4Or 4Cp 0Op | pCOr poOO CpOc Cprp OCor CCOc OcpR rppr Rror"
  :market   => "3x3 | 3Pf 3Rg 3Fc 0Pc | fPcc gfff Pcfg rFcf RPFg GRFF RcRP cgCc fgcP"
  :hall     => "3x3 | 3Gp 3Oc 2Po 2Cc 0Oo | Cccp OcgG pPGG pcog POGG cGOo OOpp CCOC oPoc"
  :green    => "4x3 | 4Og 4Rp 3Co 2Fr 0Rr | ROpp oOrF rpRg cCRr GORC oFCo cooR cgCR Frpp GFOO ggRR FOor"
}

test "each stop deals the puzzle that it always has" {
  level = each(Level.all)
  expect dealt(:stop(level)) == first_dealt(level)
}

test "a fresh puzzle's seed deals the puzzle that it always has" {
  expect dealt(:fresh(:sniffle, 0)) == "2x2 | 2Rc 1Gf 0Gc | fGGC GRcg RcGR fgcR"
  expect dealt(:fresh(:sneeze, 999_999_999))
    == "3x2 | 3Po 1Og 1Rr 0Pg | ORgg PPgo RPpR rpgp ooGo Prgo"
  expect dealt(:fresh(:hurricane, 0))
    == "3x3 | 3Rf 3Cp 2Gc 0Gf | fPgR FGGR rCGG ccPp Rpfg pFCr frCf rfGC crRc"
}

// A change to which boards the dealer turns down may show in only a few seeds.
fn checksum(strength: Strength) -> u32 {
  var sum: u32 = 0
  for step in 0..500 {
    sum = crc32(sum, dealt(:fresh(strength, u32(step * 1_999_993))))
  }

  sum
}

test checksum {
  :sniffle   => 2734394539
  :sneeze    => 934440873
  :hurricane => 2440895434
}

// The page really saved this, apart from the line breaks.
const old_save: Str = embed "old_save.json"

// The tests above run natively, and this one runs the dealer that's built for the browser.
test "a save from the first version opens on the same tiles, with its score" with test_tabs {
  tab = open_blank_tab()
  tab.store(:local, "progress", old_save)
  tab.visit("/")
  expect tile_label(tab, 0)
    == "Row 1, column 1: top cat body, right goat head, bottom cat body (goat-headed cat), left cat body"
  expect tab.texts(css(".entry b"))[..4]
    == ["3 goat-headed cats", "1 pig-headed owl", "1 cat-headed pig", "No pig-headed cats"]
  expect pins_on(tab).is_empty()

  choose(tab, "Market Square")
  expect tile_label(tab, 0)
    == "Row 1, column 1: top pig head, right fish body, bottom goat body, left cat body"

  tab.click("Puzzles")
  expect tab.texts(css(".counted b")) == ["1. The Garden Gate"]
  expect listed_scores(tab) == ["1 move, no hints"] and tab.count(css(".star")) == 1
}

// The page saved this after hints had placed the top row, and the player had turned its third tile.
const save_before_pins: Str = embed "save_before_pins.json"

test "a save from before there were pins has them on just the tiles that hints placed"
    with test_tabs {
  tab = open_blank_tab()
  tab.store(:local, "progress", save_before_pins)
  tab.visit("/")
  expect pins_on(tab) == [0, 1, 3]
}
