// The walk through the village. Each stop has a census that's written here, and tiles that are
// dealt from its seed. The seeds were chosen by estimating how many solutions each gives, so that
// the walk gets harder gradually. Saves name a puzzle only by its stop, so its size, seed and
// census have to stay as they are.
import ./rules/animals { Animal, Creature }
import ./rules/census { Census, Line }
import ./rules/dealer
import ./rules/puzzle { Puzzle }
import ./rules/shape { Shape }

pub table Level | title: Str          | columns: Int | rows: Int | seed: Int {
  gate          | "The Garden Gate"   | 2            | 1         | 1
  lane          | "Pepper Lane"       | 3            | 1         | 7
  farmyard      | "The Farmyard"      | 2            | 2         | 1
  pond          | "The Duckless Pond" | 2            | 2         | 4
  hayloft       | "The Hayloft"       | 2            | 2         | 2
  bakery        | "The Bakery"        | 3            | 2         | 4
  library       | "The Library"       | 3            | 2         | 1
  mill          | "The Old Mill"      | 3            | 2         | 6
  school        | "The Schoolhouse"   | 3            | 3         | 7
  market        | "Market Square"     | 3            | 3         | 3
  hall          | "The Town Hall"     | 3            | 3         | 6
  green         | "The Village Green" | 4            | 3         | 23
}

pub fn Level.number(self) -> Int { Int(self) + 1 }

pub fn Level.next(self) -> Level? { Level.all.get(Int(self) + 1) }

pub fn Level.mascot(self) -> Creature { lines(self)[0].creature }

pub fn Level.puzzle(self) -> Puzzle {
  census = Census.of(lines(self)) else panic("a level lists a creature twice")
  dealer.deal(Shape { columns: @columns, rows: @rows }, census, @seed)
    else panic("a level's census doesn't fit its board")
}

pub table story(level: Level) -> Str {
  :gate     => "Somebody sneezed, and every head in the village came off. Some prefer the change. Make what the census asks for, where the tiles meet."
  :lane     => "The tile in the middle has two neighbors to please, and it may not be the right tile."
  :farmyard => "Four seams, and only three creatures. Two heads or two bodies will keep a seam quiet."
  :pond     => "There never were any ducks. There are now several things that are even less like ducks."
  :hayloft  => "The cats have noticed that a goat can climb anything, and are not giving the legs back."
  :bakery   => "It may have been the flour that started it. The baker, now mostly frog, denies this."
  :library  => "Quiet, please. Only four of these seven seams may make a sound."
  :mill     => "A straight trade, fish for goat and goat for fish. Both sides think they got the better end."
  :school   => "The tile in the center touches four others, so all four of its halves had better behave."
  :market   => "Everything must go. Heads are two for a penny, and no refunds."
  :hall     => "The council has voted to stay as it is, once it has worked out what that is."
  :green    => "The whole village has turned out. Count them quickly, before anybody sniffs."
}

fn lines(level: Level) -> List<Line> {
  match level {
    :gate => [want(1, :owl, :pig), want(0, :fish, :cat)]
    :lane => [want(1, :cat, :frog), want(1, :frog, :owl), want(0, :frog, :frog)]
    :farmyard => [want(2, :owl, :pig), want(1, :goat, :goat), want(0, :fish, :cat)]
    :pond => [want(2, :frog, :fish), want(2, :fish, :owl), want(0, :fish, :fish)]
    :hayloft => [
      want(2, :cat, :goat), want(1, :goat, :owl), want(1, :pig, :cat), want(0, :cat, :cat),
    ]
    :bakery => [want(3, :pig, :frog), want(2, :frog, :cat), want(0, :frog, :frog)]
    :library => [
      want(2, :owl, :owl), want(1, :cat, :fish), want(1, :goat, :cat), want(0, :owl, :fish),
    ]
    :mill => [
      want(3, :fish, :goat), want(3, :goat, :fish), want(1, :pig, :pig), want(0, :goat, :goat),
    ]
    :school => [want(4, :owl, :frog), want(4, :cat, :pig), want(0, :owl, :pig)]
    :market => [
      want(3, :pig, :fish), want(3, :frog, :goat), want(3, :fish, :cat), want(0, :pig, :cat),
    ]
    :hall => [
      want(3, :goat, :pig), want(3, :owl, :cat), want(2, :pig, :owl), want(2, :cat, :cat),
      want(0, :owl, :owl),
    ]
    :green => [
      want(4, :owl, :goat), want(4, :frog, :pig), want(3, :cat, :owl), want(2, :fish, :frog),
      want(0, :frog, :frog),
    ]
  }
}

fn want(wanted: Size, head: Animal, body: Animal) -> Line {
  Line { creature: Creature { head, body }, wanted }
}
