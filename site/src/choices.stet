// The puzzles that a player can choose: a stop on the walk, or a fresh one that's made from a seed.
import random
import ./levels { Level }
import ./rules/animals { Animal, Creature }
import ./rules/census { Census, Line }
import ./rules/dealer
import ./rules/puzzle { Puzzle }
import ./rules/shape { Shape }

pub table Strength | title: Str    | columns: Int | rows: Int | kinds: Size | creatures: Int {
  sniffle          | "A Sniffle"   | 2            | 2         | 2           | 3
  sneeze           | "A Sneeze"    | 3            | 2         | 3           | 5
  hurricane        | "A Hurricane" | 3            | 3         | 3           | 8
}

pub type Choice = stop(Level) | fresh(strength: Strength, seed: u32)

// The ways to ask for a puzzle. `size` takes up the unfinished one of that strength, and is a new
// deal only if there isn't one.
pub type Request = stop(Level) | size(Strength) | new_deal(Strength) | code(Choice)

pub fn Choice.puzzle(self) -> Puzzle {
  match self {
    :stop(level) => level.puzzle()
    :fresh(strength, seed) => {
      shape = Shape { columns: strength.columns, rows: strength.rows }
      dealer.deal(shape, invent_census(strength, seed), seed) else panic("no puzzle could be dealt")
    }
  }
}

// The heads all differ and so do the bodies. The forbidden creature is then a new one, made of
// halves that the others need.
fn invent_census(strength: Strength, seed: u32) -> Census {
  var rng = random.stream(seed, 1)
  heads = rng.sample(Animal.all, strength.kinds)
  bodies = rng.sample(Animal.all, strength.kinds)
  var lines = List.filled_by(strength.kinds, at => {
    Line { creature: Creature { head: heads[at], body: bodies[at] }, wanted: 1 }
  })

  for _ in strength.kinds..strength.creatures { lines[rng.below(lines.size)].wanted += 1 }
  lines.sort_by(line => -line.wanted)
  lines.push(Line { creature: Creature { head: heads[0], body: bodies[1] }, wanted: 0 })
  Census.of(lines) else panic("a creature was listed twice")
}
