// The list of creatures that a board has to make.
import ./animals { Creature }

// A line may ask for none of a creature, which warns of one that's easy to make by mistake.
pub data Line { creature: Creature, wanted: Size }

pub type Census { pub readonly lines: List<Line> }
  claim has_no_repeats(@lines)

fn has_no_repeats(lines: [Line]) -> Bool {
  claim result == every later in 0..lines.size {
    every earlier in 0..later { lines[earlier].creature != lines[later].creature }
  }

  for later, line in lines {
    if lines[..later].any(earlier => earlier.creature == line.creature) { return false }
  }

  true
}

// Returns none if a creature has two lines, since they could disagree.
pub fn Census.of(lines: [Line]) -> Census? {
  claim (result is not none) == has_no_repeats(lines)
  claim if result is some(census) { census.lines == lines }

  if has_no_repeats(lines) { Census { lines } } else { none }
}

pub fn Census.lists(self, creature: Creature) -> Bool {
  claim result == any line in @lines { line.creature == creature }

  @lines.any(line => line.creature == creature)
}

// The census wants none of a creature that it doesn't list.
pub fn Census.wanted(self, creature: Creature) -> Size {
  claim every line in @lines {
    if line.creature == creature { result == line.wanted }
  }

  claim if not @lists(creature) { result == 0 }

  @lines.first_where(line => line.creature == creature)?.wanted else 0
}

pub fn Census.total(self) -> Int { @lines.sum(line => line.wanted) }

// How much of the total has been made. A creature that's surplus doesn't count.
pub fn Census.found(self, made: [Creature]) -> Int {
  spec total = @lines.sum(line => line.wanted)
  claim 0 <= result <= total
  claim (result == total) == every line in @lines { count_of(line.creature, made) >= line.wanted }

  @lines.sum(line => min(line.wanted, count_of(line.creature, made)))
}

// The creatures that have no line.
pub fn Census.strays(self, made: [Creature]) -> List<Creature> {
  made.filter(creature => not @lists(creature))
}

pub fn count_of(creature: Creature, made: [Creature]) -> Int {
  made.count(other => other == creature)
}

pub fn Census.is_met_by(self, made: [Creature]) -> Bool {
  claim result == every kind: Creature { count_of(kind, made) == @wanted(kind) }

  @lines.all(line => count_of(line.creature, made) == line.wanted)
    and made.all(creature => @lists(creature))
}

// How the number of a creature on the board compares with the census.
pub type Standing = too_few | exact | too_many

pub fn Census.standing(self, creature: Creature, made: [Creature]) -> Standing {
  claim (result == :exact) == (count_of(creature, made) == @wanted(creature))
  claim (result == :too_many) == (count_of(creature, made) > @wanted(creature))

  surplus = count_of(creature, made) - @wanted(creature)
  if surplus < 0 { :too_few } else if surplus == 0 { :exact } else { :too_many }
}

// The player is never left with a tick on every line and no win, or told of a fault in a board that
// has won. The last line is "Nobody else".
pub proof fn all_ticks_mean_a_win(census: Census, made: [Creature]) {
  claim census.is_met_by(made)
    == (census.strays(made).is_empty()
      and every line in census.lines { census.standing(line.creature, made) == :exact })
}
