// The animals, their halves, and what two halves make when they meet.

pub table Animal | plural: Str | call: Str {
  owl            | "owls"      | "Hoo!"
  pig            | "pigs"      | "Oink!"
  goat           | "goats"     | "Meh!"
  fish           | "fish"      | "Blub!"
  cat            | "cats"      | "Mew!"
  frog           | "frogs"     | "Ribbit!"
}

pub type Part = head | body

pub data Half { animal: Animal, part: Part }

pub data Creature { head: Animal, body: Animal }

pub fn head(animal: Animal) -> Half { Half { animal, part: :head } }

pub fn body(animal: Animal) -> Half { Half { animal, part: :body } }

// Any head joins any body, whichever comes first. Two heads or two bodies make nothing.
pub fn join(one: Half, other: Half) -> Creature? {
  claim (result is none) == (one.part == other.part)
  claim if result is some(creature) { creature.has(one) and creature.has(other) }

  match (one.part, other.part) {
    (:head, :body) => Creature { head: one.animal, body: other.animal }
    (:body, :head) => Creature { head: other.animal, body: one.animal }
    else => none
  }
}

pub fn Creature.has(self, half: Half) -> Bool {
  claim result
    == (half == Half { animal: @head, part: :head } or half == Half { animal: @body, part: :body })

  half.animal == if half.part == :head { @head } else { @body }
}

// Such as "owl head".
pub fn Half.label(self) -> Text { "{@animal.name} {@part.name}" }

// Such as "owl-headed pig" or "ordinary goats".
pub fn Creature.label(self, is_plural: Bool = false) -> Text {
  noun = if is_plural { @body.plural } else { @body.name }
  if @head == @body { "ordinary {noun}" } else { "{@head.name}-headed {noun}" }
}

// Such as "2 owl-headed pigs" or "No fish-headed cats".
pub fn Creature.counted(self, count: Int) -> Text {
  if count == 0 { return "No {@label(is_plural: true)}" }
  "{count} {@label(is_plural: count != 1)}"
}
