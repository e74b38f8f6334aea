// What the field guide says about each creature.
import ./rules/animals { Animal, Creature }

pub data Entry { name: Text, note: Text }

pub fn entry(creature: Creature) -> Entry {
  (name, note) = lore(creature.head, creature.body)
  Entry { name, note }
}

pub fn every_creature() -> List<Creature> {
  Animal.all.flat_map(head => Animal.all.map(body => Creature { head, body }))
}

table lore(head: Animal, body: Animal) -> (Str, Str) {
  :owl  | :owl  => ("Owl", "Saw all of this coming.")
  :owl  | :pig  => ("Hootlet", "Wise enough to know better. Rolls in it anyway.")
  :owl  | :goat => ("Night Nanny", "Eats the washing after dark.")
  :owl  | :fish => ("Tawny Trout", "Top of its school.")
  :owl  | :cat  => ("Meowl", "Very bad news for mice.")
  :owl  | :frog => ("Hophoot", "Keeps forgetting that it can't fly.")
  :pig  | :owl  => ("Flying Pig", "A lot of promises have now come due.")
  :pig  | :pig  => ("Pig", "Slept through the whole thing.")
  :pig  | :goat => ("Mountain Ham", "Finds truffles at great heights.")
  :pig  | :fish => ("Porkpoise", "Has never been so clean.")
  :pig  | :cat  => ("Purrker", "Still thinks it fits on your lap.")
  :pig  | :frog => ("Hamphibian", "Enjoys mud from both sides.")
  :goat | :owl  => ("Barn Bleater", "Has eaten its own nest twice.")
  :goat | :pig  => ("Billy Bacon", "No longer has a word for full.")
  :goat | :goat => ("Goat", "Refused to take part.")
  :goat | :fish => ("Capricorn", "Says it was in the stars.")
  :goat | :cat  => ("Kidden", "Butts things off tables.")
  :goat | :frog => ("Scapetoad", "Is being blamed for the sneeze.")
  :fish | :owl  => ("Perch", "At last lives up to its name.")
  :fish | :pig  => ("Squeel", "Blows bubbles in the trough.")
  :fish | :goat => ("Halibutt", "Charges, and then forgets why.")
  :fish | :fish => ("Fish", "Didn't know that it had a neck.")
  :fish | :cat  => ("Purranha", "Finds itself delicious.")
  :fish | :frog => ("Codpole", "Calls the legs a promotion.")
  :cat  | :owl  => ("Whiskerwing", "Stuck up a tree, by choice.")
  :cat  | :pig  => ("Tabby Chop", "Washes all day, to no effect.")
  :cat  | :goat => ("Cashmeow", "Extremely soft. Do not touch.")
  :cat  | :fish => ("Purrmaid", "Hates water. It's complicated.")
  :cat  | :cat  => ("Cat", "Meant to do that.")
  :cat  | :frog => ("Pounce de Pond", "Always lands on its lily pad.")
  :frog | :owl  => ("Frogmouth", "Now catches flies at their own level.")
  :frog | :pig  => ("Wartfrog", "Still hopes to be a prince.")
  :frog | :goat => ("Bleatfrog", "Has a goat in its throat.")
  :frog | :fish => ("Tadpole Again", "Feels years younger.")
  :frog | :cat  => ("Ribbitten", "Croaks, but has eight lives left.")
  :frog | :frog => ("Frog", "Has had enough changes for one life.")
}
