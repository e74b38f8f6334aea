// The short codes that name fresh puzzles, such as sneeze-482637352.
import unicode
import ./choices { Choice, Strength }

// A code has room for nine digits, so every seed that's dealt is below this.
pub const seed_limit = 1_000_000_000

// A stop has no code. Nor has a seed that's too long for one, which only an edited save can hold.
pub fn code_of(choice: Choice) -> Text? {
  :fresh(strength, seed) = choice else return none
  if seed >= seed_limit { return none }
  "{strength.name}-{seed}"
}

pub fn read_code(typed: Str) -> Choice? {
  tidied = unicode.trim(typed).lower_ascii()
  (name, some(digits)) = tidied.cut('-') else return none
  strength = try Strength.from_name(name)
  seed = try digits.parse_digits(10)
  if seed >= seed_limit { return none }
  :fresh(strength, u32(seed))
}
