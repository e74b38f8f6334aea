// The short codes that name fresh puzzles, such as sneeze-482637352.
import unicode
import ./choices { Choice, Strength }

// A code has room for nine digits, so every seed that's dealt is below this.
pub const seed_limit = 1_000_000_000

// A stop has no code. Nor has a seed that's too long for one, which only an edited save can hold.
pub fn code_of(choice: Choice) -> Text? {
  claim (result is not none) == (choice is :fresh(_, seed) and seed <= 999_999_999)
  claim if result is some(code) and choice is :fresh(strength, seed) {
    code == "{strength.name}-{seed}"
  }

  :fresh(strength, seed) = choice else return none
  if seed >= seed_limit { return none }
  "{strength.name}-{seed}"
}

pub fn read_code(typed: Str) -> Choice? {
  // Nothing is read but a size, a hyphen and the seed's digits, once the text has been tidied.
  claim if result is some(:fresh(strength, seed)) {
    unicode.trim(typed).lower_ascii().bytes.strip_prefix("{strength.name}-") is some(digits)
      and not digits.is_empty()
      and digits.all(digit => '0' <= digit <= '9')
      and value_of_digits(digits, 10) == seed
  }

  // Whatever is opened has a code of its own to show, so it's never a stop.
  claim if result is some(choice) { code_of(choice) is not none }

  tidied = unicode.trim(typed).lower_ascii()
  (name, some(digits)) = tidied.cut('-') else return none
  strength = try Strength.from_name(name)
  seed = try digits.parse_digits(10)
  if seed >= seed_limit { return none }
  :fresh(strength, u32(seed))
}

// The code that a puzzle shows opens that same puzzle.
pub proof fn code_reads_back(choice: Choice) {
  claim if code_of(choice) is some(code) { read_code(code) == choice }
}
