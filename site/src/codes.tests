import ./levels { Level }

test code_of {
  :fresh(:sneeze, 482_637_352)    => "sneeze-482637352"
  :fresh(:sniffle, 0)             => "sniffle-0"
  :fresh(:hurricane, 999_999_999) => "hurricane-999999999"
  :fresh(:sneeze, 1_000_000_000)  => none
}

test "the stops have no code" { expect code_of(:stop(each(Level.all))) is none }

test read_code {
  "sneeze-482637352"       => :fresh(:sneeze, 482_637_352)
  "  SNIFFLE-007 "         => :fresh(:sniffle, 7)
  "sniffle-000"            => :fresh(:sniffle, 0)
  "Hurricane-999999999"    => :fresh(:hurricane, 999_999_999)
  "sneeze-0482637352"      => :fresh(:sneeze, 482_637_352)
  "\u{a0}sneeze-5\u{3000}" => :fresh(:sneeze, 5)
}

test "anything else is refused" {
  typed = each(
    " ",
    "-",
    "-12",
    "sneeze -12",
    "sneeze- 12",
    "sneeze-1 2",
    "sneeze-12-",
    "sneeze-1e3",
    "sneeze-0x1",
    "sneeze–12",
    "sneeze-١٢",
    "sneeze-１２",
    "sneezes-12",
    "a sneeze-12",
    "gate-12",
    "sneeze-1000000000",
    // These would be 7 if they wrapped round.
    "sneeze-4294967303",
    "sneeze-18446744073709551623",
  )
  expect read_code(typed) is none
}

type Seed = u32 where it <= 999_999_999

test "a code is read back, whatever its capitals, zeros and spaces" (
  strength: Strength,
  seed: Seed,
  zeros: u8,
  before: u8,
  after: u8,
) {
  choice = Choice.fresh(strength, seed)
  expect read_code(code_of(choice) else "") == choice

  padded = "{" ".repeat(before)}{strength.name}-{"0".repeat(zeros)}{seed}{" ".repeat(after)}"
  expect read_code(padded) == choice and read_code(padded.upper_ascii()) == choice
}
