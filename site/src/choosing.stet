// Putting another puzzle on the table, and asking first if that would lose the player's work.
import widgets/dialog
import ./choices { Choice, Request, Strength }
import ./codes { code_of, read_code, seed_limit }
import ./play
import ./progress { Progress }
import ./saving

pub action choose(request: Request) {
  skip if running for request

  _ = await ask_and_grant(request)
}

// After the last stop, and after any fresh puzzle, comes a fresh one.
pub fn go_on() {
  choose(match play.choice {
    :stop(level) => if level.next() is some(next) { :stop(next) } else { :size(:sneeze) }
    :fresh(strength, _) => :size(strength)
  })
}

pub type CodeOutcome = opened | refused | declined

pub fn open_code(typed: Str) -> CodeOutcome {
  // It makes just the one kind of request. Until that's granted, it opens and saves nothing.
  claim never uses grant except [request_code]
  claim never uses play.open except [grant]
  claim never uses Storage.set except [grant]

  chosen = read_code(typed) else return :refused
  if await request_code(chosen) { :opened } else { :declined }
}

// This has a name of its own so that app.stet can claim when it's called.
fn request_code(named: Choice) -> Bool { await ask_and_grant(:code(named)) }

// Every request comes through here. It waits only if there's a question to ask, and returns false
// if the player says no.
fn ask_and_grant(request: Request) -> Bool {
  // A yes is about one puzzle. While the question was up, another tab may have put work into a
  // different one, so this looks again after each answer.
  var given_up: Choice? = none
  loop {
    saving.hear_missed_saves()
    at_stake = saving.progress.work_lost_to(request) else break
    if at_stake == given_up { break }
    if not await ask(request, at_stake) { return false }
    given_up = at_stake
  }

  grant(request)
  true
}

fn ask(request: Request, at_stake: Choice) -> Bool {
  (question, detail): (Str, Text) = if request is :code(_) {
    (
      "Give up the puzzle that's under way?",
      "You've begun another of this size. This code replaces it, and its moves and pins will be lost.",
    )
  } else {
    ("Give up this puzzle?", describe_giving_up(at_stake))
  }

  await dialog.confirm(
    question,
    detail: detail,
    accept: "Give it up",
    decline: "Keep playing",
    is_destructive: true,
  )
}

fn describe_giving_up(choice: Choice) -> Text {
  loss = "Its moves and pins will be lost."
  code = code_of(choice) else return loss
  "{loss} The code {code} opens it again from the start."
}

// app.stet claims when this is called. That the puzzle then reaches the table is only tested.
fn grant(request: Request) { play.open(puzzle_for(request)) }

fn puzzle_for(request: Request) -> Choice {
  claim if request is :code(named) { result == named }

  // A new deal replaces the last of its size, so it comes only if it's asked for, or loses nothing.
  claim before deal_fresh(strength) {
    request == :new_deal(strength) or Progress.unfinished(_, strength) returned none
  }

  match request {
    :stop(level) => :stop(level)
    :code(named) => named
    :size(strength) => saving.progress.unfinished(strength) else deal_fresh(strength)
    :new_deal(strength) => deal_fresh(strength)
  }
}

fn deal_fresh(strength: Strength) -> Choice { :fresh(strength, u32(Random.below(seed_limit))) }
