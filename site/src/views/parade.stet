// What happens when a board is solved.
import icons { Icon }
import widgets/dialog
import /site/src/art/marchers { Bunting, Marcher }
import /site/src/choices { Choice }
import /site/src/choosing
import /site/src/lore
import /site/src/play
import /site/src/sound
import ./keys

// The last creature gets time to finish its stretch.
pub const parade_delay = 1400ms

// This is drawn for as long as the game is won. The parade waits while another dialog is open.
pub view Celebration(can_begin: Bool) {
  var has_begun = false
  var is_parading = false

  task strike_up {
    run while can_begin and not @has_begun

    await sleep(parade_delay)
    sound.march()
    @is_parading = true
    @has_begun = true
  }

  if @is_parading {
    <dialog.Sheet
      side={:bottom}
      class="parade light"
      aria-label="Parade"
      on.close={@is_parading = false}
    >
      <Bunting/>
      <header>
        <hgroup>
          <h2>{headline(play.choice)}</h2>
          <p>{describe_score(play.game.moves, play.hints_used)}</p>
        </hgroup>
        <button on.click={@is_parading = false}>"See the board"</button>
        <NextButton autofocus/>
      </header>
      <Street/>
    </dialog.Sheet>
  }
}

fn headline(choice: Choice) -> Str {
  if choice == :stop(:green) { "That's the lot. Bless you!" } else { "Everyone's accounted for!" }
}

pub fn describe_score(moves: Int, hints: Int) -> Text {
  hints_taken = if hints == 0 { "no hints" } else { hints.with_noun("hint", "hints") }
  "{moves.with_noun("move", "moves")}, {hints_taken}"
}

pub view NextButton(...button) {
  <button
    class="primary"
    on.click={
      choosing.go_on()
      keys.focus_spot(0)
    }
    ...
  >
    "Next puzzle"<Icon name={icons.arrow_right}/>
  </button>
}

view Street() {
  <ul class="street" aria-label="Marchers" style.--marchers={play.made.size}>
    for place, creature in play.made key place {
      <li style.--place={place}>
        <span class="call" aria-hidden="true">{creature.head.call}</span>
        <Marcher creature={creature} place={place}/>
        <b class="name">{lore.entry(creature).name}</b>
        <small class="name">{creature.label()}</small>
      </li>
    }
  </ul>
}
