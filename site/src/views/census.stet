// The census, with how the board compares to each of its lines.
import icons { Icon }
import /site/src/art/figures { Portrait }
import /site/src/play
import /site/src/rules/animals { Creature }
import /site/src/rules/census { Line, Standing, count_of }
import /site/src/selection

pub view CensusList() {
  <section class="census" aria-label="Census">
    <header>
      <h3>"The census"</h3>
      <p class="found">"{play.census.found(play.made)} of {play.census.total()} found"</p>
    </header>
    <ul>
      for line in play.census.lines key line.creature { <Entry line={line}/> }
      <Strays/>
    </ul>
    <p class="tip">"Tap a line to pick out its halves on the board."</p>
  </section>
}

view Entry(line: Line) {
  live count = count_of(line.creature, play.made)
  live standing = play.census.standing(line.creature, play.made)

  <li>
    <button
      class="entry plain {@standing.name}"
      class.forbidden={line.wanted == 0}
      aria-pressed={selection.spotlight == line.creature}
      on.click={selection.toggle_spotlight(line.creature)}
    >
      <span class="likeness"><Portrait creature={line.creature} is_awake={@count > 0}/></span>
      <span class="words">
        <b>{line.creature.counted(line.wanted)}</b>
        <small>{progress(@count, line.wanted)}</small>
      </span>
      <Mark standing={@standing} count={@count} wanted={line.wanted}/>
    </button>
  </li>
}

fn progress(count: Int, wanted: Int) -> Text {
  if count > wanted { return "{count - wanted} too many" }
  if count < wanted { return "{wanted - count} to find" }
  if wanted == 0 { "None in sight" } else { "All present" }
}

// The last line of every census, which rules out whatever the others don't mention.
view Strays() {
  live strays = play.census.strays(play.made)
  live standing: Standing = if @strays.is_empty() { :exact } else { :too_many }

  <li class="entry strays forbidden {@standing.name}">
    <span class="likeness">
      if @strays.first() is some(stray) {
        <Portrait creature={stray}/>
      } else {
        <i aria-hidden="true">"?"</i>
      }
    </span>
    <span class="words">
      <b>"Nobody else"</b>
      <small>{describe_strays(@strays)}</small>
    </span>
    <Mark standing={@standing} count={@strays.size} wanted={0}/>
  </li>
}

// This is kept short, so that the list doesn't change its height as the tiles move.
fn describe_strays(strays: [Creature]) -> Text {
  match strays {
    [] => "None in sight"
    [stray] => "1 stray {stray.label()}"
    else => "{strays.size} strays"
  }
}

// The words say all of this too, so it's hidden from screen readers.
view Mark(standing: Standing, count: Int, wanted: Int) {
  <span class="mark" aria-hidden="true">
    match standing {
      :too_few => "{count}/{wanted}"
      :exact => <Icon name={icons.check}/>
      :too_many => "+{count - wanted}"
    }
  </span>
}
